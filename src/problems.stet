import system

// Something that the operator has to put right. The message is a whole explanation.
pub data Problem { message: Text }

pub Problem is Shown {
  fn text(self) -> LogLine { system.unquoted_line(@message) }
}
