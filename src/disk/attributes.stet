// Reads and sets extended attributes, which include ACLs and security labels.
import system
import unix { FileControl, FileInfo }

pub fn copy_all(from: system.OpenFile, to: system.OpenFile) {
  for name in names_of(from) {
    match FileInfo.get_attribute(from, name) {
      :ok(value) => set(to, name, value)
      :failed(reason) => fail reason
    }
  }
}

pub fn names_of(file: system.OpenFile) -> List<Text> {
  match FileInfo.read_attributes(file) {
    :ok(names) => names.map(name => Text(name.utf8() else fail system.FsError.not_utf8))
    :failed(:unsupported) => []
    :failed(reason) => fail reason
  }
}

pub fn set(file: system.OpenFile, name: Str, value: [u8]) {
  if FileControl.set_attribute(file, name, value) is :failed(reason) { fail reason }
}
