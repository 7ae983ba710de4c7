// Deletes trees. The claims in main.stet say which functions may.
import file_details
import io

// Removes a tree if it's there, even one that has read-only folders.
pub fn remove_tree(path: Path) {
  io.remove_tree(path) catch io.Error { reason: :denied, .. } {
    file_details.chmod(path, 0o700)
    top = io.Folder.open_to_edit(path)
    _ = top.walk("", below => {
      file_details.set_metadata(top, below, mode: 0o700)
      true
    })

    io.remove_tree(path)
  }
}
