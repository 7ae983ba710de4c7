// Keeps a new tree from letting in anyone whom neither the release nor the store does.
import file_details
import io
import system
import unix { FileInfo, Metadata }
import ./attributes
import ./trees { Tree }

const access_acl = "system.posix_acl_access"
const acl_names: List<Text> = [access_acl, "system.posix_acl_default"]

// It's just a version number, and setting it removes an ACL.
const empty_acl: [u8; 4] = [2, 0, 0, 0]

const set_group_id = 0o2000

// A new tree's top folder has inherited from the fleet's, and would hand that on to all that's made
// in it.
pub fn stop_inheritance(top: io.Folder, store_top: Metadata) {
  {
    for name in attributes.names_of(top.handle) {
      if acl_names.has(name) { attributes.set(top.handle, name, empty_acl) }
    }
  } catch system.FsError(reason) {
    fail top.error("", reason)
  }

  made = file_details.metadata_of(top)
  if group_handed_down(made) is some(group) and group_handed_down(store_top) != group {
    file_details.set_metadata(top, mode: made.mode & 0o777)
  }
}

fn group_handed_down(folder: Metadata) -> Int? {
  if (folder.mode & set_group_id) != 0 { folder.group } else { none }
}

// The permissions for a copy of this file or folder that lacks its ACL.
pub fn plain_mode_of(tree: Tree, path: Str) -> Int {
  acl = {
    if tree.kind_of(path) is :folder {
      access_acl_of(tree.open_folder(path).handle)
    } else {
      access_acl_of(tree.open_file(path).handle)
    }
  } catch system.FsError(reason) {
    fail tree.folder.error(path, reason)
  }

  mode = tree.mode_of(path) & 0o777
  if acl is some(bytes) { narrowed(mode, bytes) } else { mode }
}

fn access_acl_of(file: system.OpenFile) -> List<u8>? {
  match FileInfo.get_attribute(file, access_acl) {
    :ok(acl) => acl
    :failed(:missing | :unsupported) => none
    :failed(reason) => fail reason
  }
}

const named_user_tag = 2
const owning_group_tag = 4
const named_group_tag = 8

// With an ACL, a mode's group bits are only a mask, and those whom it names may have fewer rights
// than the rest. This takes from the mode whatever would let somebody do more without the ACL.
fn narrowed(mode: Int, acl: [u8]) -> Int {
  mask = (mode >> 3) & 7
  var group = mask, other = mode & 7

  // After the version, each entry has 16 bits of tag, 16 of rights and 32 of ID.
  for at in empty_acl.size..acl.size by 8 {
    (some(tag), some(rights)) =
      (acl.le16(at), acl.le16(at + 2)) else panic("an ACL has whole entries")
    if tag == named_user_tag or tag == owning_group_tag { group &= rights }
    if tag == named_user_tag or tag == named_group_tag { other &= rights & mask }
  }

  (mode & 0o700) | (group << 3) | other
}
