// Who may use an empty folder, so that the same people can use the report that replaces it.
import file_details
import io
import unix { FileControl, FileInfo }

const owner_rights = 0o700
const set_group_id = 0o2000
const access_acl = "system.posix_acl_access"
const default_acl = "system.posix_acl_default"

// Who may use a folder, and the files that are made in it.
data Rights { mode: Int, owner: Int, group: Int, access_acl: List<u8>, default_acl: List<u8> }

// A folder as it was found. It's held open, so that a new one in its place can't get its inode.
pub type Original { folder: io.Folder, rights: Rights }

// Returns none if there's no folder at `path`. A link to one doesn't count.
pub fn Original.at(path: Path) -> Original? {
  if file_details.metadata(path, follow: false)?.kind != :folder { return none }

  folder = io.Folder.open_to_read(path)
  Original { rights: rights_of(folder), folder }
}

// This is true if `path` leads to this very folder, and its permissions are as they were.
pub fn Original.is_still_at(self, path: Path) -> Bool {
  file_details.metadata(path, follow: false) is some(now)
    and now.is_same_file(file_details.metadata_of(@folder))
    and rights_of(@folder) == @rights
}

// Gives `to` this folder's mode, group and ACLs, and gives its owner full rights. Returns false if
// that can't all be done. It goes by the result, since a step can fall short with no error. For
// example, a chmod drops the set-group-ID bit if the user isn't in the group.
pub fn Original.copy_to(self, to: io.Folder) -> Bool {
  wanted = @rights
  if rights_of(to) != wanted {
    _ = file_details.copy_permissions(@folder, to)

    // That leaves out what new files inherit: the set-group-ID bit and the default ACL.
    file_details.set_metadata(to, mode: wanted.mode)
    if acl_of(to, default_acl) != wanted.default_acl {
      _ = FileControl.set_attribute(to.handle, default_acl, wanted.default_acl)
    }
  }

  if not rights_of(to).admit_same_people_as(wanted) { return false }
  if (wanted.mode & owner_rights) == owner_rights { return true }

  file_details.set_metadata(to, mode: wanted.mode | owner_rights)
  file_details.metadata_of(to).mode == (wanted.mode | owner_rights)
}

// The group makes no difference if it has just everyone's rights, and new files don't inherit it.
fn Rights.admit_same_people_as(self, other: Rights) -> Bool {
  is_group_idle =
    (@mode & set_group_id) == 0 and ((@mode >> 3) & 7) == (@mode & 7) and @access_acl.is_empty()
  other == Rights { ..self, group: if is_group_idle { other.group } else { @group } }
}

fn rights_of(folder: io.Folder) -> Rights {
  details = file_details.metadata_of(folder)
  Rights {
    mode: details.mode,
    owner: details.user,
    group: details.group,
    access_acl: acl_of(folder, access_acl),
    default_acl: acl_of(folder, default_acl),
  }
}

// It's empty if there's none, and setting an empty one removes it.
fn acl_of(folder: io.Folder, kind: Str) -> List<u8> {
  match FileInfo.get_attribute(folder.handle, kind) {
    :ok(acl) => acl
    :failed(:missing | :unsupported) => []
    :failed(reason) => fail folder.error("", reason)
  }
}
