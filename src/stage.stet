// Finds an unfinished report. `save_tree_with` doesn't give out the tree that it's building, but it
// says that this is in a private folder beside its target. That folder is the stage.
import file_details
import io
import system { Disk, OpenFile, OpenMode }
import unix { FileInfo }

// The save's tree is among `trees`, since it can't be told from an empty one that a crash left.
// They are kept by name, so that they don't count against the limit on open files.
pub type Stage { target: Path, trees: List<Text> = [] }

// Call this before the tree has a file.
pub fn Stage.find(target: Path) -> Stage {
  folder = open_folder(target) else return Stage.not_found(target)
  trees = folder
    .walk(enter: _ => true)
    .filter(entry => entry.stat.kind is :folder and folder.list_names(entry.name).is_empty())
    .map(entry => entry.name)
  Stage { target, trees }
}

pub fn Stage.not_found(target: Path) -> Stage { Stage { target } }

pub fn Stage.open_trees(self) -> List<io.Folder> {
  folder = open_folder(@target) else return []
  @trees.map(tree => folder.subfolder(tree))
}

// Opens one of the report's files to read.
pub fn Stage.open_file(self, name: Str) -> io.File? {
  handle = try open_handle(@target, :read)
  for tree in @trees {
    if Disk.open(handle.below("{tree}/{name}"), :read, :default) is :ok(file) {
      return io.File.of(file, name)
    }
  }

  none
}

pub fn Stage.sync(self) {
  folder = open_folder(@target) else fail io.error(@target, :changed)
  folder.sync_tree()
}

fn open_folder(target: Path) -> io.Folder? {
  file_details.folder_of(io.File.of(try open_handle(target, :manage), "the unfinished report"))
}

fn open_handle(target: Path, how: OpenMode) -> OpenFile? {
  name = concat([".partial-tree-of-", (try target.name()).bytes])
  :ok(parent) = FileInfo.open_parent(target, how) else return none
  :ok(handle) = Disk.open(parent.entry(name), how, :default) else return none
  handle
}
