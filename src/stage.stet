// Finds an unfinished report. `save_tree_with` doesn't give out the tree that it's building, but it
// says that this is in a private folder beside its target. That folder is the stage.
import file_details
import io
import system { Disk }
import unix { FileInfo }

// A save's tree is one of these until it has a file. It can't be told from one that a crash left.
pub fn empty_trees(target: Path) -> List<io.Folder> {
  stage = stage_of(target) else return []
  stage
    .walk(enter: _ => true)
    .filter(entry => entry.stat.kind is :folder and stage.list_names(entry.name).is_empty())
    .map(entry => stage.subfolder(entry.name))
}

pub fn sync(target: Path) {
  stage = stage_of(target) else fail io.error(target, :changed)
  stage.sync_tree()
}

fn stage_of(target: Path) -> io.Folder? {
  name = concat([".partial-tree-of-", (try target.name()).bytes])
  :ok(parent) = FileInfo.open_parent(target, :manage) else return none
  :ok(stage) = Disk.open(parent.entry(name), :manage, :default) else return none
  file_details.folder_of(io.File.of(stage, "the unfinished report"))
}
