// Saves a folder of large files. A thread of its own writes them while the caller works out what
// comes next.
import cores
import error
import file_trees
import io
import system
import tasks
import ./mail
import ./permissions { Original }
import ./stage { Stage }
import ./writer

const tree_options = system.TreeOptions { max_total_bytes: Size.largest(), mode: 0o666 }

// Where a report goes, and the folder that was there when its save began.
pub type Target { path: Path, original: Original? }

pub fn Target.new(path: Path) -> Target {
  Target { path, original: Original.at(path) catch e { fail e.error() } }
}

locked port Writers = cores.Crew<()>

// Saves the files that `fill` gives to `mail.add_file`, and returns its result.
//
// The folder appears all at once, and only where there's nothing to overwrite. So a cross-reference
// from an earlier run can't be left beside the report of a tie. If `fill` fails, it never appears.
pub fn save_folder<T: Copy + Owned, E: Copy>(
  target: Target,
  fill: concurrent fn() -> T fails E | error.Error,
) -> T {
  with Writers = cores.Crew<()>.new(1) {
    mail.begin_folder()
    cores.with_threads(
      Writers,
      () => {
        // If the system refuses a thread, a task does its job.
        has_thread = Writers.start(())
        tasks.all(
          () => {
            filled = fill()
            mail.end_folder()
            filled
          },
          () => if not has_thread { write_folder(target) },
        ).0
      },
      _ => write_folder(target),
    )
  }
}

// The rest runs on the writer's thread.

fn write_folder(target: Target) {
  {
    if target.original is some(original) {
      replace_folder(target.path, original)
    } else {
      create_folder(target.path)
    }
  } catch e {
    mail.reply_failed(e)
    return
  }

  mail.reply_saved()
}

// An empty folder that's made meanwhile isn't replaced, since its permissions would be lost.
fn create_folder(folder: Path) {
  file_trees.save_tree_with(folder, tree_options, (edit tree) => {
    // Only the early syncs need this, and the save is as durable without them.
    stage = Stage.find(folder) catch _ { Stage.not_found(folder) }
    writer.write_files(edit tree, stage)
  })
}

fn replace_folder(folder: Path, original: Original) {
  // The library's own syncs would come after `prepare_to_replace`.
  options = system.TreeOptions { ..tree_options, allow_empty_target: true, durable: false }
  file_trees.save_tree_with(folder, options, (edit tree) => {
    stage = Stage.find(folder) catch e { fail e.error() }
    keep_permissions(original, stage)
    writer.write_files(edit tree, stage)
    prepare_to_replace(folder, original, stage)
  })

  sync_name(folder) catch e { fail e.error() }
}

fn sync_name(folder: Path) {
  io.sync_parent(folder)
  io.sync(folder)  // This stands in for a parent that the user can't read, and so can't sync.
}

// The rename that follows would undo any change to the folder, so this looks for one last of all.
fn prepare_to_replace(folder: Path, original: Original, stage: Stage) {
  is_unchanged = {
    stage.sync()
    original.is_still_at(folder)
  } catch e {
    fail e.error()
  }

  if not is_unchanged {
    fail error.other("the folder or its permissions changed meanwhile")
  }
}

// Gives the new folder the mode, the group and the ACLs of the empty one, since the mode alone
// could let in other people. This comes before any file is written, so that the files inherit them.
fn keep_permissions(original: Original, stage: Stage) {
  is_kept = {
    trees = stage.open_trees()
    not trees.is_empty() and trees.all(tree => original.copy_to(tree))
  } catch e {
    fail e.error()
  }

  if not is_kept {
    fail error.other("the folder's permissions can't be kept, so name a new one inside it")
  }
}
