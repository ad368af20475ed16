// Saves a folder of large files. A thread of its own writes them while the caller works out what
// comes next, and the disk is set to work long before the sync that ends the save.
import cores
import error
import file_trees { TreeWriter }
import io
import queue { Queue, Request, Response }
import system { Disk }
import tasks
import ./permissions { Original }
import ./stage

// A file is sent as batches of pieces. Each batch comes back once it's written, to be used again.
pub type Pieces = List<List<u8>>
unique type Batch { pieces: Pieces }

// This many batches can wait to be written before the sender has to wait too.
const spare_batches = 2

// A file is synced each time that it has grown by this many bytes.
const sync_step = 8 << 20
const syncs_at_once = 2

// A write that ends inside one of the system's large pages can make it write that page twice.
const alignment = 64 << 10

// Where a report goes, and the folder that was there when its save began.
pub type Target { path: Path, original: Original? }

pub fn Target.new(path: Path) -> Target {
  Target { path, original: Original.at(path) catch e { fail e.error() } }
}

// `end` closes the file, or the whole folder if no file is open.
type Order = begin(name: Text) | write(Batch) | end
type Reply = spare(Batch) | saved | failed(error.Error)

pub type Mailboxes { orders: Queue<Order>, replies: Queue<Reply> }

pub fn Mailboxes.new() -> Mailboxes {
  Mailboxes { orders: Queue.new(tasks.unlimited), replies: Queue.new(tasks.unlimited) }
}

fn Mailboxes.order(edit self, take request: Request<Order>) -> Response<Order> {
  @orders.handle(request)
}

fn Mailboxes.reply(edit self, take request: Request<Reply>) -> Response<Reply> {
  @replies.handle(request)
}

// Provide this afresh around each call of `save_folder`.
pub locked port Mail = Mailboxes { order, reply }

locked port Writers = cores.Crew<()>
shared port Grown = Queue<Text> { handle }

fn grown(take request: Request<Text>) -> Response<Text> { Grown.handle(request) }
fn orders(take request: Request<Order>) -> Response<Order> { Mail.order(request) }
fn replies(take request: Request<Reply>) -> Response<Reply> { Mail.reply(request) }

// Saves the files that `fill` gives to `add_file`, and returns its result.
//
// The folder appears all at once, and only where there's nothing to overwrite. So a cross-reference
// from an earlier run can't be left beside the report of a tie. If `fill` fails, it never appears.
pub fn save_folder<T: Copy + Owned, E: Copy>(
  target: Target,
  fill: concurrent fn() -> T fails E | error.Error,
) -> T {
  with Writers = cores.Crew<()>.new(1) {
    for _ in 0..spare_batches { _ = queue.put(replies, :spare(Batch { pieces: [] })) }
    cores.with_threads(
      Writers,
      () => {
        // If the system refuses a thread, a task does its job.
        has_thread = Writers.start(())
        tasks.all(
          () => {
            filled = fill()
            finish()
            filled
          },
          () => if not has_thread { write_folder(target) },
        ).0
      },
      _ => write_folder(target),
    )
  }
}

// Adds a file inside `save_folder`. `fill` gets a function that sends the file's next pieces, and
// leaves some used ones in their place.
pub fn add_file<T: Owned, E>(
  name: Str,
  fill: fn(fn(edit Pieces) fails error.Error) -> T fails E | error.Error,
) -> T {
  order(:begin(name))
  filled = fill((edit pieces) => {
    order(:write(Batch { pieces: pieces.take() }))
    pieces = next_spare() else panic("a folder isn't saved before its end")
  })

  order(:end)
  filled
}

fn finish() {
  order(:end)
  while next_spare() is not none {}
}

fn order(take next: Order) {
  if not queue.put(orders, next) { fail interrupted() }
}

// Returns none once the folder is saved.
fn next_spare() -> Pieces? {
  match take queue.pop(replies) {
    :ok(:spare(batch)) => take batch.pieces
    :ok(:saved) => none
    :ok(:failed(e)) => fail e
    :not_yet | :done => fail interrupted()
  }
}

fn interrupted() -> error.Error { error.other("the save was interrupted") }

// The rest runs on the writer's thread.

fn write_folder(target: Target) {
  {
    if target.original is some(original) {
      replace_folder(target.path, original)
    } else {
      create_folder(target.path)
    }
  } catch e {
    _ = queue.put(replies, :failed(e))
    return
  }

  _ = queue.put(replies, :saved)
}

const tree_options = system.TreeOptions { max_total_bytes: Size.largest(), mode: 0o666 }

// An empty folder that's made meanwhile isn't replaced, since its permissions would be lost.
fn create_folder(folder: Path) {
  file_trees.save_tree_with(folder, tree_options, (edit tree) => {
    // Only the early syncs need these, and the save is as durable without them.
    places = stage.empty_trees(folder) catch _ { [] }
    write_and_sync(edit tree, places)
  })
}

fn replace_folder(folder: Path, original: Original) {
  // The library's own syncs would come after `prepare_to_replace`.
  options = system.TreeOptions { ..tree_options, allow_empty_target: true, durable: false }
  file_trees.save_tree_with(folder, options, (edit tree) => {
    places = stage.empty_trees(folder) catch e { fail e.error() }
    keep_permissions(original, places)
    write_and_sync(edit tree, places)
    prepare_to_replace(folder, original)
  })

  sync_name(folder) catch e { fail e.error() }
}

// `places` are the folders that may be the tree's.
fn write_and_sync(edit tree: TreeWriter, places: [io.Folder]) {
  with Grown = Queue<Text>.new(1) {
    _ = tasks.all(
      () => write_files(edit tree),
      () => tasks.each_index(syncs_at_once, _ => sync_early(places) catch e { fail e.error() }),
    )
  }
}

fn sync_name(folder: Path) {
  io.sync_parent(folder)
  io.sync(folder)  // This stands in for a parent that the user can't read, and so can't sync.
}

// The rename that follows would undo any change to the folder, so this looks for one last of all.
fn prepare_to_replace(folder: Path, original: Original) {
  is_unchanged = {
    stage.sync(folder)
    original.is_still_at(folder)
  } catch e {
    fail e.error()
  }

  if not is_unchanged {
    fail error.other("the folder or its permissions changed meanwhile")
  }
}

// Gives the new folder the mode, the group and the ACLs of the empty one, since the mode alone
// could let in other people. This comes before any file is written, so that the files inherit them.
fn keep_permissions(original: Original, places: [io.Folder]) {
  is_kept = {
    not places.is_empty() and places.all(place => original.copy_to(place))
  } catch e {
    fail e.error()
  }

  if not is_kept {
    fail error.other("the folder's permissions can't be kept, so name a new one inside it")
  }
}

fn next_order() -> Order {
  :ok(next) = queue.pop(orders) else fail interrupted()
  next
}

fn write_files(edit tree: TreeWriter) {
  while next_order() is :begin(name) {
    tree.add_file(name, fill: add => {
      var rest = List<u8>(), unsynced = 0
      while take next_order() is :write(batch) {
        for piece in batch.pieces { add_aligned(edit rest, piece, add) }
        unsynced += batch.pieces.sum(piece => piece.size)
        _ = queue.put(replies, :spare(batch))
        if unsynced >= sync_step and queue.try_put(grown, name) { unsynced = 0 }
        _ = tasks.yield_now()
      }

      add(rest)
    })
  }

  queue.close(grown)
}

// Adds `rest` and then `piece`, in multiples of `alignment`, and leaves what's over in `rest`.
fn add_aligned<E>(edit rest: List<u8>, piece: [u8], add: fn([u8]) fails E) {
  start = min(alignment - rest.size, piece.size)
  rest.extend(piece[..start])
  if rest.size < alignment { return }

  end = piece.size - (piece.size - start) % alignment
  add(rest)
  add(piece[start..end])
  rest.clear()
  rest.extend(piece[end..])
}

// A TreeWriter can't sync, so this opens its file again. One that isn't found waits for the last
// sync. The system reports a lost write to only one sync, so a failure here has to fail the save.
fn sync_early(places: [io.Folder]) {
  while queue.pop(grown) is :ok(name) {
    for place in places {
      if Disk.open(place.handle.below(name), :read, :default) is :ok(file) {
        io.File.of(file, name).sync()
      }
    }
  }
}
