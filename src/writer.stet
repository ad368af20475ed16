// Writes large files quickly. The writes are aligned, and the disk is set to work long before the
// sync that ends the save.
import file_trees { TreeWriter }
import queue { Queue, Request, Response }
import tasks
import ./mail
import ./stage { Stage }

// A file is synced each time that it has grown by this many bytes.
pub const sync_step = 8 << 20
const syncs_at_once = 2

// A write that ends inside one of the system's large pages can make it write that page twice.
const alignment = 64 << 10

// This has the name of a file that's due for an early sync.
shared port Grown = Queue<Text> { handle }

fn grown(take request: Request<Text>) -> Response<Text> { Grown.handle(request) }

// Writes each file that comes in the mail.
pub fn write_files(edit tree: TreeWriter, stage: Stage) {
  with Grown = Queue<Text>.new(1) {
    _ = tasks.all(
      () => {
        while mail.next_file() is some(name) { write_file(edit tree, name) }
        queue.close(grown)
      },
      () => tasks.each_index(syncs_at_once, _ => sync_early(stage) catch e { fail e.error() }),
    )
  }
}

fn write_file(edit tree: TreeWriter, name: Str) {
  tree.add_file(name, fill: add => {
    var rest = List<u8>(), unsynced = 0
    mail.each_batch(pieces => {
      for piece in pieces { add_aligned(edit rest, piece, add) }
      unsynced += pieces.sum(piece => piece.size)
      if unsynced >= sync_step and queue.try_put(grown, name) { unsynced = 0 }
    })

    add(rest)
  })
}

// Adds `rest` and then `piece`, in multiples of `alignment`, and leaves what's over in `rest`.
fn add_aligned<E>(edit rest: List<u8>, piece: [u8], add: fn([u8]) fails E) {
  start = min(alignment - rest.size, piece.size)
  rest.extend(piece[..start])
  if rest.size < alignment { return }

  end = piece.size - (piece.size - start) % alignment
  add(rest)
  add(piece[start..end])
  rest.clear()
  rest.extend(piece[end..])
}

// A TreeWriter can't sync, so this opens its file again. One that isn't found waits for the last
// sync. The system reports a lost write to only one sync, so a failure here has to fail the save.
fn sync_early(stage: Stage) {
  while queue.pop(grown) is :ok(name) {
    if stage.open_file(name) is some(file) { file.sync() }
  }
}
