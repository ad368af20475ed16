// Carries a folder's files to the thread that writes them, and carries its replies back.
import error
import queue { Queue, Request, Response }
import tasks

// A file is sent as batches of pieces. Each batch comes back once it's written, to be used again.
pub type Pieces = List<List<u8>>
unique type Batch { pieces: Pieces }

// This many batches can wait to be written before the sender has to wait too.
pub const spare_batches = 2

// `end` closes the file, or the whole folder if no file is open.
type Order = begin(name: Text) | write(Batch) | end
type Reply = spare(Batch) | saved | failed(error.Error)

pub type Mailboxes { orders: Queue<Order>, replies: Queue<Reply> }

pub fn Mailboxes.new() -> Mailboxes {
  Mailboxes { orders: Queue.new(tasks.unlimited), replies: Queue.new(tasks.unlimited) }
}

fn Mailboxes.order(edit self, take request: Request<Order>) -> Response<Order> {
  @orders.handle(request)
}

fn Mailboxes.reply(edit self, take request: Request<Reply>) -> Response<Reply> {
  @replies.handle(request)
}

// Provide this afresh around each call of `saving.save_folder`.
pub locked port Mail = Mailboxes { order, reply }

fn orders(take request: Request<Order>) -> Response<Order> { Mail.order(request) }
fn replies(take request: Request<Reply>) -> Response<Reply> { Mail.reply(request) }

fn interrupted() -> error.Error { error.other("the save was interrupted") }

// These are for the sender.

pub fn begin_folder() {
  for _ in 0..spare_batches { _ = queue.put(replies, :spare(Batch { pieces: [] })) }
}

// Adds a file inside `saving.save_folder`. `fill` gets a function that sends the file's next
// pieces, and leaves some used ones in their place.
pub fn add_file<T: Owned, E>(
  name: Str,
  fill: fn(fn(edit Pieces) fails error.Error) -> T fails E | error.Error,
) -> T {
  order(:begin(name))
  filled = fill((edit pieces) => {
    order(:write(Batch { pieces: pieces.take() }))
    pieces = next_spare() else panic("a folder isn't saved before its end")
  })

  order(:end)
  filled
}

// Waits until the folder is saved.
pub fn end_folder() {
  order(:end)
  while next_spare() is not none {}
}

fn order(take next: Order) {
  if not queue.put(orders, next) { fail interrupted() }
}

// Returns none once the folder is saved.
fn next_spare() -> Pieces? {
  match take queue.pop(replies) {
    :ok(:spare(batch)) => take batch.pieces
    :ok(:saved) => none
    :ok(:failed(e)) => fail e
    :not_yet | :done => fail interrupted()
  }
}

// The rest are for the writer.

// Returns its name, or none at the end of the folder.
pub fn next_file() -> Text? {
  :begin(name) = take next_order() else return none
  name
}

// Passes the rest of that file to `write`, a batch at a time.
pub fn each_batch<E>(write: fn(Pieces) fails E | error.Error) {
  while take next_order() is :write(batch) {
    write(batch.pieces)
    _ = queue.put(replies, :spare(batch))

    // The writer's other tasks would never run while there's another batch waiting.
    _ = tasks.yield_now()
  }
}

pub fn reply_saved() { _ = queue.put(replies, :saved) }

pub fn reply_failed(take cause: error.Error) { _ = queue.put(replies, :failed(cause)) }

fn next_order() -> Order {
  :ok(next) = queue.pop(orders) else fail interrupted()
  next
}
