// What's on its way to one connection, and how far behind its reader is.
import net

// A reader who falls further behind than this is disconnected.
const max_queued = 64 << 10

// A reader misses talk while their backlog is over this, which leaves room for other news.
const max_backlog_for_talk = 32 << 10
const missed_talk_notice = "You're too far behind, and are missing some talk."

// A message is first `queued`, then `unwritten`, and then `in_transit`.
pub type Outbox {
  pub readonly socket: net.ConnId?,  // Only a test's has none.
  pub readonly queued: Text = "",
  unwritten: Int = 0,                  // bytes taken by the connection, but not yet in its socket
  pub readonly in_transit: Int = 0,    // bytes in the socket, when it was last measured
  pub readonly is_last: Bool = false,  // The connection ends after what's queued.
  is_missing_talk: Bool = false,       // The reader has been told so, and heard nobody else since.
}

pub fn Outbox.new(socket: net.ConnId?) -> Outbox { Outbox { socket } }

// The number of bytes that are waiting for the reader, wherever they wait.
fn Outbox.backlog(self) -> Int { @queued.size + @unwritten + @in_transit }

pub fn Outbox.post(edit self, message: Str) {
  if @is_last { return }
  @is_last = @queued.size + message.size > max_queued
  @queued.add(if @is_last { "You fell too far behind. Goodbye." } else { message })
  @queued.add("\n")
}

pub fn Outbox.post_last(edit self, goodbye: Str) {
  @post(goodbye)
  @is_last = true
}

// Posts what someone else said. A reader who's far behind misses it, and is told so the first time.
pub fn Outbox.post_talk(edit self, line: Str) {
  is_far_behind = @backlog() > max_backlog_for_talk
  was_told = replace(edit @is_missing_talk, is_far_behind)
  if not is_far_behind { @post(line) } else if not was_told { @post(missed_talk_notice) }
}

// Says that the reader gets this line or is told that they missed it, unless the connection is
// ending.
pub spec fn Outbox.ends_with_talk(self, line: Str) -> Bool {
  @is_last or @queued.ends_with("{line}\n") or @queued.ends_with("{missed_talk_notice}\n")
}

// What a connection has to send. If `is_last` is set, it ends after that.
pub data Delivery { text: Text, is_last: Bool }

pub fn Outbox.take_delivery(edit self) -> Delivery {
  @unwritten += @queued.size
  Delivery { text: replace(edit @queued, ""), is_last: @is_last }
}

// All that has been taken is now in the socket.
pub fn Outbox.note_written(edit self) { @unwritten = 0 }

pub fn Outbox.note_in_transit(edit self, bytes: Int) { @in_transit = bytes }
