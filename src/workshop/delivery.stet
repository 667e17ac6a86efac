// Puts answers and news in outboxes, and hands them to the connections that send them.
part of workshop

// A player who falls further behind than this is disconnected.
const max_outbox_size = 64 << 10
const output_added = tasks.Notify.new()

// What a player has yet to be sent. If `is_last` is set, their connection ends after that.
pub data Outbox {
  text: Text = "",
  is_last: Bool = false,
  unwritten: Int = 0,  // the bytes that their connection has taken, but not yet got into its socket
  is_missing_talk: Bool = false,  // They've been told so, and have heard nobody else since.
}

fn Workshop.announce(edit self, edit tx: Tx, bench_name: Str, news: Str) {
  for player in @benches.at(bench_name).people() { @tell(edit tx, player, news) }
}

// Nothing is kept for a player who's away.
pub fn Workshop.tell(edit self, edit tx: Tx, name: Str, message: Str) {
  if @people.at(name).presence is :connected(id) { @post(edit tx, id, message) }
}

pub fn Workshop.refuse(edit self, edit tx: Tx, session: Session, refused: Refused) {
  @post(edit tx, session.id, refused.in_words())
}

fn Workshop.dismiss(edit self, edit tx: Tx, id: SessionId, goodbye: Str) {
  @post(edit tx, id, goodbye)
  @outboxes.at_to_edit(id).is_last = true
}

// Replies and news share the outbox, so a player reads them in the order that they happened.
fn Workshop.post(edit self, edit tx: Tx, id: SessionId, message: Str) {
  edit outbox = @outboxes.at_to_edit(id)
  if outbox.is_last { return }
  outbox.is_last = outbox.text.size + message.size > max_outbox_size
  outbox.text.add(if outbox.is_last { "You fell too far behind. Goodbye." } else { message })
  outbox.text.add("\n")
  tx.wake_all(output_added.derive(id))
}

// Returns what's woken when this session has something to be sent.
pub fn output_for(session: Session) -> tasks.Notify { output_added.derive(session.id) }

pub fn Workshop.has_output(self, session: Session) -> Bool { @outboxes.at(session.id).text != "" }

pub fn Workshop.note_socket(edit self, session: Session, socket: net.ConnId) {
  @sockets.put(session.id, socket)
}

pub fn Workshop.take_outbox(edit self, session: Session) -> Outbox {
  edit outbox = @outboxes.at_to_edit(session.id)
  outbox.unwritten += outbox.text.size
  text = replace(edit outbox.text, "")
  Outbox { ..outbox, text }
}

// All that has been taken from this session's outbox is now in its socket.
pub fn Workshop.note_written(edit self, session: Session) {
  @outboxes.at_to_edit(session.id).unwritten = 0
}
