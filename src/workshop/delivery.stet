// Puts answers and news in outboxes, and hands them to the connections that send them.
part of workshop

const output_added = tasks.Notify.new()

fn Workshop.announce(edit self, edit tx: Tx, bench_name: Str, news: Str) {
  for name in @benches.at(bench_name).people() { @tell(edit tx, name, news) }
}

// Nothing is kept for a player who's away.
pub fn Workshop.tell(edit self, edit tx: Tx, name: Str, message: Str) {
  if @people.at(name).presence is :connected(id) { @post(edit tx, id, message) }
}

pub fn Workshop.refuse(edit self, edit tx: Tx, session: Session, refused: Refused) {
  @post(edit tx, session.id, refused.in_words())
}

// Replies and news share the outbox, so a player reads them in the order that they happened.
fn Workshop.post(edit self, edit tx: Tx, id: SessionId, message: Str) {
  @outboxes.at_to_edit(id).post(message)
  wake_connection(edit tx, id)
}

fn Workshop.dismiss(edit self, edit tx: Tx, id: SessionId, goodbye: Str) {
  @outboxes.at_to_edit(id).post_last(goodbye)
  wake_connection(edit tx, id)
}

fn wake_connection(edit tx: Tx, id: SessionId) { tx.wake_all(output_added.derive(id)) }

// Returns what's woken when this session has something to be sent.
pub fn output_for(session: Session) -> tasks.Notify { output_added.derive(session.id) }

pub fn Workshop.has_output(self, session: Session) -> Bool { @outboxes.at(session.id).queued != "" }

pub fn Workshop.take_delivery(edit self, session: Session) -> Delivery {
  @outboxes.at_to_edit(session.id).take_delivery()
}

pub fn Workshop.note_written(edit self, session: Session) {
  @outboxes.at_to_edit(session.id).note_written()
}
