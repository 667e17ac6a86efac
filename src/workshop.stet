// The state that all connections share. A change runs on a draft, so if it fails or panics, the
// state stays as it was and the other connections carry on.
import shared_state { SharedState, Table, Tx, Visitor }
import tasks

// A player who falls further behind than this is disconnected.
const max_outbox_size = 256 << 10

const output_added = tasks.Notify.new()

pub shared port Shared = SharedState<Workshop>

// What a player has yet to be sent. If `is_last` is set, their connection ends after that.
pub data Outbox { text: Text = "", is_last: Bool = false }

type Player { outbox: Outbox = Outbox {} }

pub type Workshop { players: Table<Text, Player> = Table() }

fn Workshop.visit_tables(edit self, edit visitor: Visitor) { @players.visit(edit visitor) }

pub fn new() -> SharedState<Workshop> { shared_state.new(Workshop {}, Workshop.visit_tables) }

// Returns false if somebody has that name already.
pub fn Workshop.enter(edit self, edit tx: Tx, name: Str) -> Bool {
  if @players.has(name) { return false }
  @players.put(name, Player {})
  @tell(edit tx, name, "Hello, {name}.")
  true
}

pub fn Workshop.exit(edit self, name: Str) { @players.remove(name) }

// Returns what's woken when this player has something to be sent.
pub fn output_for(name: Str) -> tasks.Notify { output_added.derive_from_text(name) }

pub fn Workshop.has_output(self, name: Str) -> Bool { @players.at(name).outbox.text != "" }

pub fn Workshop.take_outbox(edit self, name: Str) -> Outbox {
  replace(edit @players.at_to_edit(name).outbox, Outbox {})
}

// Replies and news share the outbox, so a player reads them in the order that they happened.
pub fn Workshop.tell(edit self, edit tx: Tx, name: Str, message: Str) {
  edit outbox = @players.at_to_edit(name).outbox
  if outbox.is_last { return }
  outbox.is_last = outbox.text.size + message.size > max_outbox_size
  outbox.text.add(if outbox.is_last { "You fell too far behind. Goodbye." } else { message })
  outbox.text.add("\n")
  tx.wake_all(output_for(name))
}
