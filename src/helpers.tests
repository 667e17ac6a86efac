// Helpers that the tests of several modules use.
import ./command { Refused }
import ./game { Game }
import ./grid { Square }
import ./referee

pub fn square(name: Str) -> Square { Square.parse(name) else panic("not a square") }

// Types a line for this seat, and returns the answer or the news.
pub fn type_line(edit state: Game, seat: Size, line: Str) -> ignorable Text fails Refused {
  match command.parse(line) {
    :ask(question) => referee.answer(state, seat, question)
    :make(move) => referee.make(edit state, seat, move)
    else => panic("that isn't about a game")
  }
}
