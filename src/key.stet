// The key that gets a player back to their robot.
import clock
import sha256

const length = 10
const alphabet_size = 36  // the digits and the lower-case letters

pub type Key { pub readonly text: Text }

// This comes straight from the system. The game's own random numbers show in its bench.
pub fn Key.new() -> Key {
  Key { text: clock.random_id(alphabet_size.pow(length)).to_radix(alphabet_size, length) }
}

// How long this takes says nothing of how near a guess was.
pub fn Key.matches(self, word: Str) -> Bool { sha256.constant_time_eq(@text, word) }

pub fn could_be(word: Str) -> Bool {
  word.size == length and word.bytes.all(byte => byte is 'a'..='z' | '0'..='9')
}
