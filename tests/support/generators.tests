// Generators that fail.

pub data Unplugged {}

pub fn unplugged() -> u64 { fail Unplugged {} }

// Hands out the words in order, and then fails.
pub fn next_of(edit words: List<u64>) -> u64 {
  if words.is_empty() { fail Unplugged {} }
  words.remove(0)
}
