// Keeps a program from building if it gives `draw` a generator of fewer than 64 bits.

part of everyfloat

// What a generator may return, which is only a u64. If `draw` asked for that type itself, a
// narrower word would be widened to it, with zeros in the bits that are read first. This is
// private, so that no other type can be given a line.
trait Word: Plain { whole(self) -> u64 uses nothing }

pub u64 is Word {
  fn whole(self) -> u64 { self }
}

// A closure that only fails has no type of word. With this in `draw`'s signature, it's a u64.
type DefaultWord<W = u64> { word: W }
