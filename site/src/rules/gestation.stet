// A cow carries a calf for about 283 days. The limits here are generous, because leaving out the
// true father does more harm than listing one bull too many.
import ./days { Day, Span }

pub const shortest = 265
pub const longest = 300

pub fn conception_window(born: Day) -> Span {
  Span { first: born - longest, last: born - shortest }
}
