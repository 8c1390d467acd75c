// A young calf is at its mother's foot: it goes where she goes, whether or not anyone writes that
// down. This file says at what ages, and the rest of the folder says what follows from that.
// - birthplaces.stet: it begins where she is.
// - shared_moves.stet: if its birth is recorded late, it's given the moves that she has made.
// - corrected_births.stet: if its birth is corrected, those moves are worked out again.
// - following.stet: a spreadsheet that moves her takes it along.
// - doubts.stet: a spreadsheet's later rows can show that it wasn't with her after all.
import ../animal { Animal }
import ../days { Day }

pub const days_at_foot = 180

// A calf is a newborn on its birthday, and at foot on the next 180 days. The birthday is set apart
// because a calf that's born here begins in the pasture where its mother ends that day.
pub type Age = unborn | newborn | at_foot | grown

pub fn age_on(day: Day, born: Day) -> Age {
  if day < born { return :unborn }
  if day == born { return :newborn }
  if day - born <= days_at_foot { :at_foot } else { :grown }
}

// Says whether the calf should go with its mother on this day, and needs a move of its own to do
// so.
pub fn has_to_be_brought(calf: Animal, day: Day) -> Bool {
  calf.track.is_on_ranch(day) and match age_on(day, calf.born) {
    // Its birthplace takes it along, unless it was bought or has been moved already.
    :newborn => not calf.is_born_here or calf.track.moves.has(day)
    :at_foot => true
    :unborn | :grown => false
  }
}
