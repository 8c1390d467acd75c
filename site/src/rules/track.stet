// Where one animal has been. A track records arrivals and no departures, and just one of a day's
// arrivals is its last. So there's no way to write down a gap, or two pastures at once.
import json { Json }
import ./days { Day, Span }

pub type PastureId = distinct Int

pub data Track {
  entered: Day,
  first_pasture: PastureId,
  // Each day's last move. That day counts as one in the new pasture. Moves after `last_day` count
  // for nothing, but are kept in case the exit is struck out.
  moves: Map<Day, PastureId> = Map(),
  // The moves that came before the last on the same day, in order. Few days have any, so they're
  // kept apart, where they cost the others no storage.
  earlier_moves: Map<Day, List<PastureId>> = Map(),
  // The animal's last day on the ranch, if it has left.
  last_day: Day? = none,
}

pub Track is Json { omits_defaults = true }

// All of the moves of each day that has any, in the order that they were recorded.
pub type MovesByDay = Map<Day, List<PastureId>>

pub data Stay { pasture: PastureId, days: Span }

pub fn Track.is_on_ranch(self, day: Day) -> Bool {
  claim result == not (day < @entered or (@last_day is some(last) and day > last))

  @entered <= day and day <= (@last_day else day)
}

pub fn Track.has_been_in(self, pasture: PastureId) -> Bool {
  @first_pasture == pasture
    or @moves.any((_, to) => to == pasture)
    or @earlier_moves.any((_, earlier) => earlier.has(pasture))
}

// Claims use this in place of `moves_on`, since a proof can't suppose that a list gets built.
pub spec fn Track.route(self, day: Day) -> [PastureId] {
  claim result.last() == @moves.get(day)

  if @moves.get(day) is some(last) { (@earlier_moves.get(day) else []) + [last] } else { [] }
}

pub fn Track.moves_on(self, day: Day) -> List<PastureId> {
  claim result == @route(day)

  last = @moves.get(day) else return []
  (@earlier_moves.get(day) else []) + [last]
}

pub fn Track.set_moves_on(edit self, day: Day, moves: [PastureId]) {
  claim every asked: Day {
    @route(asked) == if asked == day { moves } else { (old self).route(asked) }
  }

  if moves.last() is some(last) { @moves[day] = last } else { @moves.swap_remove(day) }
  if moves.size > 1 {
    @earlier_moves[day] = moves[..moves.size - 1]
  } else {
    @earlier_moves.swap_remove(day)
  }
}

pub fn Track.all_moves(self) -> MovesByDay {
  claim every day: Day {
    if @moves.has(day) { result.get(day) == @route(day) } else { not result.has(day) }
  }

  var all = MovesByDay()
  for day, _ in @moves { all[day] = @moves_on(day) }
  all
}

pub fn Track.set_all_moves(edit self, all: MovesByDay) {
  claim every day: Day { @route(day) == (all.get(day) else []) }
  claim (@entered, @first_pasture, @last_day) == old (@entered, @first_pasture, @last_day)

  @moves.clear()
  @earlier_moves.clear()
  for day, moves in all { @set_moves_on(day, moves) }
}

// Leaves out the moves that come after its exit.
pub fn Track.moves_made(self) -> MovesByDay { @all_moves().filter((day, _) => @is_on_ranch(day)) }

// Returns the day of the latest move that had been made by `day`.
fn Track.latest_move(self, day: Day) -> Day? {
  claim if result is some(found) { @moves.has(found) and found <= day }
  claim every moved, _ in @moves { moved > day or (result is some(found) and moved <= found) }

  var latest: Day? = none
  for moved, _ in @moves {
    if moved <= day and moved >= (latest else moved) { latest = moved }
  }

  latest
}

pub fn Track.pasture_on(self, day: Day) -> PastureId? {
  claim (result is not none) == @is_on_ranch(day)
  claim if @is_on_ranch(day) and @moves.has(day) { result == @moves.get(day) }

  if not @is_on_ranch(day) { return none }
  moved = @latest_move(day) else return @first_pasture
  @moves.get(moved)
}

// The README's rule for fathers: each pasture that it arrived in or was moved into counts for that
// day.
pub spec fn Track.was_in(self, pasture: PastureId, day: Day) -> Bool {
  arrived_there = day == @entered and pasture == @first_pasture
  @is_on_ranch(day) and (@pasture_on(day) == pasture or @route(day).has(pasture) or arrived_there)
}

pub spec fn Track.met(self, other: Track, day: Day) -> Bool {
  opaque

  claim if result { @is_on_ranch(day) and other.is_on_ranch(day) }

  any pasture: PastureId { @was_in(pasture, day) and other.was_in(pasture, day) }
}

pub fn Track.shares_a_pasture(self, other: Track, day: Day) -> Bool {
  claim result == @met(other, day)

  theirs = other.pastures_on(day)
  @pastures_on(day).any(pasture => theirs.has(pasture))
}

pub fn Track.pastures_on(self, day: Day) -> List<PastureId> {
  claim every pasture: PastureId { result.has(pasture) == @was_in(pasture, day) }

  last = @pasture_on(day) else return []
  if day == @entered { return @moves_on(day) + [@first_pasture, last] }
  if @moves.has(day) { @moves_on(day) } else { [last] }
}

// An animal begins in its first pasture, unless it was moved on the day that it came.
pub proof fn starts_in_first_pasture(track: Track) {
  require track.is_on_ranch(track.entered)
    and every moved, _ in track.moves { moved >= track.entered }
  claim track.pasture_on(track.entered) == (track.moves.get(track.entered) else track.first_pasture)
}

// An animal is where it was moved that day, and otherwise where it was the day before.
pub proof fn stays_until_moved(track: Track, yesterday: Day, today: Day) {
  require today == yesterday + 1 and track.is_on_ranch(yesterday) and track.is_on_ranch(today)
  claim if track.moves.has(today) {
    track.pasture_on(today) == track.moves.get(today)
  } else {
    track.pasture_on(today) == track.pasture_on(yesterday)
  }
}

// The README's rule: if it's put in a pasture on the day `from`, it stays until it's next moved out
// or leaves the ranch, or else through today.
pub spec fn Track.would_stay(self, pasture: PastureId, from: Day, today: Day, day: Day) -> Bool {
  (day == from or from < day <= today)
    and @is_on_ranch(day)
    and every moved, to in @moves { to == pasture or not (from < moved <= day) }
}

pub fn Track.stay_from(self, pasture: PastureId, from: Day, today: Day) -> Span {
  claim result.first >= from
  claim every day: Day { result.has(day) == @would_stay(pasture, from, today, day) }

  var stay = @days_on_ranch().within(Span { first: from, last: max(from, today) })
  for moved, to in @moves {
    if moved > from and to != pasture { stay.last = min(stay.last, moved - 1) }
  }

  stay
}

pub fn Track.first_day_in(self, pasture: PastureId, span: Span) -> Day? {
  claim if result is some(first) { span.has(first) and @pasture_on(first) == pasture }
  claim every day: Day {
    if span.has(day) and @pasture_on(day) == pasture { result is some(first) and first <= day }
  }

  days = @days_on_ranch().within(span)
  if days.is_empty() { return none }
  if @pasture_on(days.first) == pasture { return days.first }
  if days.first == days.last { return none }

  // On any later day that it's there, it has been moved in since the first.
  prove every day: Day {
    if days.has(day) and @pasture_on(day) == pasture {
      @latest_move(day) is some(moved)
        and days.first < moved <= day
        and @moves.get(moved) == pasture
    }
  }

  var first: Day? = none
  for moved, to in @moves {
    if to == pasture and days.has(moved) and moved <= (first else moved) { first = moved }
  }

  prove every moved, to in @moves {
    if to == pasture and days.has(moved) { first is some(found) and found <= moved }
  }

  first
}

fn Track.days_on_ranch(self) -> Span {
  Span { first: @entered, last: @last_day else Int.max_value() }
}

// Returns the stays that fall within `span`, in order, each cut to fit it.
pub fn Track.stays(self, span: Span) -> List<Stay> {
  first = max(span.first, @entered)
  last = min(span.last, @last_day else span.last)
  if first > last { return [] }

  var starts = @moves.keys().filter(day => first < day <= last).sorted()
  starts.insert(0, first)

  var stays = List<Stay>()
  for start in starts {
    pasture = @pasture_on(start) else panic("each start is a day on the ranch")
    if stays.last()?.pasture == pasture { continue }
    if not stays.is_empty() { stays[stays.size - 1].days.last = start - 1 }
    stays.push(Stay { pasture, days: Span { first: start, last } })
  }

  stays
}
