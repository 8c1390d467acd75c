// Where one animal has been. A track records arrivals and no departures, and has room for just one
// arrival a day. So there's no way to write down a gap, or two pastures at once.
import json { Json }
import ./days { Day, Span }

pub type PastureId = distinct Int

pub data Track {
  entered: Day,
  first_pasture: PastureId,
  // The day of a move counts as a day in the new pasture. Moves after `last_day` count for nothing,
  // but are kept in case the exit is struck out.
  moves: Map<Day, PastureId> = Map(),
  // The animal's last day on the ranch, if it has left.
  last_day: Day? = none,
}

pub Track is Json

pub data Stay { pasture: PastureId, days: Span }

pub fn Track.is_on_ranch(self, day: Day) -> Bool {
  claim result == not (day < @entered or (@last_day is some(last) and day > last))

  @entered <= day and day <= (@last_day else day)
}

pub fn Track.has_been_in(self, pasture: PastureId) -> Bool {
  @first_pasture == pasture or @moves.any((_, to) => to == pasture)
}

// Leaves out the moves that come after its exit.
pub fn Track.moves_made(self) -> Map<Day, PastureId> {
  var made = copy @moves
  made.retain((day, _) => @is_on_ranch(day))
  made
}

// Returns the day of the latest move that had been made by `day`.
fn Track.latest_move(self, day: Day) -> Day? {
  claim if result is some(found) { @moves.has(found) and found <= day }
  claim every moved, _ in @moves { moved > day or (result is some(found) and moved <= found) }

  var latest: Day? = none
  for moved, _ in @moves {
    if moved <= day and moved >= (latest else moved) { latest = moved }
  }

  latest
}

pub fn Track.pasture_on(self, day: Day) -> PastureId? {
  claim (result is not none) == @is_on_ranch(day)
  claim if @is_on_ranch(day) and @moves.has(day) { result == @moves.get(day) }

  if not @is_on_ranch(day) { return none }
  moved = @latest_move(day) else return @first_pasture
  @moves.get(moved)
}

// An animal begins in its first pasture, unless it was moved on the day that it came.
pub proof fn starts_in_first_pasture(track: Track) {
  require track.is_on_ranch(track.entered)
    and every moved, _ in track.moves { moved >= track.entered }
  claim track.pasture_on(track.entered) == (track.moves.get(track.entered) else track.first_pasture)
}

// An animal is where it was moved that day, and otherwise where it was the day before.
pub proof fn stays_until_moved(track: Track, yesterday: Day, today: Day) {
  require today == yesterday + 1 and track.is_on_ranch(yesterday) and track.is_on_ranch(today)
  claim if track.moves.has(today) {
    track.pasture_on(today) == track.moves.get(today)
  } else {
    track.pasture_on(today) == track.pasture_on(yesterday)
  }
}

// Returns the stays that fall within `span`, in order, each cut to fit it.
pub fn Track.stays(self, span: Span) -> List<Stay> {
  first = max(span.first, @entered)
  last = min(span.last, @last_day else span.last)
  if first > last { return [] }

  var starts = @moves.keys().filter(day => first < day <= last).sorted()
  starts.insert(0, first)

  var stays = List<Stay>()
  for start in starts {
    pasture = @pasture_on(start) else panic("each start is a day on the ranch")
    if stays.last()?.pasture == pasture { continue }
    if not stays.is_empty() { stays[stays.size - 1].days.last = start - 1 }
    stays.push(Stay { pasture, days: Span { first: start, last } })
  }

  stays
}
