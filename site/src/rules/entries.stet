// The book's records in order of time. What happened to several animals on one day is one entry.
import ./animal { Animal, AnimalId, Exit, Outcome }
import ./book { Book }
import ./changes { Change, Move }
import ./days { Day }
import ./track { PastureId, Track }

pub type Event =
  | birth(mother: AnimalId)
  | arrival(PastureId)
  // `repeat` is how often it had already been put there that day.
  | move(to: PastureId, repeat: Int)
  | result(calf: AnimalId, bull: AnimalId, outcome: Outcome)
  | castration
  | exit(Exit)

pub data Entry { day: Day, event: Event, group: List<AnimalId> }

// The newest comes first, so a day's second move is above its first.
pub fn entries_of(book: Book) -> List<Entry> {
  var groups = Map<(Day, Event), List<AnimalId>>(), turns = Map<(Day, Event), Int>()
  for id, animal in book.animals {
    for dated in events_of(animal) { groups.get_or_insert(dated, []).push(id) }
    for day, _ in animal.track.earlier_moves {
      for turn, event in moves_of(animal.track, day) {
        turns[(day, event)] = max(turn, turns.get((day, event)) else 0)
      }
    }
  }

  groups
    .map((dated, group) => Entry { day: dated.0, event: dated.1, group })
    .sorted_by(it => (-it.day, -(turns.get((it.day, it.event)) else 0)))
}

// Moves after an exit count for nothing.
fn moves_of(track: Track, day: Day) -> List<Event> {
  if not track.is_on_ranch(day) { return [] }
  moves = track.moves_on(day)
  List.filled_by(
    moves.size,
    turn => :move(moves[turn], moves[..turn].count(it => it == moves[turn])),
  )
}

fn events_of(animal: Animal) -> List<(Day, Event)> {
  track = animal.track
  var events = List<(Day, Event)>()
  if animal.is_born_here and animal.mother is some(mother) {
    events.push((animal.born, :birth(mother)))
  } else {
    events.push((track.entered, :arrival(track.first_pasture)))
  }

  for day, _ in track.moves {
    for event in moves_of(track, day) { events.push((day, event)) }
  }

  for test in animal.tests {
    events.push((test.day, :result(animal.id, test.bull, test.outcome)))
  }

  if animal.castrated is some(day) { events.push((day, :castration)) }
  if animal.exit is some(exit) and track.last_day is some(day) { events.push((day, :exit(exit))) }
  events
}

// Returns the change that strikes these animals out of the entry. A birth or an arrival has none,
// since it goes only with the animal itself.
pub fn Entry.removal(self, group: List<AnimalId>) -> Change? {
  match @event {
    :birth(_) | :arrival(_) => none
    :move(to, repeat) => :remove_move(Move { group, to, day: @day }, repeat)
    :result(calf, bull, _) => :remove_test(calf, bull)
    :castration => :remove_castration(group)
    :exit(_) => :remove_exit(group)
  }
}
