// The book's records in order of time. What happened to several animals on one day is one entry.
import ./animal { Animal, AnimalId, Exit, Outcome }
import ./book { Book }
import ./changes { Change, Move, find_move }
import ./days { Day }
import ./track { PastureId }

pub type Event =
  | birth(mother: AnimalId)
  | arrival(PastureId)
  // `repeat` is how often it had already been put there that day.
  | move(to: PastureId, repeat: Int)
  | result(calf: AnimalId, bull: AnimalId, outcome: Outcome)
  | castration
  | exit(Exit)

pub data Entry { day: Day, event: Event, group: List<AnimalId> }

// The newest comes first.
pub fn entries_of(book: Book) -> List<Entry> {
  var groups = Map<(Day, Event), List<AnimalId>>()
  for id, animal in book.animals {
    for dated in events_of(animal) { groups.get_or_insert(dated, []).push(id) }
  }

  groups
    .map((dated, group) => Entry { day: dated.0, event: dated.1, group })
    .sorted_by(it => (-it.day, -moves_before(book, it)))
}

// Returns the most moves that any of a move's group had already made that day.
fn moves_before(book: Book, entry: Entry) -> Int {
  :move(to, repeat) = entry.event else return 0
  turns =
    entry.group.filter_map(id => find_move(book.animals[id].track.moves_on(entry.day), to, repeat))
  turns.max() else panic("each of the group made the move")
}

fn events_of(animal: Animal) -> List<(Day, Event)> {
  track = animal.track
  var events = List<(Day, Event)>()
  if animal.is_born_here and animal.mother is some(mother) {
    events.push((animal.born, :birth(mother)))
  } else {
    events.push((track.entered, :arrival(track.first_pasture)))
  }

  for day, moves in track.moves_made() {
    for turn, to in moves {
      events.push((day, :move(to, moves[..turn].count(it => it == to))))
    }
  }

  for test in animal.tests {
    events.push((test.day, :result(animal.id, test.bull, test.outcome)))
  }

  if animal.castrated is some(day) { events.push((day, :castration)) }
  if animal.exit is some(exit) and track.last_day is some(day) { events.push((day, :exit(exit))) }
  events
}

// Returns the change that strikes these animals out of the entry. A birth or an arrival has none,
// since it goes only with the animal itself.
pub fn Entry.removal(self, group: List<AnimalId>) -> Change? {
  match @event {
    :birth(_) | :arrival(_) => none
    :move(to, repeat) => :remove_move(Move { group, to, day: @day }, repeat)
    :result(calf, bull, _) => :remove_test(calf, bull)
    :castration => :remove_castration(group)
    :exit(_) => :remove_exit(group)
  }
}
