// A calf is given its mother's moves by what the book knows at the time. A row that comes later can
// show that it wasn't with her. A file never removes a record, so those moves are only pointed out.
import ./animal { AnimalId }
import ./track { MovesByDay }

// Each calf's moves that it wouldn't have been given if the new rows had come first.
pub type Doubts = Map<AnimalId, MovesByDay>
