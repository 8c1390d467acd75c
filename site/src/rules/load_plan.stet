// What recording a spreadsheet would bring about, and which pairs its preview warns of.
import ./animal { AnimalId }
import ./at_foot/doubts { Doubts }
import ./days { Day }
import ./loading { BadRows, Load, Tally, load }
import ./new_pairs { NewPair, new_pairs }
import ./pedigree { Studbook }
import ./sheet { Sheet }

pub data Plan { after: Studbook, tally: Tally, doubts: Doubts, pairs: List<NewPair> }

// `before_striking` is the book as it was before this preview first struck out any moves in doubt.
pub fn plan_load(now: Studbook, before_striking: Studbook?, sheet: Sheet, today: Day) -> Plan
    fails BadRows {
  Load { book, tally, doubts } = load(now.book, sheet, today)
  after = Studbook(book)
  var pairs = new_pairs(now, after, today)

  // Striking moves out may itself have shown a pair, which is no longer new to Pastures.
  if before_striking is some(earlier) {
    pairs = each_once(pairs + new_pairs(earlier, after, today))
  }

  Plan { after, tally, doubts, pairs }
}

// Gives each pair with its earliest day, and the earliest first.
fn each_once(pairs: [NewPair]) -> List<NewPair> {
  var found = Map<(AnimalId, AnimalId), NewPair>()
  for pair in pairs.sorted_by(it => it.day) {
    if not found.has((pair.bull, pair.cow)) { found[(pair.bull, pair.cow)] = pair }
  }

  found.values()
}
