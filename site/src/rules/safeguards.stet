// What must never happen on the ranch, proved all the way from the book's records to the lists that
// the page draws. These are worded from the brief, and name none of the steps in between.
import ./animal { Animal, AnimalId, counts_as_bull }
import ./book { Book }
import ./changes { Move }
import ./days { Day, believable }
import ./kinship { are_close, meet_at }
import ./lineage { Tie, descends }
import ./mating {
  breeds_among, compare, could_mate_on, count_pairs, has_row, is_whole_and_of_age, lists, may_breed,
  risks_among, risks_of, suggestions_for,
}
import ./new_pairs { has_pair, new_pairs, points_out }
import ./paternity { father_is_on_record, has_result, shared_her_pasture }
import ./pedigree { Pedigree, Studbook, is_pedigree_of }
import ./track { PastureId }
import ./visits { visits_of }

spec fn is_in(book: Book, animal: Animal) -> Bool {
  identical(book.animals.get(animal.id), some(animal))
}

// He was with her mother in the window, and no test has cleared him or named another bull.
spec fn may_be_his_daughter(book: Book, bull: Animal, heifer: Animal) -> Bool {
  is_in(book, bull)
    and is_in(book, heifer)
    and shared_her_pasture(book, bull, heifer)
    and not has_result(heifer, bull.id, :excluded)
    and every test in heifer.tests { test.outcome == :excluded or test.bull == bull.id }
}

// Only a male can be recorded as castrated, but it's the audit that sees to that. The limit on the
// day is the book's own, and keeps the 60 days of notice within an Int.
spec fn could_be_served(heifer: Animal, day: Day) -> Bool {
  heifer.sex == :female
    and heifer.castrated is none
    and day - heifer.born >= 180
    and day <= believable.last
}

// It's in the group, and has neither been moved out again nor left the ranch by this day.
spec fn is_left_there(animal: Animal, move: Move, day: Day) -> Bool {
  move.group.has(animal.id) and animal.track.is_on_ranch(move.day) and has_stayed(animal, move, day)
}

spec fn has_stayed(animal: Animal, move: Move, day: Day) -> Bool {
  animal.track.is_on_ranch(day) and every moved, to in animal.track.moves {
    if move.day < moved <= day { to == move.to }
  }
}

spec fn is_there(animal: Animal, move: Move, day: Day) -> Bool {
  is_left_there(animal, move, day) or animal.track.pasture_on(day) == move.to
}

// Whichever of the two is walking, and however long after the move they meet, the planner lists
// them, and has a pair to ask about.
pub proof fn no_move_hides_a_daughter(
  book: Book,
  move: Move,
  today: Day,
  day: Day,
  bull: Animal,
  heifer: Animal,
) {
  require may_be_his_daughter(book, bull, heifer)
  require day == move.day or move.day < day <= today
  require counts_as_bull(bull, day) and could_be_served(heifer, day)
  require is_there(bull, move, day) and is_there(heifer, move, day)
  require is_left_there(bull, move, day) or is_left_there(heifer, move, day)
  claim lists(risks_of(book, Pedigree(book), move, today), bull.id, heifer.id)
  claim count_pairs(risks_of(book, Pedigree(book), move, today)) > 0

  a_bull_may_breed(bull, day)
  a_heifer_may_breed(heifer, day)
  prove could_mate_on(visits_of(book, move, today), bull, heifer, day)
  a_daughter_is_close(book, Pedigree(book), bull, heifer)
}

// That holds however young she is, since he may stay until she's of age.
pub proof fn no_bull_is_suggested_for_a_daughter(
  book: Book,
  move: Move,
  today: Day,
  day: Day,
  bull: Animal,
  heifer: Animal,
) {
  require may_be_his_daughter(book, bull, heifer)
  require day == move.day or (move.day < day <= today and has_stayed(bull, move, day))
  require heifer.sex == :female and is_there(heifer, move, day)
  claim not has_row(suggestions_for(book, Pedigree(book), move, today), bull.id)

  prove visits_of(book, move, today).is_there(heifer, day)

  a_daughter_is_close(book, Pedigree(book), bull, heifer)
}

// Only a bull who'll still be there, and whole, on the day after the move is any use.
pub proof fn no_lost_bull_is_suggested(book: Book, move: Move, today: Day, bull: Animal) {
  require is_in(book, bull)
  require (bull.track.last_day is some(last) and last <= move.day)
    or (bull.castrated is some(castrated) and castrated <= move.day)
  claim not has_row(suggestions_for(book, Pedigree(book), move, today), bull.id)
}

// If they're together already, their pasture has a warning.
pub proof fn no_pasture_hides_a_daughter(
  book: Book,
  pasture: PastureId,
  day: Day,
  bull: Animal,
  heifer: Animal,
) {
  require may_be_his_daughter(book, bull, heifer)
  require counts_as_bull(bull, day) and could_be_served(heifer, day)
  require bull.track.pasture_on(day) == pasture and heifer.track.pasture_on(day) == pasture
  claim lists(risks_among(Pedigree(book), book.in_pasture(pasture, day), day), bull.id, heifer.id)

  a_bull_may_breed(bull, day)
  a_heifer_may_breed(heifer, day)
  prove breeds_among(book.in_pasture(pasture, day), bull.id, :male, day)
  prove breeds_among(book.in_pasture(pasture, day), heifer.id, :female, day)
  a_daughter_is_close(book, Pedigree(book), bull, heifer)
}

// Say that a spreadsheet would put them together on one of the last 300 days, or today. Then its
// preview lists them, unless Pastures points them out on that day already.
pub proof fn no_load_hides_a_daughter(
  before: Studbook,
  after: Studbook,
  today: Day,
  pasture: PastureId,
  day: Day,
  bull: Animal,
  heifer: Animal,
) {
  require is_pedigree_of(after.pedigree, after.book)
    and may_be_his_daughter(after.book, bull, heifer)
  require today - 300 <= day <= today and counts_as_bull(bull, day) and could_be_served(heifer, day)
  require bull.track.pasture_on(day) == pasture and heifer.track.pasture_on(day) == pasture
  claim if new_pairs(before, after, today) returns pairs {
    has_pair(pairs, bull.id, heifer.id) or points_out(before, bull.id, heifer.id, day)
  }

  a_bull_may_breed(bull, day)
  a_heifer_may_breed(heifer, day)
  a_daughter_is_close(after.book, after.pedigree, bull, heifer)
  prove points_out(after, bull.id, heifer.id, day)
}

// The preview of a spreadsheet goes by the very pairs that Pastures lists.
pub proof fn a_load_is_judged_as_pastures_would(
  studbook: Studbook,
  bull: AnimalId,
  cow: AnimalId,
  pasture: PastureId,
  day: Day,
) {
  claim (points_out(studbook, bull, cow, day) and studbook.book.pasture_of(bull, day) == pasture)
    == lists(risks_among(studbook.pedigree, studbook.book.in_pasture(pasture, day), day), bull, cow)
}

// If either of two animals has an unknown parent, the records aren't said to go back any way at
// all.
pub proof fn no_unknown_parent_is_passed_over(
  book: Book,
  ids: [AnimalId],
  others: [AnimalId],
  orphan: Animal,
) {
  require is_in(book, orphan) and (orphan.mother is none or not father_is_on_record(book, orphan))
  claim every row in compare(Pedigree(book), ids, others) {
    every relative in row.others {
      if (row.id == orphan.id or relative.id == orphan.id)
          and relative.kinship is :no_recorded_tie(known) {
        known <= 0
      }
    }
  }

  prove descends(Pedigree(book).possible, orphan.id, orphan.id, 0)
}

proof fn a_bull_may_breed(bull: Animal, day: Day) {
  require counts_as_bull(bull, day)
  claim may_breed(bull, :male, day)

  prove is_whole_and_of_age(bull, day)
}

proof fn a_heifer_may_breed(heifer: Animal, day: Day) {
  require could_be_served(heifer, day)
  claim may_breed(heifer, :female, day)

  prove is_whole_and_of_age(heifer, day + 60)
}

proof fn a_daughter_is_close(book: Book, pedigree: Pedigree, bull: Animal, heifer: Animal) {
  require is_pedigree_of(pedigree, book) and may_be_his_daughter(book, bull, heifer)
  claim are_close(pedigree.possible, bull.id, heifer.id)

  prove descends(pedigree.possible, heifer.id, heifer.id, 0)
  prove meet_at(
    Tie { ancestor: bull.id, from_one: 0, from_other: 1 },
    pedigree.possible,
    bull.id,
    heifer.id,
  )
}
