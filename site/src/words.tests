import ./rules/drawn { Dice }
import ./rules/mating { compare }

test "the reason for a kinship is as sure as the records are, and no surer" (seed: u16) {
  var dice = Dice(seed)
  book = dice.ranch().book
  pedigree = Pedigree(book)
  for one in compare(pedigree, [dice.animal(book).id], book.animals.keys()) {
    for other in one.others {
      said = reason(book, pedigree, [other.id, one.id], other.kinship)
      match other.kinship {
        :certain(_, closer) => expect said.contains("may be") == (closer is not none)
        :possible(_) => expect said.contains("may be")
        :distant(tie) => expect said.contains(book.label(tie.ancestor))
        :no_recorded_tie(_) => expect said.ends_with("is unknown, so they could still be related.")
      }
    }
  }
}
