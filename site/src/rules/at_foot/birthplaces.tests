import ../drawn { Dice }
import ../fixture { north, pen, small_ranch }
import ../model { whereabouts }

test "a calf's birthplace follows a late record of its mother's move" {
  var ranch = small_ranch()
  expect ranch.animal("Alba").track.first_pasture == north
  ranch.move(["Luna"], pen, "2022-09-01")
  expect ranch.animal("Alba").track.first_pasture == pen
}

test "after any changes, a calf that was born here began where its mother was" (seed: u16) {
  var dice = Dice(seed)
  book = dice.ranch().book
  for _, calf in book.animals {
    if calf.is_born_here and calf.mother is some(mother) {
      expect whereabouts(book.animals[mother], calf.born) == calf.track.first_pasture
    }
  }
}
