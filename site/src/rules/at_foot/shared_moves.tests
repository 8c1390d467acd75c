import ../entries { entries_of }
import ../fixture { day, north, pen, small_ranch, south, today }

test "a calf that's recorded late goes with its mother for six months" {
  var ranch = small_ranch()
  ranch.move(["Luna"], south, "2026-06-30")
  ranch.move(["Luna"], pen, "2026-07-01")
  ranch.calve("Luna", "Late", :male, "2026-01-01")
  expect ranch.animal("Late").track.moves.keys() == [day("2026-06-30")]
}

test "a move after an animal's death is neither in the daybook nor given to her calf" {
  var ranch = small_ranch()
  ranch.move(["Luna"], south, "2026-03-01")
  ranch.leave(["Luna"], :died, "2026-02-01")
  ranch.calve("Luna", "Guacho", :male, "2026-01-01")
  expect not entries_of(ranch.book).any(it => it.day == day("2026-03-01"))
  expect ranch.book.pasture_of(ranch.id("Guacho"), today()) == north
}
