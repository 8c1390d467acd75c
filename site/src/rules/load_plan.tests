import ./at_foot/doubts { strike_out }
import ./days { date_of }
import ./fixture { headings, today, two_cows }
import ./sheet { read_sheet }

// Gives "Tango Nena 2026-12-01" for each.
fn warned_of(plan: Plan) -> List<Text> {
  book = plan.after.book
  plan.pairs.map(it => "{book.label(it.bull)} {book.label(it.cow)} {date_of(it.day)}")
}

test "a pair that striking out shows is warned of once, from its first day" {
  var ranch = two_cows()
  _ = ranch.load("""
    birth,2024-10-01,Nena,F,,Luna
    move,2025-03-20,Luna,,,,South
    move,2026-12-01,Tango,,,,North
    move,2026-12-15,Tango,,,,Pen
    """)

  // Nena stayed in the North. Tango left her there, and they've since met again in the Pen.
  sheet = read_sheet("""
    {headings}
    move,2025-03-20,Nena,,,,North
    move,2027-01-01,Nena,,,,Pen
    """)
  before = Studbook(ranch.book)
  struck = Studbook(strike_out(before.book, plan_load(before, none, sheet, today()).doubts))
  expect warned_of(plan_load(struck, none, sheet, today())) == ["Tango Nena 2027-01-01"]
  expect warned_of(plan_load(struck, before, sheet, today())) == ["Tango Nena 2026-12-01"]
}
