import ./animal { Exit }
import ./fixture { small_ranch }
import ./model { fathers }

test "neither a test nor a birthday can put a confirmed father's castration before the window" {
  var ranch = small_ranch()
  ranch.castrate(["Moro"], "2021-12-05")
  ranch.castrate(["Tango"], "2021-12-04")
  expect ranch.correct_birth("Brisa", "Sol", "2022-10-02") fails Refusal.castrated_too_soon(
    "Moro",
    "Brisa",
  )
  expect ranch.add_test("Alba", "Tango", :confirmed) fails Refusal.castrated_too_soon(
    "Tango",
    "Alba",
  )
  ranch.add_test("Alba", "Tango", :excluded)
}

test "a confirmed father may have been sold, or have died, before the window" {
  var ranch = small_ranch()
  ranch.leave(["Moro"], each(Exit.sold, :died), "2021-12-04")
  expect fathers(ranch.book, ranch.animal("Brisa")).ids == ranch.ids(["Moro"])
}
