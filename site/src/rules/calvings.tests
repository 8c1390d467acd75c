import ./fixture { small_ranch }

test "no two of a cow's calves are 4 to 264 days apart" {
  var ranch = small_ranch()
  ranch.calve("Luna", "A", :male, "2026-01-01")
  ranch.calve("Luna", "B", :male, "2026-01-04")
  for on in ["2025-04-12", "2025-12-31", "2026-01-05", "2026-01-07", "2026-09-25"] {
    expect ranch.calve("Luna", "X", :male, on) fails Refusal.calved_too_soon("Luna")
  }

  ranch.calve("Luna", "C", :female, "2026-01-03")
  ranch.calve("Luna", "Before", :male, "2025-04-11")
  ranch.calve("Luna", "After", :male, "2026-09-26")
  ranch.calve("Sol", "D", :female, "2026-01-07")
  for calf in ["C", "D"] {
    expect ranch.correct_birth(calf, "Luna", "2026-01-07") fails Refusal.calved_too_soon("Luna")
  }
}
