import test_tabs { css, open_tab }
import ./helpers { open_ranch }
import ./rules/fixture { three_generations }

with test_tabs

test "every screen fits a phone" {
  set_time_limit(120s)
  tab = open_tab("/")
  tab.resize(390, 800)
  for address in ["/", "/move?from=3&to=1", "/sires", "/herd", "/herd/60", "/daybook"] {
    tab.visit(address)
    expect not tab.overflows_horizontally(css("html"))
  }
}

test "clicking and typing at random breaks nothing" {
  set_time_limit(120s)
  tab = open_ranch(
    three_generations(),
    address: each("/", "/move?from=3&to=2", "/herd/6", "/daybook"),
  )
  tab.run_random_steps(60)
}
