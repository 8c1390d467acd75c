type SmallDay = Int where 0 <= it <= 12
type SmallId = Int where 0 <= it <= 2

test "a move that's recorded late lasts only until the next one" {
  var track = Track { entered: 10, first_pasture: PastureId(1), last_day: 40 }
  track.moves[30] = PastureId(3)
  track.moves[20] = PastureId(2)
  found = [9, 10, 19, 20, 29, 30, 40, 41].map(day => track.pasture_on(day).map(id => Int(id)))
  expect found == [none, 1, 1, 2, 2, 3, 3, none]
}

test "the stays cover each day on the ranch once" (
  entered: SmallDay,
  last_day: SmallDay?,
  moves: List<(SmallDay, SmallId)>,
) {
  var track = Track { entered, first_pasture: PastureId(0), last_day }
  for (day, to) in moves { track.moves[day] = PastureId(to) }

  span = Span { first: 2, last: 10 }
  stays = track.stays(span)
  for day in 0..=12 {
    covering = stays.filter(stay => stay.days.has(day)).map(stay => stay.pasture)
    if span.has(day) and track.pasture_on(day) is some(pasture) {
      expect covering == [pasture]
    } else {
      expect covering.is_empty()
    }
  }

  for i in 1..stays.size { expect stays[i - 1].pasture != stays[i].pasture }
}
