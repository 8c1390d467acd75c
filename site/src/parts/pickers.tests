import ../rules/fixture { Ranch, north }

test "any animal is the first that's offered when its whole tag is typed" {
  var herd = Ranch()
  for number in reverse 1..=200 { herd.buy("Ñ{number}", :female, north) }
  animals = herd.book.animals.values()
  for animal in animals {
    for typed in [copy animal.tag, " {unicode.lower(animal.tag)} "] {
      expect options_for(animals, typed).first() == option_for(animal)
    }
  }
}
