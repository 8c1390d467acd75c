// Everything about one animal.
import ../layout { Layout }
import ../parts/animal_actions { AnimalActions }
import ../parts/beast { AnimalLink, Beast }
import ../parts/family_tree { FamilyTree }
import ../parts/fathers { Fathers }
import ../parts/relatives { RelativeList }
import ../ranch
import ../rules/animal { Animal, AnimalId }
import ../rules/days { Span }
import ../rules/lineage { is_parent }
import ../rules/mating
import ../words

view AnimalPage(number: Int) at "/herd/{number}" in Layout {
  if ranch.book.animals.get(AnimalId(number)) is some(shown) {
    <title>{shown.full_label()}</title>
    <header>
      <div class="row portrait">
        <Beast kind={shown.latest_kind(ranch.today)}/>
        <hgroup><h1>{shown.full_label()}</h1><p id="facts">{facts(shown)}</p></hgroup>
      </div>
      <AnimalActions key={shown.id} shown={shown}/>
    </header>
    <section>
      <h2>"Father"</h2>
      <Fathers calf={shown}/>
    </section>
    if shown.sex == :female and shown.exit is none {
      <section>
        <h2>"The ranch's bulls, and what they are to her"</h2><Bulls cow={shown.id}/>
      </section>
    }
    <div class="columns">
      <section><h2>"Ancestors"</h2><FamilyTree id={shown.id}/></section>
      <section><h2>"Offspring"</h2><Offspring parent={shown.id}/></section>
      <section><h2>"Whereabouts"</h2><Whereabouts shown={shown}/></section>
    </div>
  } else {
    <title>"No such animal"</title>
    <div class="empty">
      <h1>"That animal isn't in the book."</h1><a href="/">"Back to the pastures"</a>
    </div>
  }
}

fn facts(shown: Animal) -> Text {
  origin = if shown.is_born_here { "Born here" } else { "Born" }
  var parts: List<Text> = [
    shown.latest_kind(ranch.today).label,
    "{origin} on {words.date(shown.born)}",
  ]
  if shown.latest_kind(ranch.today) == :calf {
    parts[0] = if shown.sex == :female { "Female calf" } else { "Male calf" }
  }

  if shown.castrated is some(day) { parts.push("Castrated on {words.date(day)}") }
  if shown.exit is some(exit) and shown.track.last_day is some(day) {
    parts.push("{exit.label} on {words.date(day)}")
  } else if shown.track.pasture_on(ranch.today) is some(pasture) {
    parts.push("In {ranch.book.pasture_name(pasture)}")
  }

  parts.join(" · ")
}

view Bulls(cow: AnimalId) {
  live bulls = ranch.book.bulls(ranch.today)

  if @bulls.is_empty() { <p class="muted">"There are no bulls on the ranch."</p> }
  for found in mating.compare(ranch.pedigree, [cow], @bulls) {
    <RelativeList id={cow} relatives={mating.closest_first(found.others)}/>
  }
}

view Offspring(parent: AnimalId) {
  live calves = ranch.pedigree.offspring(parent)
  live certain = @calves.filter(calf => is_parent(ranch.pedigree.certain, calf, parent))

  if @calves.is_empty() { <p class="muted">"None on record."</p> }
  <Calves word="certain" calves={@certain}/>
  <Calves word="possible" calves={@calves.filter(calf => not @certain.has(calf))}/>
}

view Calves(word: Str, calves: [AnimalId]) {
  if calves.is_empty() { return }
  <p class="calves">
    <strong>"{calves.size} {word}:"</strong>
    for calf in calves key Int(calf) { " " <AnimalLink id={calf}/> }
  </p>
}

view Whereabouts(shown: Animal) {
  live stays = shown.track.stays(Span { first: shown.track.entered, last: ranch.today }).reversed()

  <ol class="stays">
    for stay in @stays key stay.days.first {
      is_current = stay.days.last == ranch.today and shown.exit is none
      until = if is_current { "today" } else { words.date(stay.days.last) }
      <li>
        "{ranch.book.pasture_name(stay.pasture)} "
        <small class="muted">"{words.date(stay.days.first)} to {until}"</small>
      </li>
    }
  </ol>
}
