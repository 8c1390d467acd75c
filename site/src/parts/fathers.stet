// Who an animal's father may be, with a picture of the conception window that shows why.
import ../ranch
import ../rules/animal { Animal, AnimalId }
import ../rules/days { Span }
import ../rules/gestation { conception_window }
import ../rules/paternity { Paternity, days_together, were_together }
import ../words
import ./beast { AnimalLink }

pub view Fathers(calf: Animal) {
  live window = conception_window(calf.born)

  found = ranch.pedigree.paternities.get(calf.id) else return

  <p id="father-verdict">{verdict(found)}</p>
  if calf.mother is some(id) and ranch.book.animals.get(id) is some(mother) {
    <p class="muted" id="window">
      "Counting back {gestation.shortest} to {gestation.longest} days from the birth, conception was "
      "between {words.date(@window.first)} and {words.date(@window.last)}."
    </p>
    <WindowChart calf={calf} mother={mother} found={found} window={@window}/>
  } else {
    <p class="muted">"No mother is recorded, so there's no pasture to look back at."</p>
  }
}

fn verdict(found: Paternity) -> Text {
  names = words.alternatives(ranch.book, found)
  if found.is_confirmed { return "A test has confirmed {names}." }
  if found.fathers.is_empty() { return "The father is unknown, and could be any bull." }
  if found.fathers.size == 1 and not found.is_open {
    return "{names} is the only possible father on record. No test has confirmed him."
  }

  "The father may be {names}."
}

view WindowChart(calf: Animal, mother: Animal, found: Paternity, window: Span) {
  live stays = mother.track.stays(window)
  live days_away = window.length() - @stays.sum(stay => stay.days.length())
  live bulls = ranch.book.animals.values()
    .filter(it => it.sex == :male and (calf.mentions(it.id) or were_together(it, mother, window)))

  <ul class="window">
    <li>
      <strong><AnimalLink id={mother.id}/></strong>
      <span class="badge">"Mother"</span>
      <div class="lane">
        for stay in @stays key stay.days.first {
          <Bar days={stay.days} window={window} label={ranch.book.pasture_name(stay.pasture)}/>
        }
      </div>
      <small class="muted">
        if @days_away > 0 { "Not on record for {@days_away.with_noun("day", "days")}" }
      </small>
    </li>
    for bull in @bulls {
      runs = days_together(bull, mother, window)
      is_father = found.fathers.has(bull.id)
      <li class="suitor" class.ruled-out={not is_father}>
        <strong><AnimalLink id={bull.id}/></strong>
        <span
          class="badge"
          class.success={is_father and found.is_confirmed}
          class.warning={is_father and not found.is_confirmed}
        >
          {standing(bull.id, found)}
        </span>
        <div class="lane">
          for run in runs key run.first { <Bar days={run} window={window}/> }
        </div>
        <small class="muted">
          "With her {runs.sum(run => run.length())} of {window.length()} days"
        </small>
      </li>
    }
    <li aria-hidden="true">
      <div class="axis muted">
        <small>{words.date(window.first)}</small><small>{words.date(window.last)}</small>
      </div>
    </li>
  </ul>
}

fn standing(bull: AnimalId, found: Paternity) -> Str {
  if not found.fathers.has(bull) { return "Ruled out by test" }
  if found.is_confirmed { "Confirmed" } else { "Possible" }
}

view Bar(days: Span, window: Span, label: Str = "") {
  <span
    class="bar"
    style.left="{percent(days.first - window.first, window)}%"
    style.width="{percent(days.length(), window)}%"
    data-tip="{label} {words.date(days.first)} to {words.date(days.last)}"
  >
    {label}
  </span>
}

fn percent(count: Int, window: Span) -> F64 { 100.0 * F64(count) / F64(window.length()) }
