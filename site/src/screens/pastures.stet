// The ranch from above, today or on any earlier day.
import icons { Icon }
import widgets/menus
import ../forms/pasture_form { PastureForm }
import ../forms/record_form { record_and_tell }
import ../layout { Layout }
import ../parts/add_buttons { AddButtons }
import ../parts/beast { Beast }
import ../parts/relatives { RelativeList, tally }
import ../ranch
import ../rules/animal { Animal }
import ../rules/days { Day }
import ../rules/mating { Comparison, risks_among }
import ../rules/track { PastureId }
import ../words

const most_drawn = 60

data Field { key id: PastureId, name: Text, animals: List<Animal>, risks: List<Comparison> }

view Pastures() at "/" in Layout {
  // The slider ends at today, so this is never above 0.
  var offset = 0
  var is_adding = false
  live opened = ranch.book.animals.map((_, it) => it.track.entered).min() else ranch.today
  live day = min(max(ranch.today + @offset, @opened), ranch.today)
  live fields = ranch.book.pastures.map((id, name) => {
    animals = ranch.book.in_pasture(id, @day)
    Field { id, name, risks: risks_among(ranch.pedigree, animals, @day), animals }
  })

  <title>"{ranch.book.ranch} · Herd and Sire Book"</title>
  <header>
    <hgroup>
      <h1>{ranch.book.ranch}</h1>
      <p id="head-count">{words.head_count(ranch.book.on_ranch(@day), @day)}</p>
    </hgroup>
    <AddButtons/>
  </header>
  if ranch.book.animals.is_empty() {
    <div class="empty">
      <Beast kind={:cow}/>
      <h2>"Opening the book"</h2>
      <p>
        "Add your pastures, and then the cows and bulls in each. Record every move and birth from "
        "then on, and the book works out each calf's possible fathers."
      </p>
    </div>
  }
  if @opened < ranch.today {
    <div class="row calendar">
      <Icon name={icons.history}/>
      <strong id="shown-day">{words.date(@day)}</strong>
      <input
        type="range"
        aria-label="Look back to an earlier day"
        aria-valuetext={words.date(@day)}
        min={@opened - ranch.today}
        max="0"
        value={edit @offset}
      />
      <button class="small" disabled={@offset == 0} on.click={@offset = 0}>"Today"</button>
    </div>
  }
  for field in @fields {
    for risk in field.risks { <Warning pasture={field.name} risk={risk} day={@day}/> }
  }
  <div class="fields">
    for field in @fields { <FieldPicture field={field} day={@day}/> }
  </div>
  <p><button on.click={@is_adding = true}><Icon name={icons.plus}/>"Add a pasture"</button></p>
  if @is_adding { <PastureForm on.close={@is_adding = false}/> }
}

view Warning(pasture: Str, risk: Comparison, day: Day) {
  live verb = if day == ranch.today { "is" } else { "was" }

  <details class="risk">
    <summary>
      <Icon name={icons.triangle_alert}/>
      <span>
        "{ranch.book.full_label(risk.id)} {@verb} in {pasture} with {tally(risk.others)}."
      </span>
    </summary>
    <div class="stack">
      <RelativeList id={risk.id} relatives={risk.others}/>
      if day == ranch.today {
        <p>
          <a class="button small" href="/move?animals={Int(risk.id)}">
            "Move {ranch.book.full_label(risk.id)} out"
          </a>
        </p>
      }
    </div>
  </details>
}

view FieldPicture(field: Field, day: Day) {
  live at_risk = Set.of(field.risks.flat_map(risk => risk.others.map(it => it.id) + [risk.id]))
  live in_order = field.animals.sorted_by(
    it => (it.kind(day) != :bull, not @at_risk.has(it.id), Int(it.kind(day)))
  )

  <article class="field" aria-label={field.name}>
    <header>
      <hgroup><h2>{field.name}</h2><p>{words.head_count(field.animals, day)}</p></hgroup>
      if day == ranch.today and not field.animals.is_empty() {
        <a
          class="button small"
          href="/move?from={Int(field.id)}"
          aria-label="Move from {field.name}"
        >
          "Move"
        </a>
      }
      <FieldMenu id={field.id} name={field.name}/>
    </header>
    <div class="grazing">
      for animal in @in_order[..min(@in_order.size, most_drawn)] {
        is_at_risk = @at_risk.has(animal.id)
        note = if is_at_risk { ", with a close relative" } else { "" }
        <a
          href="/herd/{Int(animal.id)}"
          class="pose-{Int(animal.id) % 5}"
          class.at-risk={is_at_risk}
          data-tip="{animal.kind(day).label}, born {words.date(animal.born)}{note}"
        >
          <Beast kind={animal.kind(day)}/>
          <span>{animal.label()}</span>
        </a>
      }
      if @in_order.size > most_drawn { <small>"and {@in_order.size - most_drawn} more"</small> }
    </div>
  </article>
}

view FieldMenu(id: PastureId, name: Str) {
  var is_renaming = false

  <menus.Menu class="ghost icon small" aria-label="More for {name}">
    view label() { <Icon name={icons.ellipsis}/> }
    <menus.MenuItem on.click={@is_renaming = true}>"Rename"</menus.MenuItem>
    <menus.MenuItem on.click={record_and_tell(:remove_pasture(id), "Removed {name}.")}>
      "Remove"
    </menus.MenuItem>
  </menus.Menu>
  if @is_renaming { <PastureForm id={id} on.close={@is_renaming = false}/> }
}
