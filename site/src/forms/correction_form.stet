// Corrects an animal's details, and asks about any moves that a calf has outgrown.
import time
import ../ranch
import ../rules/animal { Animal }
import ../rules/at_foot/ages { days_at_foot }
import ../rules/at_foot/corrected_births { outgrown_moves }
import ../rules/changes { Change }
import ../rules/corrections { Correction, KeepOrDrop }
import ../rules/days { date_of }
import ../rules/details { Arrival, Details, details_of }
import ../rules/track { MovesByDay }
import ../words
import ./animal_fields {
  ArrivalFields, MotherField, NameField, SexField, TagField, arrival_from, mother_lookup,
  saved_message,
}
import ./record_form { DateField, RecordForm }

pub view CorrectionForm(was: Animal, on.close) {
  // `was` follows the book, and the fields don't.
  var seen = details_of(was)
  var tag = was.tag
  var name = was.name
  var sex = was.sex
  var born: time.Date? = date_of(was.born)
  var seen_mother_text = was.mother.map(id => ranch.book.full_label(id)) else ""
  var mother_text = @seen_mother_text
  var pasture: Int? = Int(was.track.first_pasture)
  var arrived: time.Date? = date_of(was.track.entered)
  var last_answer = KeepOrDrop {}
  live mother = mother_lookup(@mother_text, first_text: @seen_mother_text, first: @seen.mother)
  live outgrown = if details() is some(entered) {
    outgrown_moves(was, entered, ranch.book.animals)
  } else {
    MovesByDay()
  }

  // An answer holds only for the moves that were listed when it was given.
  live answer = if @last_answer.outgrown == @outgrown { @last_answer } else { KeepOrDrop {} }

  fn details() -> Details? {
    if @mother.is_lost or (was.is_born_here and @mother.id is none) { return none }
    arrival: Arrival? = if was.is_born_here { none } else { try arrival_from(@pasture, @arrived) }
    Details {
      tag: @tag,
      name: @name,
      sex: @sex,
      born: (try @born).day_number(),
      mother: @mother.id,
      arrival,
    }
  }

  fn change() -> Change? {
    :correct_animal(Correction { id: was.id, seen: @seen, details: try details(), answer: @answer })
  }

  <RecordForm
    title="Correct the record"
    change={change()}
    done={saved_message}
    on.close={on.close()}
  >
    <TagField tag={edit @tag}/>
    <NameField name={edit @name}/>
    <MotherField text={edit @mother_text} lookup={@mother} is_optional={not was.is_born_here}/>
    if was.is_born_here {
      <div class="pair"><SexField sex={edit @sex}/><DateField label="Born" date={edit @born}/></div>
      <p class="muted">
        "With another mother or birthday, the moves that it made at her foot are worked out again."
      </p>
    } else {
      <div class="pair">
        <SexField sex={edit @sex}/>
        <ArrivalFields born={edit @born} pasture={edit @pasture} arrived={edit @arrived}/>
      </div>
    }
    if not @outgrown.is_empty() {
      <OutgrownMoves moves={@outgrown} answer={@answer} on.answer={@last_answer = value}/>
    }
  </RecordForm>
}

view OutgrownMoves(moves: MovesByDay, answer: KeepOrDrop, on.answer: KeepOrDrop) {
  <fieldset id="outgrown">
    <legend>"Did it make these moves with its mother?"</legend>
    <p class="muted">
      "With this birthday, they come after its first {days_at_foot} days. It may only have been "
      "given them because it seemed younger. Its mother keeps them either way."
    </p>
    <ul>
      for day in moves.keys().sorted() {
        for turn, to in moves[day] key turn {
          <li>"To {ranch.book.pasture_name(to)} on {words.date(day)}"</li>
        }
      }
    </ul>
    <div class="columns" style.--column-width="8rem">
      for keeps in [true, false] {
        <label>
          <input
            type="radio"
            name="outgrown"
            checked={answer == KeepOrDrop { outgrown: moves, keeps }}
            on.change={on.answer(KeepOrDrop { outgrown: moves, keeps })}
          />
          if keeps { "Keep them all" } else { "Drop them all" }
        </label>
      }
    </div>
  </fieldset>
}
