import time
import ../parts/pickers { AnimalPicker, find_animal }
import ../ranch
import ../rules/animal { Animal, Sex }
import ../rules/at_foot/ages { days_at_foot }
import ../rules/at_foot/corrected_births { outgrown_moves }
import ../rules/changes { Change }
import ../rules/corrections { Correction, KeepOrDrop }
import ../rules/days { date_of }
import ../rules/details { Arrival, Details, described, details_of }
import ../rules/paternity { paternity_of }
import ../rules/track { MovesByDay, PastureId }
import ../words
import ./record_form { DateField, RecordForm }

// Records a birth or adds animals that weren't born in the book's time, or else corrects `was`.
pub view AnimalForm(is_birth: Bool, was: Animal? = none, on.close) {
  // `was` follows the book, and the fields don't.
  var seen = was.map(it => details_of(it))
  var tag = was?.tag else ""
  var name = was?.name else ""
  var sex = was?.sex else Sex.female
  var born: time.Date? = if was is some(it) {
    date_of(it.born)
  } else if is_birth {
    date_of(ranch.today)
  } else {
    none
  }

  var seen_mother_text = mother_label(was) else ""
  var mother_text = @seen_mother_text
  var arrived: time.Date? = date_of(was.map(it => it.track.entered) else ranch.today)
  var pasture: Int? = was.map(it => Int(it.track.first_pasture))
  var last_answer = KeepOrDrop {}

  live mothers =
    ranch.book.animals.values().filter(it => it.sex == :female and it.is_fertile(ranch.today))

  // While her field is as it was, she's the same cow, whatever another tab has called her since.
  live mother = if @mother_text == @seen_mother_text {
    @seen?.mother
  } else {
    find_animal(@mothers, @mother_text)
  }

  live is_mother_lost = @mother is none and not @mother_text.is_blank()
  live takes_several = not is_birth and was is none
  live title = if was is not none {
    "Correct the record"
  } else if is_birth {
    "Record a birth"
  } else {
    "Add animals"
  }

  live outgrown = if was is some(it) and details() is some(entered) {
    outgrown_moves(it, entered, ranch.book.animals)
  } else {
    MovesByDay()
  }

  // An answer holds only for the moves that were listed when it was given.
  live answer = if @last_answer.outgrown == @outgrown { @last_answer } else { KeepOrDrop {} }

  fn details() -> Details? {
    if @is_mother_lost or (is_birth and @mother is none) { return none }
    arrival: Arrival? = if is_birth {
      none
    } else {
      Arrival { day: (try @arrived).day_number(), pasture: PastureId(try @pasture) }
    }

    Details {
      tag: @tag,
      name: @name,
      sex: @sex,
      born: (try @born).day_number(),
      mother: @mother,
      arrival,
    }
  }

  fn change() -> Change? {
    entered = try details()
    if was is some(it) {
      return :correct_animal(Correction {
        id: it.id,
        seen: try @seen,
        details: entered,
        answer: @answer,
      })
    }

    :add_animals(if @takes_several { one_for_each_tag(entered) } else { [entered] })
  }

  <RecordForm title={@title} change={change()} done="Saved in the book." on.close={on.close()}>
    <label>
      if @takes_several { "Ear tags, with commas between them" } else { "Ear tag" }
      <input required autocomplete="off" value={edit @tag}/>
    </label>
    if not @takes_several or tags_in(@tag).size <= 1 {
      <label>"Name (optional)" <input autocomplete="off" value={edit @name}/></label>
    }
    <AnimalPicker
      label={if is_birth { "Mother" } else { "Mother (optional)" }}
      among={@mothers}
      text={edit @mother_text}
    />
    if @is_mother_lost {
      <small class="warning">"Choose the mother from the list, or type her whole tag."</small>
    }
    <div class="pair">
      <label>
        "Sex"
        <select value={edit @sex}>
          <option value="female">"Female"</option><option value="male">"Male"</option>
        </select>
      </label>
      <DateField
        label={if is_birth { "Born" } else { "Born, or your best guess" }}
        date={edit @born}
      />
      if not is_birth {
        <label>
          "First pasture"
          <select required value={edit @pasture}>
            <option value="">"Choose one"</option>
            for id, place in ranch.book.pastures { <option value="{Int(id)}">{place}</option> }
          </select>
        </label>
        <DateField label="There since" date={edit @arrived}/>
      }
    </div>
    if is_birth and was is not none {
      <p class="muted">
        "With another mother or birthday, the moves that it made at her foot are worked out again."
      </p>
    }
    if not @outgrown.is_empty() {
      <OutgrownMoves moves={@outgrown} answer={@answer} on.answer={@last_answer = value}/>
    }
    if is_birth
        and was is none
        and details() is some(calf)
        and likely_fathers(calf) is some(names) {
      <p class="alert" role="status">"Counting back, the father may be {names}."</p>
    }
  </RecordForm>
}

view OutgrownMoves(moves: MovesByDay, answer: KeepOrDrop, on.answer: KeepOrDrop) {
  <fieldset id="outgrown">
    <legend>"Did it make these moves with its mother?"</legend>
    <p class="muted">
      "With this birthday, they come after its first {days_at_foot} days. It may only have been "
      "given them because it seemed younger. Its mother keeps them either way."
    </p>
    <ul>
      for day in moves.keys().sorted() {
        for turn, to in moves[day] key turn {
          <li>"To {ranch.book.pasture_name(to)} on {words.date(day)}"</li>
        }
      }
    </ul>
    <div class="columns" style.--column-width="8rem">
      for keeps in [true, false] {
        <label>
          <input
            type="radio"
            name="outgrown"
            checked={answer == KeepOrDrop { outgrown: moves, keeps }}
            on.change={on.answer(KeepOrDrop { outgrown: moves, keeps })}
          />
          if keeps { "Keep them all" } else { "Drop them all" }
        </label>
      }
    </div>
  </fieldset>
}

fn mother_label(calf: Animal?) -> Text? {
  (try ranch.book.animals.get(try (try calf).mother)).full_label()
}

fn tags_in(text: Str) -> List<Str> { text.split(',').list().filter(tag => not tag.is_blank()) }

fn one_for_each_tag(entered: Details) -> List<Details> {
  tags = tags_in(entered.tag)
  if tags.size <= 1 { return [Details { ..entered, tag: tags.first() else "" }] }
  tags.map(tag => Details { ..entered, tag, name: "" })
}

fn likely_fathers(details: Details) -> Text? {
  calf = described(changes.next_id(ranch.book.animals), details, ranch.book.animals) catch _ {
    return none
  }

  words.alternatives(ranch.book, paternity_of(ranch.book, calf))
}
