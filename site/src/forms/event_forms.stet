// The short forms for what happens to an animal after it's in the book.
import time
import ../ranch
import ../rules/animal { Animal, AnimalId, Exit, Outcome, Test }
import ../rules/changes { Change }
import ../rules/days { date_of }
import ../rules/gestation { conception_window }
import ../words
import ./record_form { DateField, RecordForm }

pub view TestForm(calf: Animal, on.close) {
  var bull: Int? = none
  var outcome: Outcome? = none
  var date: time.Date? = date_of(ranch.today)

  // Any bull of that time is offered, wherever he was, since bulls do get through fences.
  live window = conception_window(calf.born)
  live bulls = ranch.book.animals.values()
    .filter(it => it.is_bull(min(max(@window.first, it.of_age_from()), @window.last)))

  fn change() -> Change? {
    :add_test(calf.id, Test {
      bull: AnimalId(try @bull),
      outcome: try @outcome,
      day: (try @date).day_number(),
    })
  }

  <RecordForm
    title="Parentage test for {calf.label()}"
    change={change()}
    done="Recorded the test."
    on.close={on.close()}
  >
    <label>
      "Bull"
      <select required value={edit @bull}>
        <option value="">"Choose one"</option>
        for choice in @bulls {
          <option value="{Int(choice.id)}">{choice.full_label()}</option>
        }
      </select>
    </label>
    <label>
      "Result"
      <select required value={edit @outcome}>
        <option value="">"Choose one"</option>
        <option value="confirmed">"He is the father"</option>
        <option value="excluded">"He is not the father"</option>
      </select>
    </label>
    <DateField label="Day of the test" date={edit @date}/>
  </RecordForm>
}

pub view ExitForm(group: List<AnimalId>, on.close) {
  var exit = Exit.sold
  var date: time.Date? = date_of(ranch.today)
  live who = words.group(ranch.book, group)
  live change = @date.map(it => Change.add_exit(group, @exit, it.day_number()))

  <RecordForm
    title="Sale or death of {@who}"
    change={@change}
    done="{@who} left the ranch."
    on.close={on.close()}
  >
    <label>
      "What happened"
      <select value={edit @exit}>
        for choice in Exit.all { <option value={choice.name}>{choice.label}</option> }
      </select>
    </label>
    <DateField label="Last day on the ranch" date={edit @date}/>
    <p class="muted">
      "The family history stays in the book. Any moves after that day no longer count."
    </p>
  </RecordForm>
}

pub view CastrationForm(group: List<AnimalId>, on.close) {
  var date: time.Date? = date_of(ranch.today)
  live change = @date.map(it => Change.add_castration(group, it.day_number()))

  <RecordForm
    title="Castration of {words.group(ranch.book, group)}"
    change={@change}
    done="Recorded the castration."
    on.close={on.close()}
  >
    <DateField label="Day" date={edit @date}/>
    <p class="muted">"A steer can't be the father of a calf that's conceived after that day."</p>
  </RecordForm>
}
