// Records a calf that was born on the ranch, and shows its possible fathers as it's typed.
import time
import ../ranch
import ../rules/animal { Sex }
import ../rules/changes { Change, next_id }
import ../rules/days { date_of }
import ../rules/details { Details, described }
import ../rules/paternity { paternity_of }
import ../words
import ./animal_fields { MotherField, NameField, SexField, TagField, mother_lookup, saved_message }
import ./record_form { DateField, RecordForm }

pub view BirthForm(on.close) {
  var tag = ""
  var name = ""
  var sex = Sex.female
  var born: time.Date? = date_of(ranch.today)
  var mother_text = ""
  live mother = mother_lookup(@mother_text)

  fn details() -> Details? {
    Details {
      tag: @tag,
      name: @name,
      sex: @sex,
      born: (try @born).day_number(),
      mother: try @mother.id,
    }
  }

  fn change() -> Change? { :add_animals([try details()]) }

  <RecordForm title="Record a birth" change={change()} done={saved_message} on.close={on.close()}>
    <TagField tag={edit @tag}/>
    <NameField name={edit @name}/>
    <MotherField text={edit @mother_text} lookup={@mother}/>
    <div class="pair"><SexField sex={edit @sex}/><DateField label="Born" date={edit @born}/></div>
    if details() is some(calf) and likely_fathers(calf) is some(names) {
      <p class="alert" role="status">"Counting back, the father may be {names}."</p>
    }
  </RecordForm>
}

fn likely_fathers(details: Details) -> Text? {
  calf = described(next_id(ranch.book.animals), details, ranch.book.animals) catch _ { return none }

  words.alternatives(ranch.book, paternity_of(ranch.book, calf))
}
