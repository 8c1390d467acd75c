// What the forms for a birth, for other new animals and for a correction have in common.
import time
import ../parts/pickers { AnimalPicker, find_animal }
import ../ranch
import ../rules/animal { AnimalId, Sex }
import ../rules/details { Arrival }
import ../rules/track { PastureId }
import ./record_form { DateField }

pub const saved_message = "Saved in the book."

pub view TagField(edit tag: Text, label: Str = "Ear tag") {
  <label>{label} <input required autocomplete="off" value={edit @tag}/></label>
}

pub view NameField(edit name: Text) {
  <label>"Name (optional)" <input autocomplete="off" value={edit @name}/></label>
}

pub view SexField(edit sex: Sex) {
  <label>
    "Sex"
    <select value={edit @sex}>
      <option value="female">"Female"</option><option value="male">"Male"</option>
    </select>
  </label>
}

// Says which cow the text in the mother's field means. While that's the text that the form opened
// with, she's the cow that it opened with, whatever another tab has called her since.
pub helper mother_lookup(text: Str, first_text: Str = "", first: AnimalId? = none) {
  pub live cows =
    ranch.book.animals.values().filter(it => it.sex == :female and it.is_fertile(ranch.today))

  pub live id = if text == first_text { first } else { find_animal(@cows, text) }
  pub live is_lost = @id is none and not text.is_blank()
}

pub view MotherField(edit text: Text, lookup: mother_lookup, is_optional: Bool = false) {
  <AnimalPicker
    label={if is_optional { "Mother (optional)" } else { "Mother" }}
    among={lookup.cows}
    text={edit @text}
  />
  if lookup.is_lost {
    <small class="warning">"Choose the mother from the list, or type her whole tag."</small>
  }
}

// The dates and the first pasture of an animal that wasn't born on the ranch.
pub view ArrivalFields(edit born: time.Date?, edit pasture: Int?, edit arrived: time.Date?) {
  <DateField label="Born, or your best guess" date={edit @born}/>
  <label>
    "First pasture"
    <select required value={edit @pasture}>
      <option value="">"Choose one"</option>
      for id, place in ranch.book.pastures { <option value="{Int(id)}">{place}</option> }
    </select>
  </label>
  <DateField label="There since" date={edit @arrived}/>
}

// Returns none while either field is blank.
pub fn arrival_from(pasture: Int?, arrived: time.Date?) -> Arrival? {
  Arrival { day: (try arrived).day_number(), pasture: PastureId(try pasture) }
}
