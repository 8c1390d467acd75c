// Fields for choosing animals.
import text_search
import unicode
import widgets/combobox { Option }
import ../ranch
import ../rules/animal { Animal, AnimalId, Kind }
import ../rules/days { Day }
import ../rules/track { PastureId }

const most_offered = 50

fn option_for(animal: Animal) -> Option {
  Option { value: "{Int(animal.id)}", label: animal.full_label() }
}

// A whole tag comes first, since a short one is also a part of many others.
fn options_for(animals: [Animal], search: Str) -> List<Option> {
  wanted = unicode.name_key(search.trim())
  var options = animals
    .filter(it => text_search.contains(it.full_label(), search.trim()))
    .sorted_by(it => unicode.name_key(it.tag) != wanted)
    .map(option_for)
  options.truncate(most_offered)
  options
}

pub fn read_id(text: Str) -> AnimalId? { AnimalId(try text.to_int()) }

// Makes up a group from whole pastures, from one kind at a time, or tag by tag.
pub view GroupPicker(edit group: List<AnimalId>, day: Day, first_source: Int?) {
  var search = ""
  var source = first_source
  live grazing = @source.map(id => ranch.book.in_pasture(PastureId(id), day)) else []
  live left_out = ranch.book.on_ranch(day).filter(it => not @group.has(it.id))

  fn add(animals: [Animal]) {
    for animal in animals {
      if not @group.has(animal.id) { @group.push(animal.id) }
    }
  }

  <label>
    "Add from"
    <select value={edit @source}>
      <option value="">"Choose a pasture"</option>
      for id, name in ranch.book.pastures { <option value="{Int(id)}">{name}</option> }
    </select>
  </label>
  <div class="row">
    if not @grazing.is_empty() {
      <button class="small" on.click={add(@grazing)}>"+ All {@grazing.size}"</button>
    }
    for kind in Kind.all {
      of_kind = @grazing.filter(it => it.kind(day) == kind)
      if 0 < of_kind.size < @grazing.size {
        <button class="small" on.click={add(of_kind)}>
          "+ {of_kind.size.with_noun(kind.name, kind.plural)}"
        </button>
      }
    }
    if not @group.is_empty() {
      <button class="small ghost end" on.click={@group.clear()}>"Clear"</button>
    }
  </div>
  <combobox.MultiSelect
    aria-label="Animals to move"
    placeholder="Type a tag or a name"
    chosen={@group.filter_map(id => ranch.book.animals.get(id).map(it => option_for(it)))}
    options={options_for(@left_out, @search)}
    on.search={@search = value}
    on.change={@group = value.filter_map(option => read_id(option.value))}
  />
}

// A field for one animal. `find_animal` says which one its text means.
pub view AnimalPicker(label: Str, among: [Animal], edit text: Text) {
  <label>
    {label}
    <combobox.Combobox
      aria-label={label}
      text={@text}
      options={options_for(among, @text).map(option => option.label)}
      on.input={@text = value}
      on.pick={@text = value}
    >
      view row(option) { {option} }
    </combobox.Combobox>
  </label>
}

// Takes a tag, a full label, or a name that only one of them has.
pub fn find_animal(among: [Animal], text: Str) -> AnimalId? {
  wanted = unicode.name_key(text.trim())
  if wanted.is_empty() { return none }
  if among.first_where(it => unicode.name_key(it.tag) == wanted) is some(tagged) {
    return tagged.id
  }

  named = among.filter(it => it.full_label() == text or unicode.name_key(it.name) == wanted)
  if named.size == 1 { named[0].id } else { none }
}
