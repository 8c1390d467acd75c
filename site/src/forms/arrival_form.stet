// Adds animals that were bought, or were already on the ranch when the book was opened.
import time
import ../ranch
import ../rules/animal { Sex }
import ../rules/changes { Change }
import ../rules/days { date_of }
import ../rules/details { Details }
import ./animal_fields {
  ArrivalFields, MotherField, NameField, SexField, TagField, arrival_from, mother_lookup,
  saved_message,
}
import ./record_form { RecordForm }

pub view ArrivalForm(on.close) {
  var tags = ""
  var name = ""
  var sex = Sex.female
  var born: time.Date? = none
  var mother_text = ""
  var pasture: Int? = none
  var arrived: time.Date? = date_of(ranch.today)
  live mother = mother_lookup(@mother_text)

  fn change() -> Change? {
    if @mother.is_lost { return none }
    entered = Details {
      tag: @tags,
      name: @name,
      sex: @sex,
      born: (try @born).day_number(),
      mother: @mother.id,
      arrival: try arrival_from(@pasture, @arrived),
    }

    :add_animals(one_for_each_tag(entered))
  }

  <RecordForm title="Add animals" change={change()} done={saved_message} on.close={on.close()}>
    <TagField tag={edit @tags} label="Ear tags, with commas between them"/>
    if tags_in(@tags).size <= 1 { <NameField name={edit @name}/> }
    <MotherField text={edit @mother_text} lookup={@mother} is_optional={true}/>
    <div class="pair">
      <SexField sex={edit @sex}/>
      <ArrivalFields born={edit @born} pasture={edit @pasture} arrived={edit @arrived}/>
    </div>
  </RecordForm>
}

fn tags_in(text: Str) -> List<Str> { text.split(',').list().filter(tag => not tag.is_blank()) }

fn one_for_each_tag(entered: Details) -> List<Details> {
  tags = tags_in(entered.tag)
  if tags.size <= 1 { return [Details { ..entered, tag: tags.first() else "" }] }
  tags.map(tag => Details { ..entered, tag, name: "" })
}
