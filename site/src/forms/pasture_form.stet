import ../ranch
import ../rules/changes { Change }
import ../rules/track { PastureId }
import ./record_form { RecordForm }

// Renames a pasture, or adds one if there's no id.
pub view PastureForm(id: PastureId? = none, on.close) {
  var name = id.map(known => ranch.book.pasture_name(known)) else ""
  live change: Change = if id is some(known) {
    :rename_pasture(known, @name)
  } else {
    :add_pasture(@name)
  }

  live title = if id is none { "Add a pasture" } else { "Rename the pasture" }

  <RecordForm title={@title} change={@change} done="Saved {@name.trim()}." on.close={on.close()}>
    <label>"Name" <input required value={edit @name}/></label>
  </RecordForm>
}
