// Loads records from a spreadsheet's CSV file, after a preview.
import uploads
import ../layout { Layout }
import ../parts/load_preview { LoadPreview }
import ../parts/sheet_guide { SheetGuide }
import ../rules/sheet { Sheet, read_sheet }

data Chosen { name: Text, sheet: Sheet }

view Spreadsheet() at "/load" in Layout {
  var chosen: Chosen? = none
  var was_unreadable = false

  action choose(file: File) {
    restart if running

    bytes = await Files.read_bytes(file)
    @was_unreadable = bytes is none
    if bytes is some(read) {
      @chosen = Chosen { name: Files.name(file), sheet: read_sheet(read) }
    }
  }

  <title>"Load a spreadsheet"</title>
  <header>
    <hgroup>
      <h1>"Load a spreadsheet"</h1>
      <p>"Add its records to this book. Nothing is recorded until you've seen a preview."</p>
    </hgroup>
  </header>
  if @chosen is some(chosen) {
    <LoadPreview name={chosen.name} sheet={chosen.sheet} on.close={@chosen = none}/>
  } else {
    <uploads.DropZone class="empty" on.files={if value.first() is some(file) { choose(file) }}>
      <uploads.FileButton
        class="primary"
        accept=".csv,.txt,text/csv"
        multiple={false}
        on.files={if value.first() is some(file) { choose(file) }}
      >
        "Choose a CSV file"
      </uploads.FileButton>
      "or drop it here"
    </uploads.DropZone>
    if @was_unreadable {
      <p class="alert danger" role="alert">"That file couldn't be opened. Choose it again."</p>
    }
  }
  <SheetGuide/>
}
