// Each screen has its own address, and is part of the page because it's imported here.
import calls { CallError }
import ./layout { Layout }
import ./screens/animal_page
import ./screens/daybook
import ./screens/herd
import ./screens/pastures
import ./screens/planner
import ./screens/sires
import ./screens/spreadsheet

view NotFound(error: CallError) at else in Layout {
  <title>"Not found"</title>
  <div class="empty"><h1>{error.message}</h1><a href="/">"Back to the pastures"</a></div>
}
