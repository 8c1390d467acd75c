// The buttons at the top of an animal's page.
import icons { Icon }
import router
import widgets/dialog
import widgets/menus
import ../forms/correction_form { CorrectionForm }
import ../forms/event_forms { CastrationForm, ExitForm, TestForm }
import ../forms/record_form { record_and_tell }
import ../rules/animal { Animal }

type Form = closed | parentage | correction | castration | exit

pub view AnimalActions(shown: Animal) {
  var form = Form.closed

  action remove() {
    skip if running

    question = "Remove {shown.label()} from the book?"
    detail = "This is for an animal that was entered by mistake. A bull who's removed is no longer anyone's possible father."
    if not await dialog.confirm(question, detail: detail, accept: "Remove", is_destructive: true) {
      return
    }

    if record_and_tell(:remove_animal(shown.id), "Removed {shown.label()}.") { router.push("/") }
  }

  <div class="row">
    if shown.exit is none {
      <a class="button" href="/move?animals={Int(shown.id)}">"Plan a move"</a>
    }
    <button on.click={@form = :parentage}><Icon name={icons.flask_conical}/>"Record a test"</button>
    <menus.Menu class="icon" aria-label="More">
      view label() { <Icon name={icons.ellipsis}/> }
      <menus.MenuItem on.click={@form = :correction}>"Correct the record"</menus.MenuItem>
      if shown.sex == :male and shown.castrated is none {
        <menus.MenuItem on.click={@form = :castration}>"Record castration"</menus.MenuItem>
      }
      if shown.exit is none {
        <menus.MenuItem on.click={@form = :exit}>"Record sale or death"</menus.MenuItem>
      }
      <menus.MenuItem on.click={remove()}>"Remove from the book"</menus.MenuItem>
    </menus.Menu>
  </div>
  match @form {
    :closed => {}
    :parentage => <TestForm calf={shown} on.close={@form = :closed}/>
    :correction => <CorrectionForm key={shown.id} was={shown} on.close={@form = :closed}/>
    :castration => <CastrationForm group={[shown.id]} on.close={@form = :closed}/>
    :exit => <ExitForm group={[shown.id]} on.close={@form = :closed}/>
  }
}
