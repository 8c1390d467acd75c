import icons { Icon }
import ../forms/arrival_form { ArrivalForm }
import ../forms/birth_form { BirthForm }
import ../ranch

type Adding = birth | animals

pub view AddButtons() {
  var adding: Adding? = none
  live has_cows = ranch.book.animals.any((_, it) => it.sex == :female)

  <div class="row">
    <button disabled={ranch.book.pastures.is_empty()} on.click={@adding = :animals}>
      "Add animals"
    </button>
    <button class="primary" disabled={not @has_cows} on.click={@adding = :birth}>
      <Icon name={icons.plus}/>"Record a birth"
    </button>
  </div>
  if @adding == :birth { <BirthForm on.close={@adding = none}/> }
  if @adding == :animals { <ArrivalForm on.close={@adding = none}/> }
}
