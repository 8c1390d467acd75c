// Lists of relatives, each with the records that make it one.
import ../ranch
import ../rules/animal { AnimalId }
import ../rules/mating { Relative }
import ../words
import ./beast { AnimalLink }

const rows_at_first = 6

pub view RelativeList(id: AnimalId, relatives: [Relative]) {
  var shows_all = false
  live shown = if @shows_all { relatives.size } else { min(relatives.size, rows_at_first) }

  <ul class="relatives">
    for relative in relatives[..@shown] {
      other = ranch.book.animals.get(relative.id) else continue
      <li>
        <strong><AnimalLink id={other.id}/></strong>
        " "
        <span
          class="badge"
          class.danger={relative.kinship is :certain(_, _)}
          class.warning={relative.kinship is :possible(_)}
        >
          {words.kinship(relative.kinship, other.sex)}
        </span>
        " "
        if relative.from is some(day) { <span>"from {words.date(day)}"</span> " " }
        <small class="muted">
          {words.reason(ranch.book, ranch.pedigree, [other.id, id], relative.kinship)}
        </small>
      </li>
    }
  </ul>
  if relatives.size > rows_at_first {
    <button type="button" class="link" on.click={@shows_all = not @shows_all}>
      if @shows_all { "Show fewer" } else { "Show all {relatives.size}" }
    </button>
  }
}

// Gives "2 certain and 5 possible close relatives".
pub fn tally(relatives: [Relative]) -> Text {
  certain = relatives.count(it => it.kinship is :certain(_, _))
  possible = relatives.count(it => it.kinship is :possible(_))
  noun = if certain + possible == 1 { "close relative" } else { "close relatives" }
  if possible == 0 { return "{certain} certain {noun}" }
  if certain == 0 { return "{possible} possible {noun}" }
  "{certain} certain and {possible} possible {noun}"
}
