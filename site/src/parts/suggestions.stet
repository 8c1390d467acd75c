// The bulls who have no recorded tie to the cows that a move would leave in its destination.
import ../ranch
import ../rules/animal { AnimalId }
import ../rules/changes { Move }
import ../rules/days { Span }
import ../rules/mating { Comparison, breeders_during, females_during, suggestions_for }
import ../rules/visits { Visits }
import ./beast { AnimalLink, Beast }

pub view Suggestions(move: Move, visits: Visits, on.add: AnimalId) {
  live cow_count = females_during(ranch.book, visits, Span { first: move.day, last: move.day }).size
  live bulls = suggestions_for(ranch.book, ranch.pedigree, move, ranch.today)

  if breeders_during(ranch.book, visits, :female).is_empty() { return }
  <hgroup>
    <h3>"Bulls with no recorded tie"</h3>
    <p id="compared-with">
      if move.day < ranch.today {
        "Each was checked against the females who'd be there during his own stay. "
      } else {
        "Checked against the {@cow_count.with_noun("female", "females")} who'd be there. "
      }
      "This isn't proof that they're unrelated."
    </p>
  </hgroup>
  if @bulls.is_empty() { <p>"There's no such bull on the ranch."</p> }
  <ul class="list suggestions">
    for bull in @bulls {
      pasture = ranch.book.pasture_of(bull.id, move.day) else continue
      <li>
        <Beast kind={:bull}/>
        <div>
          <span><AnimalLink id={bull.id}/>" in {ranch.book.pasture_name(pasture)}"</span>
          <small>{gaps(bull)}</small>
        </div>
        if pasture == move.to {
          <span class="badge">"Already there"</span>
        } else if move.group.has(bull.id) {
          <span class="badge">"Going"</span>
        } else {
          <button class="small" on.click={on.add(bull.id)}>
            "Send {ranch.book.full_label(bull.id)}"
          </button>
        }
      </li>
    }
  </ul>
}

// Says where the records give out, since that's where a tie could be hiding.
fn gaps(bull: Comparison) -> Text {
  known = ranch.pedigree.accounted_for
  cows = bull.others.count(cow => not known.has(cow.id))
  var whose = List<Text>()
  if not known.has(bull.id) { whose.push("him") }
  if cows > 0 { whose.push("{cows} of the females") }
  if whose.is_empty() {
    return "The parents are on record, but some earlier ancestors are unknown."
  }

  "A parent is unknown for {whose.join(" and for ")}."
}
