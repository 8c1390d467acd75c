// What a move would bring about. Its buttons change the group that's being planned.
import ../ranch
import ../rules/animal { AnimalId }
import ../rules/changes { Move }
import ../rules/mating { Comparison, calves_left_behind, harmless_relatives, risks_of }
import ../rules/visits { Visits, visits_of }
import ../words
import ./beast { AnimalLink, Beast }
import ./relatives { RelativeList, tally }
import ./suggestions { Suggestions }

pub view MoveReview(move: Move, edit group: List<AnimalId>) {
  live place = ranch.book.pasture_name(move.to)
  live who = if move.group.is_empty() {
    "Nobody to move"
  } else {
    words.group(ranch.book, move.group)
  }

  live risks = risks_of(ranch.book, ranch.pedigree, move, ranch.today)
  live visits = visits_of(ranch.book, move, ranch.today)
  live calves = calves_left_behind(ranch.book, move)

  <h2>"{@who} to {@place}"</h2>
  for note in notes(move, @group) { <p class="alert note">{note}</p> }
  if move.group.is_empty() { return }
  if not @calves.is_empty() {
    <div class="alert warning row">
      <span>"Left without a mother at under six months: {words.group(ranch.book, @calves)}."</span>
      <button class="small end" on.click={@group.append(copy @calves)}>"Bring along"</button>
    </div>
  }
  if @risks.is_empty() {
    days = if move.day < ranch.today {
      "on any day of this stay"
    } else {
      "on the day of this move"
    }
    <p class="alert" id="all-clear">
      "The records show no bull meeting a close female relative of six months or more {days}. "
      "Unknown parents could still hide one."
    </p>
  }
  for risk in @risks {
    <Risk risk={risk} move={move} visits={@visits} group={edit @group}/>
  }
  <Suggestions move={move} visits={@visits} on.add={@group.push(value)}/>
  <OtherRelatives move={move}/>
}

fn notes(move: Move, chosen: [AnimalId]) -> List<Text> {
  book = ranch.book
  cases = [
    ("Already there", chosen.filter(id => book.pasture_of(id, move.day) == move.to), ""),
    ("Not on the ranch that day", chosen.filter(id => book.pasture_of(id, move.day) is none), ""),
    (
      "That day's earlier move stays for",
      move.group.filter(id => book.animals[id].track.moves.has(move.day)),
      " If it's wrong, strike it out in the Daybook.",
    ),
    (
      "Later moves still stand for",
      move.group.filter(id => book.animals[id].track.moves_made().any((day, _) => day > move.day)),
      "",
    ),
  ]
  cases
    .filter(((_, ids, _)) => not ids.is_empty())
    .map(((what, ids, advice)) => "{what}: {words.group(book, ids)}.{advice}")
}

view Risk(risk: Comparison, move: Move, visits: Visits, edit group: List<AnimalId>) {
  live to_leave: List<AnimalId> = if visits.of.get(risk.id) is some(his) {
    [his.walker]
  } else {
    Set.of(risk.others.filter_map(it => visits.of.get(it.id)?.walker)).keys()
  }

  fn leave_behind() {
    left = Set.of(@to_leave)
    @group.retain(id => not left.has(id))
  }

  <div class="stack risk">
    <div class="row">
      <Beast kind={:bull}/>
      <h3>
        <AnimalLink id={risk.id}/>
        if move.group.has(risk.id) {
          " would be with "
        } else if ranch.book.pasture_of(risk.id, move.day) == move.to {
          " is there, and would be joined by "
        } else {
          " would be there later, with "
        }
        {tally(risk.others)}
      </h3>
    </div>
    <RelativeList id={risk.id} relatives={risk.others}/>
    <p>
      <button class="small" on.click={leave_behind()}>
        "Leave {words.group(ranch.book, @to_leave)} behind"
      </button>
    </p>
  </div>
}

// Comparing every animal with every other takes a while in a large herd, so it waits to be asked.
view OtherRelatives(move: Move) {
  var is_open = false

  <p>
    <button class="link" aria-expanded={@is_open} on.click={@is_open = not @is_open}>
      "Other close relatives there"
    </button>
    <small class="muted">" · of the same sex, steers and young calves"</small>
  </p>
  if @is_open {
    found = harmless_relatives(ranch.book, ranch.pedigree, move)
    if found.is_empty() { <p class="muted">"None on record."</p> }
    for mover in found {
      <div class="stack harmless">
        <h3><AnimalLink id={mover.id}/>" would meet {tally(mover.others)}"</h3>
        <RelativeList id={mover.id} relatives={mover.others}/>
      </div>
    }
  }
}
