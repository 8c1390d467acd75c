// Makes up a group, and shows whom it would meet before the move is recorded.
import router
import time
import widgets/dialog
import ../forms/record_form { DateField, record_and_tell }
import ../layout { Layout }
import ../parts/move_review { MoveReview }
import ../parts/pickers { GroupPicker, read_id }
import ../ranch
import ../rules/animal { AnimalId }
import ../rules/changes { Move }
import ../rules/days { date_of }
import ../rules/mating { count_pairs, planned, risks_of }
import ../rules/track { PastureId }
import ../words

// A link can start the group off with all of a pasture, or with ids such as "4,7".
view PlannerPage(
  from: Int? = none,
  animals: Text = "",
  to: Int? = none,
  date: time.Date? = none,
) at "/move" in Layout {
  <title>"Move a group"</title>
  <header>
    <hgroup><h1>"Move a group"</h1><p>"See who's related before you open the gate."</p></hgroup>
  </header>
  <Planner key="planner" from={from} animals={animals} to={to} first_date={date}/>
}

view Planner(from: Int?, animals: Str, to: Int?, first_date: time.Date?) {
  var group = first_group(from, animals)
  var destination = to.map(id => PastureId(id))
  var date: time.Date? = first_date else date_of(ranch.today)
  live day = @date?.day_number() else ranch.today
  live has_good_day = @date is not none and days.believable.first <= @day <= ranch.today

  // A plan for today is still for today when the page has been left open overnight.
  task follow_today {
    loop {
      was_today = ranch.today
      await until ranch.today != was_today
      if @date == date_of(was_today) { @date = date_of(ranch.today) }
    }
  }

  // The plan is kept in the address, so that it's still there after a look at a relative's page.
  // Today's date is left out, since the address may be opened on another day.
  task remember_plan {
    restart on @group, @destination, @date

    ids = @group.map(id => "{Int(id)}").join(",")
    place = @destination.map(id => "{Int(id)}") else ""
    other_day = if @day == ranch.today { "" } else { "{date_of(@day)}" }
    router.replace("/move?animals={ids}&to={place}&date={other_day}")
  }

  action record_move(move: Move) {
    skip if running

    place = ranch.book.pasture_name(move.to)
    pairs = count_pairs(risks_of(ranch.book, ranch.pedigree, move, ranch.today))
    if pairs > 0 {
      question = "Put {pairs.with_noun("related pair", "related pairs")} in {place}?"
      if not await dialog.confirm(question, accept: "Move anyway", is_destructive: true) { return }
    }

    done = "Moved {words.group(ranch.book, move.group)} to {place}."
    if record_and_tell(:add_move(move), done) { router.push("/") }
  }

  <div class="planner">
    <div class="stack">
      <h2>"Who's going?"</h2>
      <DateField label="Day of the move" date={edit @date}/>
      <GroupPicker group={edit @group} day={@day} first_source={from}/>
      <h2>"Where to?"</h2>
      <div class="destinations" role="radiogroup" aria-label="Where to?">
        for id, _ in ranch.book.pastures {
          <Destination
            move={planned(ranch.book, @group, id, @day)}
            is_chosen={@destination == id}
            on.choose={@destination = id}
          />
        }
      </div>
    </div>
    <div class="card stack review">
      if not @has_good_day {
        <p class="empty">"Choose a day that's no later than today."</p>
      } else if not @group.is_empty() and @destination is some(id) and ranch.book.pastures.has(id) {
        move = planned(ranch.book, @group, id, @day)
        <MoveReview move={move} group={edit @group}/>
        <button class="primary" disabled={move.group.is_empty()} on.click={record_move(move)}>
          "Record the move"
        </button>
      } else {
        <p class="empty">
          "Choose some animals and a pasture, and their relatives there will be listed here."
        </p>
      }
    </div>
  </div>
}

fn first_group(from: Int?, ids: Str) -> List<AnimalId> {
  named = Set.of(ids.split(',').list().filter_map(text => read_id(text)))
  pasture = from.map(id => PastureId(id))
  ranch.book.animals.values()
    .filter(
      it => named.has(it.id)
        or (pasture is not none and it.track.pasture_on(ranch.today) == pasture)
    )
    .map(it => it.id)
}

view Destination(move: Move, is_chosen: Bool, on.choose) {
  live name = ranch.book.pasture_name(move.to)
  live pairs = count_pairs(risks_of(ranch.book, ranch.pedigree, move, ranch.today))

  <label>
    <input
      type="radio"
      name="destination"
      aria-label="To {@name}"
      checked={is_chosen}
      on.change={on.choose()}
    />
    <span>
      <strong>{@name}</strong>
      <small class="muted">
        {words.head_count(ranch.book.in_pasture(move.to, move.day), move.day)}
      </small>
    </span>
    if @pairs > 0 {
      <span class="badge danger">{@pairs.with_noun("related pair", "related pairs")}</span>
    }
  </label>
}
