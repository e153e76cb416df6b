// The first screen, which says how the move stands and what would help most.
import locale
import ../../share/days { Stage, stage }
import ../../share/holdups { holdup }
import ../../share/plan { Plan }
import ../../src/household
import ../../src/overview
import ./headline { Headline }
import ./holdup_card { HoldupCard }
import ./layout { Shell }
import ./next_up { NextUp }
import ./outdated_dates { ReviewPrompt }
import ./wording { day_text, how_soon }

const max_holdups = 5

view PlanScreen() at "/" in Shell {
  live plan = await Server.overview.current()
  live newcomers = await Server.household.newcomers()

  (moving_day, today) = (@plan.move.moving_day, @plan.today)
  verb = if moving_day < today { "was" } else { "is" }

  <title>{@plan.move.name}</title>
  <header>
    <hgroup>
      <h1>{@plan.move.name}</h1>
      <p>"Moving day {verb} {day_text(moving_day, today)}, {how_soon(moving_day, today)}"</p>
    </hgroup>
    <Progress plan={@plan}/>
  </header>
  <ReviewPrompt plan={@plan}/>
  if not @newcomers.is_empty() {
    <p class="alert primary">
      <a href="/household">"{locale.list(@newcomers.map(it => it.name))} asked to join."</a>
    </p>
  }
  <Headline plan={@plan}/>
  <div class="with-aside">
    if @plan.boxes.any(box => stage(box, @plan) is :in_use) { <Holdups plan={@plan}/> }
    <NextUp plan={@plan}/>
  </div>
}

// Counts the boxes that are sealed, and once they all are, those that are unpacked.
view Progress(plan: Plan) {
  total = plan.boxes.count(box => not box.things.is_empty())
  sealed = plan.boxes.count(box => box.seal is not none)
  unpacked = plan.boxes.count(box => stage(box, plan) is :unpacked)
  is_unpacking = sealed == total and plan.move.moving_day <= plan.today
  (done, word) = if is_unpacking { (unpacked, "unpacked") } else { (sealed, "sealed") }

  if total > 0 {
    <label class="progress">
      <span>"{done} of {total.with_noun("box", "boxes")} {word}"</span>
      <progress value={done} max={total}></progress>
    </label>
  }
}

view Holdups(plan: Plan) {
  live held = plan.boxes
    .filter_map(box => holdup(box, plan.today).map(found => (copy box, found)))
    .filter(((_, found)) => found.days_to_gain() > 0)
    .sorted_by(((_, found)) => -found.days_to_gain())

  <div class="stack">
    <h2>"Holding things up"</h2>
    if @held.is_empty() {
      <p class="empty">"No box is waiting on just part of what's in it."</p>
    }
    for (box, found) in @held[..min(max_holdups, @held.size)] key box.id {
      <HoldupCard box={box} holdup={found} plan={plan}/>
    }
    if @held.size > max_holdups { <a href="/boxes">"…and {@held.size - max_holdups} more"</a> }
  </div>
}
