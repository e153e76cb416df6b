// The first screen, which says how the move stands and what would help most.
import locale
import ../../share/days { stage }
import ../../share/placing { first_to_show, held_boxes }
import ../../share/plan { Plan }
import ../../src/household
import ../../src/overview
import ./headline { Headline }
import ./holdup_card { HoldupCard }
import ./layout { Shell }
import ./next_up { NextUp }
import ./transfer_dialogs { MoveAllDialog, Proposal }
import ./unchecked_warnings { ShiftOrKeepPrompt, WaitingBoxes }
import ./wording { day_text, how_soon }

const max_holdups = 5

view PlanScreen() at "/" in Shell {
  live plan = await Server.overview.current()
  live newcomers = await Server.household.newcomers()
  var proposal: Proposal? = none

  (moving_day, today) = (@plan.move.moving_day, @plan.today)
  verb = if moving_day < today { "was" } else { "is" }

  <title>{@plan.move.name}</title>
  <header>
    <hgroup>
      <h1>{@plan.move.name}</h1>
      <p>"Moving day {verb} {day_text(moving_day, today)}, {how_soon(moving_day, today)}"</p>
    </hgroup>
    <Progress plan={@plan}/>
  </header>
  <ShiftOrKeepPrompt plan={@plan}/>
  if not @newcomers.is_empty() {
    <p class="alert primary">
      <a href="/household">"{locale.list(@newcomers.map(it => it.name))} asked to join."</a>
    </p>
  }
  <Headline plan={@plan}/>
  <WaitingBoxes boxes={@plan.boxes} today={today}/>
  <div class="with-aside">
    if @plan.boxes.any(box => stage(box, @plan) is :in_use) {
      <Holdups plan={@plan} on.propose={@proposal = value}/>
    }
    <NextUp plan={@plan}/>
  </div>
  if @proposal is some(proposal) {
    <MoveAllDialog proposal={proposal} plan={@plan} on.close={@proposal = none}/>
  }
}

// Counts the boxes that are sealed, and once they all are, those that are unpacked.
view Progress(plan: Plan) {
  total = plan.boxes.count(box => not box.things.is_empty())
  sealed = plan.boxes.count(box => box.seal is not none)
  unpacked = plan.boxes.count(box => stage(box, plan) is :unpacked)
  is_unpacking = sealed == total and plan.move.moving_day <= plan.today
  (done, word) = if is_unpacking { (unpacked, "unpacked") } else { (sealed, "sealed") }

  if total > 0 {
    <label class="progress">
      <span>"{done} of {total.with_noun("box", "boxes")} {word}"</span>
      <progress value={done} max={total}></progress>
    </label>
  }
}

view Holdups(plan: Plan, on.propose: Proposal) {
  live held = held_boxes(plan.boxes, plan.today)
  live shown = first_to_show(@held, plan.boxes, plan.today, max_holdups)

  <div class="stack">
    <h2>"Holding things up"</h2>
    if @held.is_empty() {
      <p class="empty">"No box is waiting on just part of what's in it."</p>
    }
    for it in @shown key it.box.id {
      <HoldupCard box={it.box} holdup={it.holdup} plan={plan} on.propose={on.propose(value)}/>
    }
    if @held.size > max_holdups { <a href="/boxes">"…and {@held.size - max_holdups} more"</a> }
  </div>
}
