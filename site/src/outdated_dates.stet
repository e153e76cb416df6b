// Nobody's dates change when moving day does, so the page asks each person to look at their own.
import calls
import locale
import time { Date }
import ../../share/days { awaited }
import ../../share/plan { Box, Need, Plan }
import ../../src/needs
import ./wording { day_text, for_dates_of }

// There's one for each thing whose dates this person has yet to shift or keep.
pub fn my_old_moving_days(plan: Plan) -> List<Date> {
  plan.boxes.flat_map(needs_in)
    .filter(need => need.person.id == plan.me.id)
    .filter_map(need => need.old_moving_day)
}

pub view ReviewPrompt(plan: Plan) {
  live old_days = my_old_moving_days(plan)
  live moving_day = calls.deciding_on(plan.move.moving_day)

  if @old_days.first() is some(old_day) {
    when = if @old_days.all(day => day == old_day) {
      day_text(old_day, plan.today)
    } else {
      "other days"
    }
    <div class="card stack review">
      <h2>"Moving day is now {day_text(plan.move.moving_day, plan.today)}"</h2>
      <p>
        "You dated {@old_days.size.with_noun("thing", "things")} for a move on {when}. Should those dates shift by as much?"
      </p>
      <div class="row">
        <button class="primary" on.click={await Server.needs.review(@moving_day.seen, :shift)}>
          "Shift my dates"
        </button>
        <button on.click={await Server.needs.review(@moving_day.seen, :keep)}>
          "Keep my dates"
        </button>
      </div>
      <small class="muted">
        "If you keep them, any on the wrong side of moving day become that day."
      </small>
    </div>
  }
}

// Says whom the open boxes are waiting for. Those that wait for the same people share a line.
pub view WaitingBoxes(boxes: [Box], today: Date) {
  for whom, numbers in numbers_by_awaited(boxes, today) {
    subject = if numbers is [only] { "Box {only} is" } else { "Boxes {locale.list(numbers)} are" }
    <p class="alert warning waiting">"{subject} waiting {whom}."</p>
  }
}

fn numbers_by_awaited(boxes: [Box], today: Date) -> Map<Text, List<Text>> {
  var numbers = Map<Text, List<Text>>()
  for box in boxes {
    if box.seal is not none { continue }
    people = awaited(box.things, today)
    if not people.is_empty() {
      numbers.get_or_insert(for_dates_of(people), []).push("{box.number}")
    }
  }

  numbers
}

pub fn outdated_warning(box: Box, plan: Plan) -> Text? {
  outdated = needs_in(box).filter(need => need.old_moving_day is not none)
  people = Map.of(outdated, need => (need.person.id, need.person)).values()

  // `WaitingBoxes` already names those whom the box is waiting for.
  named = if box.seal is none { awaited(box.things, plan.today) } else { [] }
  present = people.filter(it => not it.has_left and not named.has(it)).map(it => it.name)
  gone = people.filter(it => it.has_left).map(it => it.name)

  var sentences = List<Text>()
  if not present.is_empty() {
    verb = if present.size == 1 { "hasn't" } else { "haven't" }
    sentences.push("{locale.list(present)} {verb} checked their dates since moving day changed.")
  }

  // They can't check theirs, so there's no use in waiting.
  if not gone.is_empty() {
    verb = if gone.size == 1 { "has" } else { "have" }
    when = if box.seal is none { "while this one is open" } else { "if this one is reopened" }
    sentences.push("{locale.list(gone)} {verb} left, but their dates still count.")
    sentences.push("{plan.organizer.name} can move their things to another box {when}.")
  }

  if sentences.is_empty() { none } else { sentences.join(" ") }
}

fn needs_in(box: Box) -> List<Need> { box.things.flat_map(thing => thing.needs) }
