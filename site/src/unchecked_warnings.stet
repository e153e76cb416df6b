// What the page says of unchecked dates, both to their owner and to the rest of the household.
import calls
import locale
import time { Date }
import ../../share/plan { Box, Plan }
import ../../share/unchecked_dates { UncheckedPeople, my_unchecked, waiting_for }
import ../../src/needs
import ./wording { day_text, for_dates_of }

pub view ShiftOrKeepPrompt(plan: Plan) {
  live chosen_for = my_unchecked(plan)
  live moving_day = calls.deciding_on(plan.move.moving_day)

  if @chosen_for.first() is some(first_day) {
    when = if @chosen_for.all(day => day == first_day) {
      day_text(first_day, plan.today)
    } else {
      "other days"
    }
    <div class="card stack review">
      <h2>"Moving day is now {day_text(plan.move.moving_day, plan.today)}"</h2>
      <p>
        "You dated {@chosen_for.size.with_noun("thing", "things")} for a move on {when}. Should those dates shift by as much?"
      </p>
      <div class="row">
        <button class="primary" on.click={await Server.needs.review(@moving_day.seen, :shift)}>
          "Shift my dates"
        </button>
        <button on.click={await Server.needs.review(@moving_day.seen, :keep)}>
          "Keep my dates"
        </button>
      </div>
      <small class="muted">
        "If you keep them, any on the wrong side of moving day become that day."
      </small>
    </div>
  }
}

// Says whom the open boxes are waiting for. Those that wait for the same people share a line.
pub view WaitingBoxes(boxes: [Box], today: Date) {
  for whom, numbers in group_by_wait(boxes, today) {
    <WaitingLine numbers={numbers} whom={whom}/>
  }
}

fn group_by_wait(boxes: [Box], today: Date) -> Map<Text, List<Text>> {
  var numbers = Map<Text, List<Text>>()
  for box in boxes {
    if box.seal is not none { continue }
    people = waiting_for(box.things, today)
    if not people.is_empty() {
      numbers.get_or_insert(for_dates_of(people), []).push("{box.number}")
    }
  }

  numbers
}

view WaitingLine(numbers: [Text], whom: Str) {
  subject = if numbers is [only] { "Box {only} is" } else { "Boxes {locale.list(numbers)} are" }

  <p class="alert warning waiting">"{subject} waiting {whom}."</p>
}

// Names everyone who has unchecked dates in one box.
pub view UncheckedWarnings(box: Box, plan: Plan) {
  people = UncheckedPeople(box, plan.today)

  if not people.waited_for.is_empty() {
    <WaitingLine numbers={["{box.number}"]} whom={for_dates_of(people.waited_for)}/>
  }
  if unchecked_note(people, box, plan) is some(note) { <p class="alert warning">{note}</p> }
}

// What to say of those whose unchecked dates don't stop a seal.
pub fn unchecked_note(people: UncheckedPeople, box: Box, plan: Plan) -> Text? {
  (present, gone) = (people.not_waited_for.map(it => it.name), people.gone.map(it => it.name))
  var sentences = List<Text>()
  if not present.is_empty() {
    verb = if present.size == 1 { "hasn't" } else { "haven't" }
    sentences.push("{locale.list(present)} {verb} checked their dates since moving day changed.")
  }

  if not gone.is_empty() {
    verb = if gone.size == 1 { "has" } else { "have" }
    when = if box.seal is none { "while this one is open" } else { "if this one is reopened" }
    sentences.push("{locale.list(gone)} {verb} left, but their dates still count.")
    sentences.push("{plan.organizer.name} can move their things to another box {when}.")
  }

  if sentences.is_empty() { none } else { sentences.join(" ") }
}
