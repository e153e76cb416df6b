// Points out what's keeping a box open, and offers a later box for it.
import icons { Icon }
import ../../share/days { last_needed }
import ../../share/holdups { Holdup }
import ../../share/placing { Placement }
import ../../share/plan { Box, Plan, Thing }
import ../../share/suggestions { destinations }
import ../../share/unchecked_dates { waiting_for }
import ./destination_facts { RoomAndSpace, effect_text }
import ./transfer_calls { move_things }
import ./transfer_dialogs { MoveAllButton, Proposal }
import ./wording { box_title, count_days, day_text, who_needs }

// More than this can tie, and each of those can still be moved from its own row.
const max_shown = 3

// This draws nothing unless the box could be sealed sooner.
pub view HoldupCard(box: Box, holdup: Holdup, plan: Plan, on.propose: Proposal) {
  sooner = holdup.day_without else return
  rest = box.things.filter(thing => last_needed(thing) < holdup.until)
  when = if sooner != plan.today {
    "on {day_text(sooner, plan.today)}"
  } else if waiting_for(rest, plan.today).is_empty() {
    "today"
  } else {
    "sooner"
  }

  culprits = if holdup.things.size == 1 { "one thing" } else { "{holdup.things.size} things" }

  <div class="holdup">
    <div class="row heading">
      <h3>
        <a href="/boxes/{box.number}">{box_title(box)}</a>
        " could be sealed {when}, but for {culprits}"
      </h3>
      <span class="badge primary gain">"{count_days(holdup.days_to_gain())} sooner"</span>
    </div>
    for thing in holdup.things[..min(max_shown, holdup.things.size)] {
      <Advice thing={thing} box={box} plan={plan}/>
    }
    if holdup.things.size > max_shown {
      <small class="muted">"…and {holdup.things.size - max_shown} more"</small>
    }
    <MoveAllButton box={box} holdup={holdup} plan={plan} on.propose={on.propose(value)}/>
  </div>
}

view Advice(thing: Thing, box: Box, plan: Plan) {
  live places = destinations(thing, box, plan.boxes, plan.today)

  <div class="advice">
    <p><b>{thing.name}</b><small>{who_needs(thing, plan)}</small></p>
    if @places.first_where(it => it.is_suggested()) is some(place) {
      <Icon name={icons.arrow_right} class="muted"/>
      <p>
        <b>"Box {place.number} · {place.name}"</b>
        <RoomAndSpace place={place}/>
        <small>{effect_text(place, plan.today)}</small>
      </p>
      if thing.may_move {
        <button
          class="deed"
          aria-label="Move {thing.name} to box {place.number}"
          on.click={await move_things([Placement { thing, place }], box, plan.today)}
        >
          "Move it"
        </button>
      } else {
        <small class="deed">"Ask {plan.organizer.name} to move it"</small>
      }
    } else {
      <p>
        <small>
          if @places.any(it => it.suits_days) {
            "The later boxes are too full. "
          } else {
            "No later box suits it. "
          }
          if plan.is_organizer {
            <a href="/boxes">"Add one for last-minute things."</a>
          } else {
            "{plan.organizer.name} can add one."
          }
        </small>
      </p>
    }
  </div>
}
