// Moving a thing to another box.
import time { Date }
import widgets/dialog
import widgets/toasts
import ../../share/days { first_wanted, last_needed }
import ../../share/placing { Placement }
import ../../share/plan { Box, Plan, Thing }
import ../../share/space { count_spaces }
import ../../share/suggestions { Destination, days_sooner, delay, destinations }
import ../../share/transfer { Transfer }
import ../../src/things
import ../../src/together
import ./wording { count_days, day_text }

pub fn move_thing(thing: Thing, source: Box, place: Destination, today: Date) {
  // The screen is drawn again during the call, so these are read before it.
  news = "{thing.name} moved to box {place.number}"
  back = way_back(source, [Placement { thing, place }], today)

  await Server.things.move(
    thing.id,
    source.id,
    place.box_id,
    max_delay: place.days_sealed_later,
    max_sooner: place.days_opened_sooner,
  )
  offer_undo(news, back)
}

// Undo may cost the first box as many days as the things together did before they were moved.
pub fn way_back(source: Box, placed: [Placement], today: Date) -> List<Transfer> {
  ids = Set.of(placed.map(it => it.thing.id))
  moved = source.things.filter(thing => ids.has(thing.id))
  left = Box { ..source, things: source.things.filter(thing => not ids.has(thing.id)) }
  max_delay = if moved.max_by(last_needed) is some(last) { delay(left, last, today) } else { 0 }
  max_sooner = if moved.min_by(first_wanted) is some(first) {
    days_sooner(left, first, today)
  } else {
    0
  }

  placed.map(it => Transfer {
    thing_id: it.thing.id,
    source_id: it.place.box_id,
    box_id: source.id,
    max_delay,
    max_sooner,
  })
}

pub action offer_undo(news: Text, back: List<Transfer>) {
  restart if running

  if not await toasts.show_with_button(news, "Undo") { return }
  if back is [only] {
    await Server.things.move(
      only.thing_id,
      only.source_id,
      only.box_id,
      max_delay: only.max_delay,
      max_sooner: only.max_sooner,
    )
  } else {
    await Server.together.move_all(back)
  }
}

// As in "Kitchen · 23 spaces free". This draws nothing for an unmeasured box that has no room.
pub view RoomAndSpace(place: Destination) {
  room = if place.room.is_blank() { none } else { some(Text(place.room.trim())) }
  free = place.free_spaces.map(count => "{count_spaces(count)} free")
  facts = [room, free].filter_map(fact => fact)

  if not facts.is_empty() { <small class="room-and-space">{facts.join(" · ")}</small> }
}

// Says what the move would do to that box.
pub fn effect_text(place: Destination, today: Date) -> Text {
  open_until = place.open_until else return "It's still empty."
  sealing = if place.days_sealed_later > 0 {
    "It would be sealed {count_days(place.days_sealed_later)} later."
  } else if place.would_wait_longer {
    "It would have to wait for this thing's dates to be checked."
  } else if open_until <= today and place.is_waiting {
    "It's waiting for dates to be checked anyway."
  } else if open_until <= today {
    "It could still be sealed today."
  } else {
    "It's open until {day_text(open_until, today)} anyway."
  }

  if place.days_opened_sooner == 0 { return sealing }
  "{sealing} You'd open it {count_days(place.days_opened_sooner)} sooner."
}

pub view MoveDialog(thing: Thing, box: Box, plan: Plan, on.close) {
  live places = destinations(thing, box, plan.boxes, plan.today)

  <dialog.Dialog aria-label="Move to another box" on.close={on.close()}>
    <div class="stack">
      // If no box could be chosen, the focus would begin on Cancel, below the whole list.
      <h2 tabindex="-1" autofocus>"Move {thing.name}"</h2>
      if @places.is_empty() { <p class="empty">"No other box is open."</p> }
      <ul class="list">
        for place in @places {
          <li>
            <div>
              "Box {place.number} · {place.name}"
              <RoomAndSpace place={place}/>
              <small class="effect">{effect_text(place, plan.today)}</small>
            </div>
            <div class="choice">
              if place.is_suggested() { <span class="badge success">"Suggested"</span> }
              if not place.has_space { <span class="badge">"No space"</span> }
              <button
                class="small"
                aria-label="Choose box {place.number}"
                disabled={not place.has_space}
                on.click={await move_thing(thing, box, place, plan.today)}
              >
                "Choose"
              </button>
            </div>
          </li>
        }
      </ul>
      <button on.click={on.close()}>"Cancel"</button>
    </div>
  </dialog.Dialog>
}
