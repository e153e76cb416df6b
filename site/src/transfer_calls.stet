// Asks the server to put things in other boxes, and offers to undo that.
import time { Date }
import widgets/toasts
import ../../share/days { first_wanted, last_needed }
import ../../share/placing { Placement }
import ../../share/plan { Box }
import ../../share/suggestions { days_sooner, delay }
import ../../share/transfer { Transfer }
import ../../src/things
import ../../src/together

pub fn move_things(placed: [Placement], source: Box, today: Date) {
  // The screen is drawn again during the call, so these are read before it.
  back = way_back(placed, source, today)
  news = if placed is [only] {
    "{only.thing.name} moved to box {only.place.number}"
  } else {
    "{placed.size} things moved out of box {source.number}"
  }

  await send(way_there(placed, source))
  offer_undo(news, back)
}

action offer_undo(news: Text, back: List<Transfer>) {
  restart if running

  if await toasts.show_with_button(news, "Undo") { await send(back) }
}

// One thing has a call of its own, whose refusals don't speak of a list.
fn send(transfers: [Transfer]) {
  if transfers is [only] {
    Transfer { thing_id, source_id, box_id, max_delay, max_sooner } = only
    await Server.things.move(
      thing_id,
      source_id,
      box_id,
      max_delay: max_delay,
      max_sooner: max_sooner,
    )
  } else {
    await Server.together.move_all(transfers)
  }
}

// Each may cost its new box as many days as the person was shown.
fn way_there(placed: [Placement], source: Box) -> List<Transfer> {
  placed.map(it => Transfer {
    thing_id: it.thing.id,
    source_id: source.id,
    box_id: it.place.box_id,
    max_delay: it.place.days_sealed_later,
    max_sooner: it.place.days_opened_sooner,
  })
}

// Undo may cost the first box as many days as the things together did before they were moved.
fn way_back(placed: [Placement], source: Box, today: Date) -> List<Transfer> {
  ids = Set.of(placed.map(it => it.thing.id))
  moved = source.things.filter(thing => ids.has(thing.id))
  left = Box { ..source, things: source.things.filter(thing => not ids.has(thing.id)) }
  max_delay = if moved.max_by(last_needed) is some(last) { delay(left, last, today) } else { 0 }
  max_sooner = if moved.min_by(first_wanted) is some(first) {
    days_sooner(left, first, today)
  } else {
    0
  }

  placed.map(it => Transfer {
    thing_id: it.thing.id,
    source_id: it.place.box_id,
    box_id: source.id,
    max_delay,
    max_sooner,
  })
}
