// What the page says of a box that a thing could go to.
import time { Date }
import ../../share/space { count_spaces }
import ../../share/suggestions { Destination }
import ./wording { count_days, day_text }

// As in "Kitchen · 23 spaces free". This draws nothing for an unmeasured box that has no room.
pub view RoomAndSpace(place: Destination) {
  room = if place.room.is_blank() { none } else { some(Text(place.room.trim())) }
  free = place.free_spaces.map(count => "{count_spaces(count)} free")
  facts = [room, free].filter_map(fact => fact)

  if not facts.is_empty() { <small class="room-and-space">{facts.join(" · ")}</small> }
}

// Says what the move would do to that box.
pub fn effect_text(place: Destination, today: Date) -> Text {
  open_until = place.open_until else return "It's still empty."
  sealing = if place.days_sealed_later > 0 {
    "It would be sealed {count_days(place.days_sealed_later)} later."
  } else if place.would_wait_longer {
    "It would have to wait for this thing's dates to be checked."
  } else if open_until <= today and place.is_waiting {
    "It's waiting for dates to be checked anyway."
  } else if open_until <= today {
    "It could still be sealed today."
  } else {
    "It's open until {day_text(open_until, today)} anyway."
  }

  if place.days_opened_sooner == 0 { return sealing }
  "{sealing} You'd open it {count_days(place.days_opened_sooner)} sooner."
}
