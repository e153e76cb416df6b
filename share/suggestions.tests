import ./plan { Need }
import ./samples { day, open_box, sealed_box, thing }
import ./space { ThingSize }
import ./unchecked_dates { waiting_for }

const kettle = thing("Kettle", [(9, 30), (18, 22)])
const kitchen = open_box(1, [thing("Wok", [(6, 30)]), kettle])
const bear = thing("Bear", [(18, 20)])
const toys = open_box(2, [thing("Lego", [(3, 30)]), bear])

fn suggested(moved: Thing, source: Box, boxes: [Box], today: Int = 1) -> List<Int> {
  destinations(moved, source, boxes, day(today))
    .filter(it => it.is_suggested())
    .map(it => it.number)
}

test "the best box needn't open sooner, and has the fewest things waiting" {
  boxes = [
    kitchen,
    open_box(2, []),
    open_box(3, [thing("Tools", [(19, 29)])]),
    open_box(4, [thing("Lego", [(3, 30)]), thing("Bear", [(20, 20)])]),
    open_box(5, [thing("Towel", [(18, 22)])]),
    open_box(6, [thing("Lamp", [(17, 21)])]),
    sealed_box(7, [thing("Soap", [(20, 20)])]),
  ]

  expect suggested(kettle, kitchen, boxes) == [5, 4, 3, 2]
  effects = destinations(kettle, kitchen, boxes, day(1))
    .map(it => (it.number, it.days_sealed_later, it.days_opened_sooner))
  expect effects == [(5, 0, 0), (4, 0, 0), (3, 0, 7), (2, 0, 0), (6, 1, 0)]
}

test "of two boxes that are held open until one day, the one with more to gain is left alone" {
  expect suggested(bear, toys, [kitchen, toys]) == [1]
  expect suggested(kettle, kitchen, [kitchen, toys]).is_empty()
}

test "days that have passed don't give a box more to gain" {
  expect suggested(kettle, kitchen, [kitchen, toys], today: 5).is_empty()

  today = each(6, 17, 18, 19)
  expect suggested(kettle, kitchen, [kitchen, toys], today: today) == [2]
  expect suggested(bear, toys, [kitchen, toys], today: today) == [1]
}

test "a box is left alone only for a rival that's held open until the same day" {
  later_kitchen = open_box(1, kitchen.things + [thing("Soap", [(19, 20)])])
  expect suggested(kettle, later_kitchen, [later_kitchen, toys]) == [2]
}

test "a box is left alone only while its rival has space for all that holds it open" {
  (wok_size, is_left_alone) = each((ThingSize.small, true), (ThingSize.medium, false))
  pans = thing("Pans", [(6, 30)], size: :medium)
  tight = open_box(1, [thing("Wok", [(6, 30)], size: wok_size), pans, kettle], size: :small)
  more_toys = open_box(2, toys.things + [thing("Kite", [(18, 20)], size: :large)])
  expect suggested(kettle, tight, [tight, more_toys]).is_empty() == is_left_alone
}

test "suggested boxes for the same room come first, and boxes with no space last" {
  (late, early) = ([thing("Soap", [(20, 20)])], [thing("Lamp", [(17, 21)])])
  trunks = [thing("Trunk", [(20, 20)], size: :large), thing("Chest", [(20, 20)], size: :large)]
  source = open_box(1, kitchen.things, room: "Küche ")
  boxes = [
    source,
    open_box(2, trunks, size: :small, room: "Küche"),
    open_box(3, early),
    open_box(4, [thing("Lamp", [(16, 21)])], room: "Küche"),
    open_box(5, []),
    open_box(6, late, room: "Küche 2"),
    open_box(7, [], room: "\u{a0}KÜCHE"),
    open_box(8, late, room: "küche"),
  ]

  expect destinations(kettle, source, boxes, day(1)).map(it => it.number) == [8, 7, 6, 5, 3, 4, 2]
  expect suggested(kettle, source, boxes) == [8, 7, 6, 5]
}

test "a blank room matches none" {
  source = open_box(1, kitchen.things, room: each("", " "))
  late = open_box(3, [thing("Soap", [(20, 20)])], room: "Hall")
  expect suggested(kettle, source, [source, open_box(2, [], room: each("", " ")), late]) == [3, 2]
}

type SmallDay = Int where 1 <= it <= 8

test "what's said of each box is what moving the thing there does" (
  own: (SmallDay, SmallDay),
  contents: List<List<(SmallDay, SmallDay)>>,
  today: SmallDay,
) {
  moved = thing("Moved", [own])
  var boxes: List<Box> = [open_box(0, [moved])]
  for needs in contents {
    boxes.push(open_box(boxes.size, needs.map(it => thing("Other", [it]))))
  }

  places = destinations(moved, boxes[0], boxes, day(today))
  expect places.size == contents.size
  for place in places {
    before = boxes[place.number].things
    after = before + [moved]
    if before.is_empty() { continue }

    // This lives through each day that's left, with the thing in the box and without it.
    var days_kept_open = 0, days_opened_early = 0
    for number in today..=8 {
      now = day(number)
      if is_in_use(after, now) and not is_in_use(before, now) { days_kept_open += 1 }
      if is_wanted(after, now) and not is_wanted(before, now) { days_opened_early += 1 }
    }

    expect place.days_sealed_later == days_kept_open
    expect place.days_opened_sooner == days_opened_early
    if place.is_suggested() { expect days_kept_open == 0 }
  }
}

fn is_in_use(things: [Thing], now: Date) -> Bool { things.any(it => now < last_needed(it)) }
fn is_wanted(things: [Thing], now: Date) -> Bool { things.any(it => first_wanted(it) <= now) }

// Each is a last day, and where "Shift" would put it if it's unchecked.
fn unchecked(days: (SmallDay, SmallDay?)) -> Thing {
  checked = thing("Thing", [(days.0, 20)])
  Thing { ..checked, needs: [Need { ..checked.needs[0], shifts_to: days.1.map(it => day(it)) }] }
}

test "a suggested box can be sealed on all the same days, even if nobody checks their dates" (
  own: (SmallDay, SmallDay?),
  contents: List<(SmallDay, SmallDay?)>,
  today: SmallDay,
) {
  (moved, before) = (unchecked(own), contents.map(unchecked))
  source = open_box(0, [moved])
  [place] = destinations(moved, source, [source, open_box(1, before)], day(today)) else never
  var is_held_up = false
  for number in today..=8 {
    now = day(number)
    if can_seal(before, now) and not can_seal(before + [moved], now) { is_held_up = true }
  }

  if place.is_suggested() { expect not is_held_up }
  if is_held_up {
    expect place.would_wait_longer or place.days_sealed_later > 0
  }
}

fn can_seal(things: [Thing], now: Date) -> Bool {
  not things.is_empty() and not is_in_use(things, now) and waiting_for(things, now).is_empty()
}
