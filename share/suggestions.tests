import ./samples { open_box, sealed_box, thing }

const kettle = thing("Kettle", [(9, 30), (18, 22)])
const kitchen = open_box(1, [thing("Wok", [(6, 30)]), kettle])

fn suggested(moved: Thing, source: Box, boxes: [Box]) -> List<Int> {
  destinations(moved, source, boxes).filter(it => it.is_suggested).map(it => it.number)
}

test "the best box needn't open sooner, and has the fewest things waiting" {
  boxes = [
    kitchen,
    open_box(2, []),
    open_box(3, [thing("Tools", [(19, 29)])]),
    open_box(4, [thing("Lego", [(3, 30)]), thing("Bear", [(20, 20)])]),
    open_box(5, [thing("Towel", [(18, 22)])]),
    open_box(6, [thing("Lamp", [(17, 21)])]),
    sealed_box(7, [thing("Soap", [(20, 20)])]),
  ]

  expect suggested(kettle, kitchen, boxes) == [5, 4, 3, 2]
  effects = destinations(kettle, kitchen, boxes)
    .map(it => (it.number, it.days_sealed_later, it.days_opened_sooner))
  expect effects == [(5, 0, 0), (4, 0, 0), (3, 0, 7), (2, 0, 0), (6, 1, 0)]
}

test "of two boxes that are held open until one day, the one with more to gain is left alone" {
  bear = thing("Bear", [(18, 20)])
  toys = open_box(2, [thing("Lego", [(3, 30)]), bear])
  expect suggested(bear, toys, [kitchen, toys]) == [1]
  expect suggested(kettle, kitchen, [kitchen, toys]).is_empty()
}

type SmallDay = Int where 1 <= it <= 8

test "what's said of each box is what moving the thing there does" (
  own: (SmallDay, SmallDay),
  contents: List<List<(SmallDay, SmallDay)>>,
) {
  moved = thing("Moved", [own])
  var boxes: List<Box> = [open_box(0, [moved])]
  for needs in contents {
    boxes.push(open_box(boxes.size, needs.map(it => thing("Other", [it]))))
  }

  places = destinations(moved, boxes[0], boxes)
  expect places.size == contents.size
  for place in places {
    before = boxes[place.number].things
    after = before + [moved]
    (some(sealing), some(opening)) = (sealing_day(before), opening_day(before)) else continue
    expect sealing_day(after) == sealing.plus_days(place.days_sealed_later)
    expect opening_day(after) == opening.plus_days(-place.days_opened_sooner)
    if place.is_suggested { expect sealing_day(after) == sealing }
  }
}
