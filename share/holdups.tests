import ./samples { day, open_box, sealed_box, thing }

const kitchen: List<Thing> = [
  thing("Wok", [(4, 30)]),
  thing("Kettle", [(2, 21), (19, 21)]),
  thing("Pans", [(7, 22)]),
]

test "the thing that's needed longest holds a box open" {
  found = holdup(open_box(1, kitchen), day(1)) else never
  expect found.things.map(it => it.name) == ["Kettle"]
  expect found.until == day(19) and found.day_without == day(7) and found.days_to_gain() == 12
}

test "days that have passed can't be gained" {
  expect holdup(open_box(1, kitchen), day(18))?.days_to_gain() == 1
  expect holdup(open_box(1, kitchen), day(each(19, 20))) is none
}

test "things that tie hold a box open together" {
  found = holdup(open_box(1, kitchen + [thing("Mugs", [(19, 25)])]), day(1)) else never
  expect found.things.map(it => it.name) == ["Kettle", "Mugs"] and found.day_without == day(7)
}

test "there's nothing to gain if everything in a box is needed equally long" {
  found = holdup(open_box(1, [thing("Soap", [(20, 20)]), thing("Towel", [(20, 21)])]), day(1))
  expect found?.things.size == 2 and found?.days_to_gain() == 0
}

expect holdup(open_box(1, []), day(1)) is none and holdup(sealed_box(1, kitchen), day(1)) is none

test "the last to close are the open boxes with the latest sealing day" {
  boxes = [
    open_box(1, kitchen),
    open_box(2, []),
    sealed_box(3, [thing("Soap", [(each(19, 20), 20)])]),
    open_box(4, [thing("Bear", [(19, 20)])]),
    open_box(5, [thing("Lamp", [(18, 20)])]),
  ]

  expect last_to_close(boxes).map(box => box.number) == [1, 4]
  expect last_to_close(boxes[1..3]).is_empty()
}
