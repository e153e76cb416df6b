import ./samples { day, thing }

expect sealing_day([]) is none and opening_day([]) is none
expect days_between(day(0), day(32)) == 32 and days_between(day(5), day(3)) == -2

test "the two days can come from different people and different things" {
  things = [
    thing("Wok", [(4, 40)]),
    thing("Kettle", [(9, 25), (19, 26), (2, 24)]),
    thing("Mugs", [(12, 400), (-70, 21), (11, 23)]),
  ]

  expect sealing_day(things) == day(19) and opening_day(things) == day(21)
}
