import calls { Seen }
import server/access_test { Customer }
import server/scenarios { anonymous }
import server/two_worlds
import ../share/plan { MoveDetails }
import ./account { joined }
import ./family {
  add_box, add_thing, adding, asking_to_join, dates, seal_box, set_dates, housemate, march,
  organizer, plan_of,
}
import ./household
import ./main { play }
import ./moves

// This finds each export by itself, and fails if one lets someone see or change what belongs to
// another household.
test "each route keeps households apart" with scenarios {
  set_time_limit(5m)
  access_test.run(play, set_up_household, [
    :shared("/_calls/account/join"),
    :shared("/_calls/reset/*"),
    // An invitation works for whoever has its link.
    :shared("/_calls/household/invitation /_calls/household/ask_to_join"),
  ])
}

// This plays a scene twice, changing only a secret, and fails if any route then sends an outsider
// something different.
test "an outsider can't tell when a household is moving" with scenarios {
  set_time_limit(5m)
  two_worlds.run(play, worlds => {
    (ann, mal) = (joined("Ann"), organizer("Mal"))
    _ = worlds.secretly_either(
      owner: ann,
      outsiders: [mal, anonymous()],
      () => ann.post_call(Server.moves.start("UTC", MoveDetails {
        name: "Ours",
        moving_day: march(20),
      })),
      () => ann.post_call(Server.moves.start("UTC", MoveDetails {
        name: "Ours",
        moving_day: march(27),
      })),
    )
  })
}

test "someone who is waiting to be let in can't tell what's in the boxes" with scenarios {
  set_time_limit(5m)
  two_worlds.run(play, worlds => {
    ann = organizer("Ann")
    (box_id, newcomer) = (add_box(ann, "Valuables"), asking_to_join(ann, "Mal"))
    _ = worlds.secretly(
      owner: ann,
      outsiders: [newcomer, anonymous()],
      () => ann.post_call(adding(box_id, "Pearls", dates(5, 25))),
    )
  })
}

// What a member may use is listed after `except`, so that a route that's added later is refused
// too.
const only_for_organizers = """
  /_calls/boxes/*
  /_calls/moves/* /_calls/household/* except /_calls/household/has_move /_calls/household/awaited
  /_calls/household/invitation /_calls/household/newcomers /_calls/household/stop_asking
  /_calls/household/leave /_calls/household/ask_to_join /_calls/moves/start
  """

// This is called for each of two households, on one server.
fn set_up_household(name: Str) -> Customer {
  (adult, signed_out) = (organizer(name), joined("old-{name}"))
  expect signed_out.post("/_calls/sign_out", "").status() == 204
  (child, lodger) = (housemate(adult, "child-{name}"), housemate(adult, "lodger-{name}"))
  guest = housemate(adult, "guest-{name}")
  guest.send(Server.household.leave())
  guest.send(Server.moves.start("UTC", MoveDetails {
    name: "Trip of {name}",
    moving_day: march(9),
  }))

  guest.send(Server.moves.delete(Seen.of(plan_of(guest).move_id)))
  new_session = guest.post_call(Server.account.change_password("a-password", "another-password"))
  newcomer = asking_to_join(adult, "new-{name}")
  _ = add_box(adult, "Empty box of {name}")
  box_id = add_box(adult, "Box of {name}")
  _ = add_thing(adult, box_id, "Lamp of {name}", dates(1, 22))
  _ = add_thing(lodger, box_id, "Kettle of {name}", dates(1, 21))
  set_dates(adult, "Kettle of {name}", dates(1, 20))
  _ = add_thing(adult, add_box(adult, "Sealed box of {name}"), "Atlas of {name}", dates(1, 22))
  seal_box(adult, 3)
  removal = adult.new_call(Server.household.remove(plan_of(lodger).me.id))
  Customer {
    people: [adult, copy child, copy newcomer, guest.with_login(new_session)],
    refused: [
      (signed_out, "/_calls/account/my_name"),
      (child, only_for_organizers),
      (newcomer, "/_calls/overview/*"),
    ],
    leavers: [(lodger, removal)],
  }
}
