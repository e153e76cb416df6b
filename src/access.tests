import calls { Edit, Seen }
import server/access_test { Customer }
import server/request_search
import server/scenarios { TestClient, served_routes }
import ../share/checklist { Line }
import ../share/plan { MoveDetails }
import ../share/space { BoxSize, ThingSize }
import ../share/transfer { Transfer }
import ./account
import ./family {
  add_box, add_thing, asking_to_join, dates, finish_call, housemate, leaving, march, organizer,
  plan_of, reopen_box, seal_box, set_dates, unpack_box,
}
import ./finishing
import ./household
import ./main { play }
import ./moves
import ./things
import ./overview
import ./needs
import ./boxes
import ./together

// This finds each export by itself, and fails if one lets someone see or change what belongs to
// another household.
test "each route keeps households apart" with scenarios {
  set_time_limit(5m)
  access_test.run(play, set_up_household, [
    :shared("/_calls/account/join"),
    :shared("/_calls/reset/*"),
    // An invitation works for whoever has its link, even if they were once removed.
    :shared_input("/_calls/household/invitation /_calls/household/ask_to_join", "move_id"),
    :outlives_removal("/_calls/household/invitation /_calls/household/ask_to_join"),
  ])
}

// The test above chooses its own requests, and a small change to its set-up can change them. So
// this one tries a certain thing's id on every export, including any that's added later.
test "someone who was removed, or is only waiting, can't see or change a thing" with scenarios {
  play(() => {
    ann = organizer("Ann")
    (bo, di) = (housemate(ann, "Bo"), asking_to_join(ann, "Di"))
    (kitchen, spare) = (add_box(ann, "Kitchen"), add_box(ann, "Spare"))
    kettle = add_thing(bo, kitchen, "Kettle", dates(19, 21))
    set_dates(ann, "Kettle", dates(10, 22))
    ann.send(Server.household.remove(plan_of(bo).me.id))
    (outsider, before) = (each(copy bo, copy di), plan_of(ann))

    listed = Line { thing_id: kettle, name: "Kettle", last_needed: march(19) }
    redating = Edit.of(dates(19, 21), dates(5, 25))
    to_spare = Transfer {
      thing_id: kettle,
      source_id: kitchen,
      box_id: spare,
      max_delay: 0,
      max_sooner: 0,
    }

    for reply in [
      outsider.post_call(Server.overview.current()),
      outsider.post_call(Server.things.rename(kettle, Edit.of("Kettle", "Socks"))),
      outsider.post_call(Server.things.move(kettle, kitchen, spare)),
      outsider.post_call(Server.together.move_all([to_spare])),
      outsider.post_call(Server.things.resize(kettle, Edit.of(ThingSize.small, :large))),
      outsider.post_call(Server.boxes.resize(kitchen, Edit.of(BoxSize.medium, :large))),
      outsider.post_call(Server.things.remove(kettle, Seen.of("Kettle"))),
      outsider.post_call(Server.needs.set(kettle, Seen.of("Kettle"), Seen.of(march(20)), redating)),
      outsider.post_call(Server.needs.clear(kettle)),
      outsider.post_call(Server.finishing.finish_box(kitchen, [listed])),
    ] {
      expect reply.status() == 403 and reply.text_at("message") == "You aren't part of a move."
      expect not reply.contains("Kettle")
    }

    // An export's path is /_calls/FILE/NAME.
    paths =
      served_routes().map(it => it.1).filter(it => it.split('/').list() is ["", "_calls", _, _])
    expect paths.has("/_calls/needs/clear")
    for path in paths {
      for input in ["id", "thing_id"] {
        real = outsider.post(path, "\{\"{input}\":\"{kettle}\"}")
        made_up = outsider.post(path, "\{\"{input}\":\"made-up\"}")
        expect real.body == made_up.body
      }
    }

    expect plan_of(ann) == before and di.send(Server.household.awaited()) is not none
  })
}

// The proofs say nothing of a call that panics, so this looks for one.
test "no request breaks a rule or gets a 500" (seed: request_search.Seed) with scenarios {
  set_time_limit(20m)
  request_search.run(play, seed, set_up_household)
}

// What a member may use is listed after `except`, so that a route that's added later is refused
// too.
const only_for_organizers = """
  /_calls/boxes/*
  /_calls/moves/* /_calls/household/* except /_calls/household/has_move /_calls/household/awaited
  /_calls/household/invitation /_calls/household/newcomers /_calls/household/stop_asking
  /_calls/household/leave /_calls/household/ask_to_join /_calls/moves/start
  """

// This is called for each of two households, on one server.
fn set_up_household(name: Str) -> Customer {
  adult = organizer(name)
  (child, lodger) = (housemate(adult, "child-{name}"), housemate(adult, "lodger-{name}"))
  guest = housemate(adult, "guest-{name}")
  guest_id = copy plan_of(guest).me.id
  guest.send(leaving(guest))
  guest.send(Server.household.ask_to_join(plan_of(adult).move_id))
  adult.send(Server.household.turn_away(guest_id))
  newcomer = asking_to_join(adult, "new-{name}")
  expect newcomer.send(Server.household.awaited())?.organizer_name == name
  empty_id = add_box(adult, "Empty box of {name}")
  box_id = add_box(adult, "Box of {name}")
  kettle_id = add_thing(lodger, empty_id, "Kettle of {name}", dates(1, 21))
  adult.send(Server.things.move(kettle_id, empty_id, box_id, max_sooner: 1))
  set_dates(adult, "Kettle of {name}", dates(1, 20))
  lamp_id = add_thing(adult, box_id, "Lamp", dates(1, 22))
  _ = adult.send(Server.things.rename(lamp_id, Edit.of("Lamp", "Lamp of {name}")))
  junk_id = add_thing(adult, box_id, "Junk", dates(1, 22))
  adult.send(Server.things.remove(junk_id, Seen.of("Junk")))
  _ = add_thing(adult, add_box(adult, "Sealed box of {name}"), "Atlas of {name}", dates(1, 22))
  seal_box(adult, 3)

  // The test picks the thing that a leaver asks for, so the lodger has dates on the first in each
  // box. The lamp is the adult's alone, so that there's something to rename.
  set_dates(lodger, "Atlas of {name}", dates(1, 21))
  removal = adult.new_call(Server.household.remove(plan_of(lodger).me.id))
  move_alone(guest, name)
  (signed_out, waiting) = unanswered_request(name)
  new_session = guest.post_call(Server.account.change_password("a-password", "another-password"))
  Customer {
    people: [adult, copy child, newcomer, guest.with_login(new_session)],
    refused: [
      (signed_out, "/_calls/account/my_name"),
      (child, only_for_organizers),
      (waiting, "/_calls/overview/*"),
    ],
    leavers: [(lodger, removal)],
  }
}

// The test may have the adult let the newcomer in. So this returns the organizer of another move,
// who has signed out, and someone who is left waiting to join that.
fn unanswered_request(name: Str) -> (TestClient, TestClient) {
  host = organizer("old-{name}")
  _ = add_thing(host, add_box(host, "Trunk of {name}"), "Coat of {name}", dates(1, 22))
  waiting = asking_to_join(host, "waiting-{name}")
  expect host.post("/_calls/sign_out", "").status() == 204
  (host, waiting)
}

// Goes through a whole move in one day, since nothing can be unpacked before moving day.
fn move_alone(client: TestClient, name: Str) {
  details = MoveDetails { name: "Trip of {name}", moving_day: march(20) }
  client.send(Server.moves.start("UTC", details))
  box_id = add_box(client, "Bag of {name}")
  hat_id = add_thing(client, box_id, "Hat", dates(2, 20))
  _ = client.send(Server.things.rename(hat_id, Edit.of("Hat", "Hat of {name}")))
  _ = client.send(Server.things.resize(hat_id, Edit.of(ThingSize.small, :medium)))
  for (was, now) in [
    (BoxSize.medium, BoxSize.unmeasured),
    (:unmeasured, :large),
    (:large, :medium),
  ] {
    _ = client.send(Server.boxes.resize(box_id, Edit.of(was, now)))
  }

  staying = Transfer { thing_id: hat_id, source_id: box_id, box_id, max_delay: 0, max_sooner: 0 }
  client.send(Server.together.move_all([staying]))
  client.send(finish_call(client, 1))
  seal_box(client, 1)
  reopen_box(client, 1)
  seal_box(client, 1)
  _ = client.send(Server.moves.update(Edit.of(details, MoveDetails {
    ..details,
    moving_day: march(1),
  })))

  unpack_box(client, 1)
  client.send(Server.moves.delete(Seen.of(plan_of(client).move_id)))
}
