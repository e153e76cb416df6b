// Each of these plays a scene twice, changing only a secret of Ann's household, and fails if any
// route then sends an outsider something different.
import calls { Edit, Seen }
import server/scenarios { TestClient, anonymous }
import server/two_worlds
import ../share/plan { BoxDetails, MoveDetails, Plan }
import ../share/space { BoxSize, ThingSize }
import ../share/transfer { Transfer }
import ./account { joined, reset_password }
import ./family {
  add_box, add_thing, adding, asking_to_join, dates, finish_call, housemate, leaving, march,
  organizer, plan_of, seal_call,
}
import ./main { play }
import ./household
import ./moves
import ./needs
import ./boxes
import ./things
import ./together

with scenarios

test "an outsider can't tell when a household is moving" {
  set_time_limit(5m)
  two_worlds.run(play, worlds => {
    (ann, mal) = (joined("Ann"), organizer("Mal"))
    max = housemate(mal, "Max")
    _ = worlds.secretly_either(
      owner: ann,
      outsiders: [copy mal, copy max, anonymous()],
      () => ann.post_call(Server.moves.start("UTC", anns_move(20))),
      () => ann.post_call(Server.moves.start("UTC", anns_move(27))),
    )
    come_and_go(mal, max, plan_of(ann))
  })
}

type Secret = new_thing | new_box | new_dates | new_moving_day | new_name | seal | departure

test "nobody who is waiting, removed or in another move can tell what a household does" {
  set_time_limit(5m)
  secret = each(Secret.all)
  two_worlds.run(play, worlds => {
    (ann, mal) = (organizer("Ann"), organizer("Mal"))
    (removed, cy, waiting) = (housemate(ann, "Bo"), housemate(ann, "Cy"), asking_to_join(ann, "Di"))
    box_id = add_box(ann, "Valuables")
    ring_id = add_thing(removed, box_id, "Ring", dates(1, 25))
    (last_seen, sealing) = (plan_of(removed), seal_call(removed, 1))
    finishing = finish_call(removed, 1)
    ann.send(Server.household.remove(last_seen.me.id))

    dating = Server.needs.set(
      ring_id,
      Seen.of("Ring"),
      Seen.of(march(20)),
      Edit.of(dates(20, 20), dates(9, 21)),
    )
    renamed = MoveDetails { ..anns_move(20), name: "To 12 Alder Street" }
    _ = worlds.secretly(
      owner: ann,
      outsiders: [copy removed, copy waiting, copy mal, anonymous()],
      () => match secret {
        :new_thing => ann.post_call(adding(box_id, "Pearls", dates(5, 25)))
        :new_box => ann.post_call(Server.boxes.add(BoxDetails { name: "Safe", room: "" }))
        :new_dates => ann.post_call(dating)
        :new_moving_day => ann.post_call(Server.moves.update(Edit.of(anns_move(20), anns_move(27))))
        :new_name => ann.post_call(Server.moves.update(Edit.of(anns_move(20), renamed)))
        :seal => ann.post_call(sealing)
        :departure => cy.post_call(Server.household.leave(Seen.of(last_seen.move_id)))
      },
    )

    // These use what Bo knew when he was removed.
    transfer = Transfer {
      thing_id: ring_id,
      source_id: box_id,
      box_id,
      max_delay: 0,
      max_sooner: 0,
    }

    for outsider in [copy removed, copy waiting, copy mal] {
      _ = outsider.post_call(sealing)
      _ = outsider.post_call(dating)
      _ = outsider.post_call(finishing)
      _ = outsider.post_call(Server.things.rename(ring_id, Edit.of("Ring", "Gold ring")))
      _ = outsider.post_call(Server.things.resize(ring_id, Edit.of(ThingSize.small, :large)))
      _ = outsider.post_call(Server.boxes.resize(box_id, Edit.of(BoxSize.medium, :small)))
      _ = outsider.post_call(Server.together.move_all([transfer]))
      _ = outsider.post_call(Server.things.remove(ring_id, Seen.of("Ring")))
    }

    come_and_go(mal, removed, last_seen)
    come_and_go(mal, waiting, last_seen)
  })
}

fn anns_move(day: Int) -> MoveDetails { MoveDetails { name: "Ann's move", moving_day: march(day) } }

// Makes the calls for which two_worlds can't make up arguments, both on the target's people, where
// they're refused, and in Mal's own move, where they work.
fn come_and_go(mal: TestClient, guest: TestClient, target: Plan) {
  for person in target.people {
    _ = mal.post_call(Server.household.remove(person.id))
    _ = guest.post_call(Server.household.remove(person.id))
  }

  _ = guest.post_call(Server.household.leave(Seen.of(target.move_id)))
  _ = guest.post_call(leaving(mal))
  for is_removed in [true, false] {
    guest.send(Server.household.ask_to_join(plan_of(mal).move_id))
    guest_id = copy mal.send(Server.household.newcomers())[0].id
    mal.send(Server.household.let_in(guest_id))
    if is_removed {
      mal.send(Server.household.remove(guest_id))
    } else {
      guest.send(leaving(guest))
    }
  }

  guest.send(Server.household.ask_to_join(target.move_id))

  // A reset ends its user's sessions, so this one is for a spare account.
  spare = "spare-{guest.name.lower_ascii()}"
  _ = joined(spare)
  reset_password(guest, spare)
}
