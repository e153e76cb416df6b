import server/scenarios { kill, start }
import ./family {
  add_box, add_thing, adding, box_numbered, dates, dates_on, housemate, organizer, set_dates,
  thing_named,
}
import ./main { play }
import ./boxes

with scenarios

test "a thing is moved by the organizer or by someone who needs it, with its dates" {
  play(() => {
    ann = organizer("Ann")
    (bo, cy) = (housemate(ann, "Bo"), housemate(ann, "Cy"))
    (first, second) = (add_box(ann, "Toys"), add_box(ann, "Bedding"))
    id = add_thing(bo, first, "Bear", dates(19, 21))
    moving = Server.things.move(id, first, second)
    expect not thing_named(cy, "Bear").may_move
    expect cy.send(moving) fails e and e.kind is :forbidden

    allowed = each(copy ann, copy bo)
    expect thing_named(allowed, "Bear").may_move
    allowed.send(moving)
    expect box_numbered(cy, 2).things.map(it => it.name) == ["Bear"]
    expect box_numbered(cy, 1).things.is_empty() and dates_on(cy, "Bear") == [dates(19, 21)]
  })
}

test "not even the organizer can get rid of someone's dates by removing a thing or its box" {
  play(() => {
    ann = organizer("Ann")
    (bo, box_id) = (housemate(ann, "Bo"), add_box(ann, "Kitchen"))
    removing =
      Server.things.remove(add_thing(ann, box_id, "Kettle", dates(10, 22)), Seen.of("Kettle"))
    set_dates(bo, "Kettle", dates(19, 21))
    expect not thing_named(ann, "Kettle").is_only_mine
    expect ann.send(removing) fails e and e.message.starts_with("Someone else has dates on that")
    expect ann.send(Server.boxes.remove(box_id)) fails e
      and e.message.starts_with("Box 1 has things")

    bo.send(Server.needs.clear(thing_named(bo, "Kettle").id))
    expect thing_named(ann, "Kettle").is_only_mine
    ann.send(removing)
    ann.send(Server.boxes.remove(box_id))
  })
}

test "nothing passes between households" {
  play(() => {
    (ann, mal) = (organizer("Ann"), organizer("Mal"))
    (ours, theirs) = (add_box(ann, "Ours"), add_box(mal, "Theirs"))
    (pearls, junk) =
      (add_thing(ann, ours, "Pearls", dates(5, 25)), add_thing(mal, theirs, "Junk", dates(5, 25)))
    attempt = each(
      adding(ours, "More junk", dates(5, 25)),
      Server.things.move(junk, theirs, ours),
      Server.things.move(pearls, ours, theirs),
      Server.things.remove(pearls, Seen.of("Pearls")),
    )
    expect mal.send(attempt) fails e and e.kind is :not_found
  })
}

test "a thing is added once, through crashes, disk faults and a restart" {
  play(() => {
    ann = organizer("Ann")
    call = adding(add_box(ann, "Kitchen"), "Kettle", dates(19, 21))
    same_call = ann.with_header("idempotency-key", "kettle")
    _ = simulate(() => same_call.post_call(call))
    kill()
    start([])
    same_call.send(call)
    expect box_numbered(ann, 1).things.size == 1 and dates_on(ann, "Kettle") == [dates(19, 21)]
  })
}
