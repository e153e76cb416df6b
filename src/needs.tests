import server/scenarios
import ./family {
  add_box, add_thing, adding, dates, dates_on, housemate, march, organizer, plan_of, set_dates,
}
import ./main { play }
import ./household
import ./meanwhile { count_saved, race }
import ./things

with scenarios

test "people who date one thing at the same time each keep their own dates" {
  play(() => {
    ann = organizer("Ann")
    id = add_thing(ann, add_box(ann, "Kitchen"), "Kettle", dates(10, 22))
    others = ["Bo", "Cy", "Di"].map(name => housemate(ann, name))
    replies = race(List.filled_by(others.size, i => {
      change = Edit.of(dates(20, 20), dates(11 + i, 21))
      others[i].new_call(Server.needs.set(id, Seen.of("Kettle"), Seen.of(march(20)), change))
    }))

    expect count_saved(replies) == 3
    expect dates_on(ann, "Kettle") == [dates(10, 22), dates(11, 21), dates(12, 21), dates(13, 21)]
  })
}

test "dates go on either side of moving day, or on it" {
  play(() => {
    ann = organizer("Ann")
    box_id = add_box(ann, "Kitchen")
    ann.send(adding(box_id, "Kettle", dates(20, 20)))
    (wrong, reason) =
      each((dates(21, 22), "Everything is packed"), (dates(5, 19), "Boxes are opened"))
    expect ann.send(adding(box_id, "Toaster", wrong)) fails e and e.message.starts_with(reason)
    expect set_dates(ann, "Kettle", wrong) fails e and e.message.starts_with(reason)
  })
}

test "a thing keeps at least one person's dates" {
  play(() => {
    ann = organizer("Ann")
    clearing = Server.needs.clear(add_thing(ann, add_box(ann, "Kitchen"), "Kettle", dates(10, 22)))
    housemate(ann, "Bo").send(clearing)
    expect ann.send(clearing) fails e and e.message.starts_with("Yours are the only dates")
    expect dates_on(ann, "Kettle") == [dates(10, 22)]
  })
}

test "someone's dates stay when they're removed from the household" {
  play(() => {
    ann = organizer("Ann")
    bo = housemate(ann, "Bo")
    id = add_thing(bo, add_box(ann, "Toys"), "Bear", dates(19, 21))
    ann.send(Server.household.remove(plan_of(bo).me.id))
    expect ann.send(Server.things.remove(id, Seen.of("Bear"))) fails e and e.kind is :forbidden
    expect bo.send(Server.things.remove(id, Seen.of("Bear"))) fails e and e.code == "no_move"
    expect dates_on(ann, "Bear") == [dates(19, 21)]
  })
}
