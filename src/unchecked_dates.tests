// After a move is put off, a box waits for anyone whose dates in it could still shift past today.
import calls { Seen }
import test_tabs { css }
import server/scenarios { TestClient, wait }
import ../share/days { stage }
import ../share/plan { Dates }
import ./family {
  add_box, add_thing, box_numbered, dates, dates_on, housemate, leaving, list_other_boxes, march,
  moving_day_call, organizer, plan_of, seal_box, seal_call, set_dates, set_moving_day,
}
import ./household
import ./main { play }
import ./meanwhile { count_saved, let_pages_hear, press_despite, race }
import ./needs
import ./things { NewThing }

with scenarios

// Returns Ann and Bo on March 20. Box 1 has his toothbrush, and the move is put off to the 27th.
fn with_toothbrush() -> (TestClient, TestClient) {
  ann = organizer("Ann")
  bo = housemate(ann, "Bo")
  _ = add_thing(bo, add_box(ann, "Bathroom"), "Toothbrush", dates(20, 20))
  set_moving_day(ann, 27)
  wait(24h * 19)
  (ann, bo)
}

test "a box says whom it's waiting for, and nobody can seal it" with test_tabs {
  play(() => {
    (ann, bo) = with_toothbrush()
    for person in [copy ann, bo] {
      expect seal_box(person, 1) fails e
        and e.message == "Box 1 is waiting for Bo to check their dates."

      tab = person.open_tab("/")
      expect not tab.is_visible("Get the tape") and not tab.is_visible("Seal box 1")
      expect tab.texts(css(".waiting")) == ["Box 1 is waiting for Bo to check their dates."]
      expect tab.texts(css(".next-up small")) == ["Waiting for Bo to check their dates"]

      tab.visit("/boxes/1")
      expect tab.texts(css(".stats dd"))[0] == "Sat, Mar 20" and not tab.is_visible("Seal box 1")
      expect tab.texts(css(".waiting")) == ["Box 1 is waiting for Bo to check their dates."]
      for address in ["/boxes/1", "/boxes", "/things"] {
        tab.visit(address)
        expect tab.is_visible("Waiting for dates") and not tab.is_visible("Ready to seal")
      }
    }

    expect box_numbered(ann, 1).seal is none
  })
}

test "a box stays in use if he shifts his dates, and is ready if he keeps them" with test_tabs {
  (button, after, badge) = each(
    ("Shift my dates", dates(27, 27), "Still in use"),
    ("Keep my dates", dates(20, 27), "Ready to seal"),
  )
  play(() => {
    (ann, bo) = with_toothbrush()
    tab = bo.open_tab("/boxes/1")
    tab.click(button)
    expect dates_on(ann, "Toothbrush") == [after] and tab.count(css(".waiting")) == 0
    expect tab.texts(css("header .badge")) == [badge]
    expect is_sealed_by(ann, 1) == (badge == "Ready to seal")
  })
}

// Asks for the seal, and checks that the page would have offered it just if it's given.
fn is_sealed_by(client: TestClient, number: Int) -> Bool {
  is_offered = stage(box_numbered(client, number), plan_of(client)) is :ready_to_seal
  expect client.post_call(seal_call(client, number)).status() == if is_offered { 200 } else { 400 }
  box_numbered(client, number).seal is not none
}

test "if he does neither, the box waits until the day that a shift would give" {
  play(() => {
    (ann, _) = with_toothbrush()
    wait(24h * 6)
    expect not is_sealed_by(ann, 1)
    wait(24h)
    expect is_sealed_by(ann, 1) and dates_on(ann, "Toothbrush") == [dates(20, 20)]
  })
}

test "a box doesn't wait for a shift that ends by today, or for someone who has left" {
  moving_day = each(27, 15)
  play(() => {
    ann = organizer("Ann")
    bo = housemate(ann, "Bo")
    _ = add_thing(bo, add_box(ann, "Books"), "Atlas", dates(1, 25))
    february_22 = march(1).plus_days(-7) else never
    skiing = Dates { last_needed: february_22, first_wanted: march(31) }
    _ = add_thing(bo, add_box(ann, "Winter"), "Skis", skiing)
    set_moving_day(ann, moving_day)
    expect is_sealed_by(ann, 2)
    expect is_sealed_by(ann, 1) == (moving_day == 15)
    if moving_day == 15 { return }

    ann.send(Server.household.remove(plan_of(bo).me.id))
    expect is_sealed_by(ann, 1)
  })
}

test "the plan names everyone whom a box is waiting for, however many boxes there are"
    with test_tabs {
  set_time_limit(120s)
  play(() => {
    ann = organizer("Ann")
    (cy, bo) = (housemate(ann, "Cy"), housemate(ann, "Bo"))
    for n in 1..=7 {
      _ = add_thing(ann, add_box(ann, "Books"), "Novel {n}", dates(1, 22))
    }

    for name in ["Atlas", "Globe"] { _ = add_thing(cy, add_box(ann, "Maps"), name, dates(1, 22)) }
    _ = add_thing(cy, add_box(ann, "Toys"), "Kite", dates(1, 22))
    set_dates(bo, "Kite", dates(1, 22))
    set_moving_day(ann, 21)
    ann.send(Server.needs.review(Seen.of(march(21)), :keep))
    tab = ann.open_tab("/")
    expect tab.texts(css(".headline h2")) == ["Not so fast"]
    expect tab.texts(css(".waiting")) == [
      "Boxes 8 and 9 are waiting for Cy to check their dates.",
      "Box 10 is waiting for Bo and Cy to check their dates.",
    ]
    expect seal_box(ann, 10) fails e
      and e.message == "Box 10 is waiting for Bo and Cy to check their dates."
  })
}

test "no advice says that a box could be sealed today while it's waiting" with test_tabs {
  play(() => {
    (ann, _) = with_toothbrush()
    for (box_id, name, last_day) in [
      (copy box_numbered(ann, 1).id, "Soap", 25),
      (add_box(ann, "Books"), "Atlas", 1),
    ] {
      new_thing = NewThing { name, dates: dates(last_day, 28) }
      ann.send(Server.things.add(box_id, Seen.of(march(27)), new_thing))
    }

    tab = ann.open_tab("/")
    expect tab.texts(css(".holdup h3"))
      == ["Box 1 · Bathroom could be sealed sooner, but for one thing"]
    set_dates(ann, "Soap", dates(1, 28))
    tab.visit("/boxes/2")
    list_other_boxes(tab, "Atlas")
    expect tab.texts(css(".effect")) == ["It's waiting for dates to be checked anyway."]
  })
}

test "a box isn't sealed if the move is put off before the answer arrives" with test_tabs {
  is_on_its_way = each(false, true)
  play(() => {
    ann = organizer("Ann")
    _ = add_thing(housemate(ann, "Bo"), add_box(ann, "Books"), "Atlas", dates(1, 25))
    tab = ann.open_tab("/boxes/1")
    tab.click("Seal box 1")
    if is_on_its_way {
      press_despite(tab, "Tape it up", :on_its_way, () => set_moving_day(ann, 27))
    } else {
      set_moving_day(ann, 27)
    }

    wait(10s)
    expect box_numbered(ann, 1).seal is none and not tab.is_visible("Tape it up")
    expect tab.texts(css(".waiting")) == ["Box 1 is waiting for Bo to check their dates."]
  })
}

test "a seal that races the move being put off is never saved after it" {
  play(() => {
    ann = organizer("Ann")
    bo = housemate(ann, "Bo")
    _ = add_thing(bo, add_box(ann, "Books"), "Atlas", dates(1, 25))
    replies = race([ann.new_call(moving_day_call(ann, 27)), bo.new_call(seal_call(bo, 1))])
    is_sealed = box_numbered(ann, 1).seal is not none
    expect count_saved(replies) == if is_sealed { 2 } else { 1 }
    if not is_sealed {
      expect replies[1].text_at("message") == "Box 1 is waiting for Bo to check their dates."
    }

    bo.send(Server.needs.review(Seen.of(march(27)), :shift))
    expect dates_on(ann, "Atlas")[0].last_needed == march(if is_sealed { 1 } else { 8 })
  })
}

test "a box isn't suggested for a thing whose unchecked dates would make it wait" with test_tabs {
  play(() => {
    ann = organizer("Ann")
    (bo, toys) = (housemate(ann, "Bo"), add_box(ann, "Toys"))
    for (name, last_day) in [("Lego", 3), ("Bear", 18)] {
      _ = add_thing(bo, toys, name, dates(last_day, 25))
    }

    _ = add_thing(ann, add_box(ann, "Last morning"), "Kettle", dates(20, 20))
    set_moving_day(ann, 27)
    tab = ann.open_tab("/boxes/1")
    expect tab.is_visible("Move Bear to box 2")

    // Box 2 can now be sealed on the 20th, but Bo could shift the bear to the 25th.
    tab.click("Keep my dates")
    expect not tab.is_visible("Move Bear to box 2")
    list_other_boxes(tab, "Bear")
    expect tab.texts(css(".effect")) == [
      "It would have to wait for this thing's dates to be checked. You'd open it 2 days sooner.",
    ]

    bo.send(Server.needs.review(Seen.of(march(27)), :keep))
    expect ann.open_tab("/").is_visible("Move Bear to box 2")
  })
}

test "a box tells apart whom it waits for, who needn't be waited for and who has left"
    with test_tabs {
  set_time_limit(120s)
  play(() => {
    ann = organizer("Ann")
    (bo, cy, di) = (housemate(ann, "Bo"), housemate(ann, "Cy"), housemate(ann, "Di"))
    books = add_box(ann, "Books")
    _ = add_thing(bo, books, "Atlas", dates(10, 25))
    _ = add_thing(cy, books, "Novels", dates(1, 25))
    _ = add_thing(di, books, "Globe", dates(10, 25))
    di.send(leaving(di))
    set_moving_day(ann, 27)
    wait(24h * 9)
    tab = ann.open_tab("/boxes/1")
    expect tab.texts(css("header .badge, .alert")) == [
      "Waiting for dates",
      "Box 1 is waiting for Bo to check their dates.",
      "Cy hasn't checked their dates since moving day changed. "
        + "Di has left, but their dates still count. "
        + "Ann can move their things to another box while this one is open.",
    ]

    // Dates that were chosen for moving day as it is again don't need checking.
    set_moving_day(ann, 20)
    let_pages_hear()
    expect tab.texts(css("header .badge, .alert")) == ["Ready to seal"]
    expect not bo.open_tab("/boxes/1").is_visible("Shift my dates")
  })
}

test "a box waits again for someone who rejoins, once they're let in" with test_tabs {
  play(() => {
    ann = organizer("Ann")
    bo = housemate(ann, "Bo")
    bo_id = copy plan_of(bo).me.id
    _ = add_thing(bo, add_box(ann, "Books"), "Atlas", dates(1, 25))
    set_moving_day(ann, 27)
    bo.send(leaving(bo))
    tab = ann.open_tab("/boxes/1")
    expect tab.texts(css("header .badge")) == ["Ready to seal"]
    bo.send(Server.household.ask_to_join(plan_of(ann).move_id))
    let_pages_hear()
    expect tab.texts(css("header .badge")) == ["Ready to seal"]

    ann.send(Server.household.let_in(bo_id))
    let_pages_hear()
    expect tab.texts(css("header .badge, .alert"))
      == ["Waiting for dates", "Box 1 is waiting for Bo to check their dates."]
  })
}

test "two boxes that tie still have a way out just after the move is put off" with test_tabs {
  play(() => {
    ann = organizer("Ann")
    (kitchen, toys) = (add_box(ann, "Kitchen"), add_box(ann, "Toys"))
    _ = add_thing(ann, kitchen, "Wok", dates(4, 25))
    _ = add_thing(ann, kitchen, "Kettle", dates(14, 21))
    _ = add_thing(ann, toys, "Lego", dates(1, 25))
    _ = add_thing(ann, toys, "Bear", dates(14, 21))
    set_moving_day(ann, 27)
    tab = ann.open_tab("/")
    expect tab.texts(css(".holdup h3 a, .gain"))
      == ["Box 2 · Toys", "13 days sooner", "Box 1 · Kitchen", "10 days sooner"]
    expect tab.is_visible("Move Bear to box 1")
    expect tab.has_text(css(".advice", showing: "Kettle"), "No later box suits it.")
  })
}

// README.md gives this as a limit.
test "a late move is judged by sealing days alone, so it can leave a box waiting" with test_tabs {
  play(() => {
    ann = organizer("Ann")
    (bo, toys) = (housemate(ann, "Bo"), add_box(ann, "Toys"))
    _ = add_thing(bo, toys, "Lego", dates(3, 27))
    _ = add_thing(bo, toys, "Bear", dates(18, 27))
    _ = add_thing(ann, add_box(ann, "Last morning"), "Kettle", dates(20, 20))
    set_moving_day(ann, 27)
    tab = bo.open_tab("/boxes/1")
    press_despite(tab, "Move Bear to box 2", :on_its_way, () => {
      ann.send(Server.needs.review(Seen.of(march(27)), :keep))
    })

    expect tab.is_visible("Bear moved to box 2") and tab.is_visible("Undo")
    tab.visit("/boxes/2")
    expect tab.texts(css(".thing h3")) == ["Kettle", "Bear"]
    expect tab.texts(css(".stats dd"))[0] == "Sat, Mar 20"
    expect tab.texts(css(".waiting")) == ["Box 2 is waiting for Bo to check their dates."]
  })
}
