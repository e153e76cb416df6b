// What the page says is holding a box open, and what happens when people act on that.
import calls { Edit }
import test_tabs { css }
import server/scenarios { TestClient, wait }
import ./family {
  add_box, add_thing, box_numbered, dates, housemate, list_other_boxes, move_on_page, organizer,
  set_dates,
}
import ../share/space { BoxSize }
import ./boxes
import ./main { play }
import ./meanwhile { count_saved, press_despite, race }
import ./things

with scenarios

// Returns Ann and Bo. His need for the kettle holds up box 1, and box 2 is open for longer still.
fn with_held_kitchen() -> (TestClient, TestClient) {
  ann = organizer("Ann")
  (bo, kitchen) = (housemate(ann, "Bo"), add_box(ann, "Kitchen"))
  _ = add_thing(ann, kitchen, "Wok", dates(6, 28))
  _ = add_thing(ann, kitchen, "Kettle", dates(10, 23))
  set_dates(bo, "Kettle", dates(19, 21))
  _ = add_thing(ann, add_box(ann, "Bathroom"), "Towels", dates(20, 24))
  (ann, bo)
}

test "a box names the thing that holds it open, and one press moves that" with test_tabs {
  play(() => {
    tab = with_held_kitchen().1.open_tab("/boxes")
    expect tab.texts(css(".held")) == ["Held open by Kettle"]
    tab.visit("/boxes/1")
    expect tab.texts(css(".thing h3, .thing .badge")) == ["Kettle", "Holding it open", "Wok"]
    expect tab.texts(css(".holdup h3, .gain, .advice p > *")) == [
      "Box 1 · Kitchen could be sealed on Sat, Mar 6, but for one thing",
      "13 days sooner",
      "Kettle",
      "Bo needs it until Fri, Mar 19",
      "Box 2 · Bathroom",
      "23 spaces free",
      "It's open until Sat, Mar 20 anyway. You'd open it 3 days sooner.",
    ]

    tab.click("Move Kettle to box 2")
    expect tab.texts(css(".stats dd")) == ["Sat, Mar 6", "in 5 days", "Sun, Mar 28", "in 27 days"]
    expect tab.count(css(".holdup")) == 0 and tab.is_visible("Kettle moved to box 2")
    tab.click("Undo")
    expect tab.texts(css(".thing h3")) == ["Kettle", "Wok"]
  })
}

test "a suggestion that has gone out of date is refused, and then withdrawn" with test_tabs {
  play(() => {
    (ann, bo) = with_held_kitchen()
    tab = bo.open_tab("/boxes/1")
    press_despite(tab, "Move Kettle to box 2", :on_its_way, () => {
      set_dates(ann, "Towels", dates(18, 24))
    })

    expect tab.has_text(css("body"), "that would now hold up box 2.")
    expect tab.is_visible("No later box suits it. Ann can add one.")
  })
}

test "a move is refused if it would now cost more days than the person was told" with test_tabs {
  play(() => {
    (ann, bo) = with_held_kitchen()
    _ = add_thing(bo, add_box(ann, "Books"), "Atlas", dates(18, 21))
    tab = ann.open_tab("/boxes/1")
    list_other_boxes(tab, "Kettle")
    expect tab.is_visible("It would be sealed 1 day later.")
    press_despite(tab, "Choose box 3", :on_its_way, () => set_dates(bo, "Atlas", dates(2, 21)))
    expect tab.has_text(css("body"), "that would now hold up box 3 for longer.")
    expect tab.is_visible("It would be sealed 17 days later.")
  })
}

test "Undo leaves a thing where someone else has since put it" with test_tabs {
  play(() => {
    (ann, bo) = with_held_kitchen()
    _ = add_box(ann, "Spare")
    tab = ann.open_tab("/boxes/1")
    tab.click("Move Kettle to box 2")
    move_on_page(bo.open_tab("/boxes/2"), "Kettle", 3)
    wait(1s)
    tab.click("Undo")
    expect box_numbered(ann, 3).things.size == 1
    expect tab.has_text(css("body"), "Someone has just moved that to another box.")
  })
}

test "a thing can go to any open box, once the person is told what that costs" with test_tabs {
  play(() => {
    (ann, _) = with_held_kitchen()
    _ = add_thing(ann, add_box(ann, "Books"), "Atlas", dates(2, 21))
    tab = ann.open_tab("/boxes/1")
    list_other_boxes(tab, "Kettle")
    expect tab.texts(css("dialog small, dialog .badge")) == [
      "23 spaces free",
      "It's open until Sat, Mar 20 anyway. You'd open it 3 days sooner.",
      "Suggested",
      "23 spaces free",
      "It would be sealed 17 days later.",
    ]
    tab.click("Choose box 3")
    expect box_numbered(ann, 3).things.size == 2 and tab.count(css("dialog")) == 0
  })
}

test "a box that's ready to seal is delayed only by the days from today" with test_tabs {
  play(() => {
    (ann, _) = with_held_kitchen()
    _ = add_thing(ann, add_box(ann, "Books"), "Atlas", dates(1, 21))
    wait(24h * 17)
    (name, effect) = each(
      ("Kettle", "It would be sealed 1 day later."),
      ("Wok", "It could still be sealed today."),
    )

    tab = ann.open_tab("/boxes/1")
    list_other_boxes(tab, name)
    expect tab.texts(css("dialog .effect"))[1] == effect
    tab.click("Choose box 3")
    expect box_numbered(ann, 3).things.size == 2
  })
}

test "someone is warned before their thing holds up a box, and can't move another's"
    with test_tabs {
  play(() => {
    tab = housemate(with_held_kitchen().0, "Cy").open_tab("/boxes/1")
    expect tab.is_visible("Ask Ann to move it") and not tab.is_visible("Move Kettle to box 2")
    tab.type("Last day I need it", "2027-03-19")
    expect tab.count(css(".alert")) == 0
    tab.click("Until we go")
    expect tab.is_visible("That keeps this box open 1 day longer.")
  })
}

test "two boxes with as many days to gain are each offered the other" with test_tabs {
  play(() => {
    ann = organizer("Ann")
    (kitchen, toys) = (add_box(ann, "Kitchen"), add_box(ann, "Toys"))
    _ = add_thing(ann, kitchen, "Wok", dates(4, 25))
    _ = add_thing(ann, kitchen, "Kettle", dates(14, 21))
    _ = add_thing(ann, toys, "Lego", dates(1, 25))
    _ = add_thing(ann, toys, "Bear", dates(14, 21))
    wait(72h)
    tab = ann.open_tab("/")
    expect tab.texts(css(".gain")) == ["10 days sooner", "10 days sooner"]
    expect tab.is_visible("Move Bear to box 1")
    expect tab.is_visible("Move Kettle to box 2")
  })
}

test "two people can't swap two boxes' late things, which would help neither" {
  play(() => {
    (ann, bo) = with_held_kitchen()
    (toys, tools) = (add_box(ann, "Toys"), add_box(ann, "Tools"))
    _ = (add_thing(ann, toys, "Lego", dates(5, 25)), add_thing(ann, tools, "Saw", dates(5, 25)))
    bear = add_thing(bo, toys, "Bear", dates(19, 21))
    drill = add_thing(ann, tools, "Drill", dates(19, 21))
    replies = race([
      bo.new_call(Server.things.move(bear, toys, tools)),
      ann.new_call(Server.things.move(drill, tools, toys)),
    ])
    expect count_saved(replies) == 1
  })
}

test "boxes for the same room are offered first, and one with no space can't be chosen"
    with test_tabs {
  play(() => {
    ann = organizer("Ann")
    pots = add_box(ann, "Pots", "Kitchen")
    _ = add_thing(ann, pots, "Wok", dates(8, 25))
    _ = add_thing(ann, pots, "Kettle", dates(18, 21), size: :medium)
    _ = add_thing(ann, add_box(ann, "Linen", "Bathroom"), "Towels", dates(20, 20))
    _ = add_thing(ann, add_box(ann, "Cups", " kitchen"), "Mugs", dates(19, 23))
    _ = add_box(ann, "Spare", "Kitchen")
    pans = add_box(ann, "Pans", "Kitchen", size: :small)
    for name in ["Big pan", "Roaster"] {
      _ = add_thing(ann, pans, name, dates(20, 20), size: :large)
    }

    tab = ann.open_tab("/")
    expect tab.texts(css(".advice p > *"))[2..4] == ["Box 3 · Cups", "kitchen · 23 spaces free"]
    expect tab.is_visible("Move Kettle to box 3")
    tab.visit("/boxes/1")
    list_other_boxes(tab, "Kettle")
    expect tab.texts(css("dialog small, dialog .badge")) == [
      "kitchen · 23 spaces free",
      "It's open until Fri, Mar 19 anyway. You'd open it 2 days sooner.",
      "Suggested",
      "Kitchen · 24 spaces free",
      "It's still empty.",
      "Suggested",
      "Bathroom · 23 spaces free",
      "It's open until Sat, Mar 20 anyway.",
      "Suggested",
      "Kitchen · 0 spaces free",
      "It's open until Sat, Mar 20 anyway.",
      "No space",
    ]
    expect [2, 3, 4, 5].map(n => tab.is_disabled("Choose box {n}")) == [false, false, false, true]
  })
}

test "an unmeasured box is offered with just its room" with test_tabs {
  play(() => {
    (ann, _) = with_held_kitchen()
    _ = add_thing(ann, add_box(ann, "Sack", "Hall", size: :unmeasured), "Coat", dates(20, 20))
    expect ann.open_tab("/").texts(css(".room-and-space")) == ["Hall"]
  })
}

test "a box isn't passed over for one that's too full to be helped" with test_tabs {
  play(() => {
    ann = organizer("Ann")
    (bedding, camping) = (add_box(ann, "Bedding"), add_box(ann, "Camping", size: :small))
    _ = add_thing(ann, bedding, "Novels", dates(2, 22))
    _ = add_thing(ann, bedding, "Duvet", dates(18, 22), size: :large)
    _ = add_thing(ann, camping, "Tent", dates(15, 22), size: :large)
    _ = add_thing(ann, camping, "Torch", dates(18, 22))
    tab = ann.open_tab("/")
    expect tab.is_visible("Move Torch to box 1") and not tab.is_visible("Move Duvet to box 2")
    expect tab.has_text(css(".advice", showing: "Duvet"), "The later boxes are too full.")
    expect tab.texts(css(".holdup h3 a, .gain"))
      == ["Box 2 · Camping", "3 days sooner", "Box 1 · Bedding", "16 days sooner"]

    _ = ann.send(Server.boxes.resize(camping, Edit.of(BoxSize.small, :medium)))
    wait(4s)
    expect tab.is_visible("Move Duvet to box 2") and not tab.is_visible("Move Torch to box 1")
    expect tab.has_text(css(".advice", showing: "Torch"), "No later box suits it.")
    expect tab.texts(css(".holdup h3 a")) == ["Box 1 · Bedding", "Box 2 · Camping"]
  })
}
