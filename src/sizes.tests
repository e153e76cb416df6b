// The sizes of things and boxes, and what fits.
import calls { Edit }
import test_tabs { BrowserTab, css }
import server/scenarios { TestClient, wait }
import ../share/space { BoxSize, ThingSize }
import ./boxes
import ./family {
  add_box, add_thing, adding, box_numbered, dates, dates_on, housemate, list_other_boxes, organizer,
  seal_box, set_dates, set_moving_day, thing_named, unpack_box,
}
import ./main { play }
import ./meanwhile { count_saved, press_despite, race }
import ./things

with scenarios

fn space_used(tab: BrowserTab) -> List<Text> { tab.texts(css(".space-used")) }

fn add_on_page(tab: BrowserTab, name: Str, size: Str) {
  tab.type("What is it?", name)
  tab.type("Size", size)
  for button in ["Until we go", "First night", "Add to box 1"] { tab.click(button) }
}

test "forms start at a medium box and a small thing, and go back to those" with test_tabs {
  play(() => {
    ann = organizer("Ann")
    tab = ann.open_tab("/boxes")
    for size in ["small", "medium", "large", "unmeasured"] {
      expect tab.value("Box size") == "medium"
      tab.type("New box", "Odds and ends")
      tab.type("Box size", size)
      tab.click("Add box")
    }

    expect space_used(tab)
      == ["0 of 12 spaces used", "0 of 24 spaces used", "0 of 36 spaces used", "0 spaces used"]
    tab.visit("/boxes/1")
    for (name, size) in [("Duvet", "large"), ("Lamp", "medium"), ("Sock", "small")] {
      expect tab.value("Size") == "small"
      add_on_page(tab, name, size)
    }

    expect box_numbered(ann, 1).things.map(it => it.size) == [:large, :medium, :small]
  })
}

test "a box's screen and its card say how full it is, with a bar if it's measured" with test_tabs {
  play(() => {
    ann = organizer("Ann")
    (bedding, sack) =
      (add_box(ann, "Bedding", size: :small), add_box(ann, "Sack", size: :unmeasured))
    _ = add_thing(ann, bedding, "Duvet", dates(19, 21), size: :large)
    _ = add_thing(ann, bedding, "Lamp", dates(18, 21), size: :medium)
    _ = add_thing(ann, sack, "Sock", dates(5, 21))

    tab = ann.open_tab("/boxes")
    expect space_used(tab) == ["9 of 12 spaces used", "1 space used"]
    expect tab.count(css("progress")) == 1
    tab.visit("/boxes/1")
    expect space_used(tab) == ["9 of 12 spaces used"]
    expect (tab.attribute(css("progress"), "value"), tab.attribute(css("progress"), "max"))
      == ("9", "12")
    expect tab.texts(css(".thing h3, .thing .size"))
      == ["Duvet", "Large · 6 spaces", "Lamp", "Medium · 3 spaces"]
    tab.visit("/boxes/2")
    expect space_used(tab) == ["1 space used"] and tab.count(css("progress")) == 0
  })
}

fn lack(box_number: Int, spaces: Str) -> Text {
  "That would overfill box {box_number}, for lack of {spaces}."
}

// Returns Ann and Bo, and the id of a small box that has one space left.
fn with_bedding() -> (TestClient, TestClient, Text) {
  ann = organizer("Ann")
  (bo, box_id) = (housemate(ann, "Bo"), add_box(ann, "Bedding", size: :small))
  _ = add_thing(ann, box_id, "Duvet", dates(8, 25), size: :large)
  _ = add_thing(ann, box_id, "Lamp", dates(8, 25), size: :medium)
  for name in ["Sock", "Hat"] { _ = add_thing(ann, box_id, name, dates(8, 25)) }
  (ann, bo, box_id)
}

test "a thing that doesn't fit is refused with what's lacking, and an exact fit is fine"
    with test_tabs {
  play(() => {
    tab = with_bedding().0.open_tab("/boxes/1")
    expect space_used(tab) == ["11 of 12 spaces used"]
    add_on_page(tab, "Kettle", "medium")
    expect tab.is_visible(lack(1, "2 spaces")) and space_used(tab) == ["11 of 12 spaces used"]
    add_on_page(tab, "Kettle", "small")
    expect space_used(tab) == ["12 of 12 spaces used"]
    add_on_page(tab, "Spoon", "small")
    expect tab.is_visible(lack(1, "1 space"))
  })
}

test "of those who want the last space at the same moment, just one gets it" {
  play(() => {
    (ann, bo, box_id) = with_bedding()
    spare = add_box(ann, "Spare")
    cup = add_thing(bo, spare, "Cup", dates(8, 25))
    bos = each(adding(box_id, "Cap", dates(8, 25)), Server.things.move(cup, spare, box_id))
    replies = race([ann.new_call(adding(box_id, "Belt", dates(8, 25))), bo.new_call(bos)])
    expect count_saved(replies) == 1
    expect replies.count(reply => reply.contains(lack(1, "1 space"))) == 1
    expect box_numbered(ann, 1).things.size == 5
  })
}

test "a move, or its Undo, is refused if the space has gone" with test_tabs {
  is_undo = each(false, true)
  play(() => {
    (ann, bo, box_id) = with_bedding()
    spare = add_box(ann, "Spare", size: :small)
    _ = add_thing(bo, spare, "Vase", dates(8, 25), size: :medium)
    tab = ann.open_tab("/boxes/1")
    list_other_boxes(tab, "Duvet")
    if is_undo { tab.click("Choose box 2") }
    press_despite(tab, if is_undo { "Undo" } else { "Choose box 2" }, :on_its_way, () => {
      _ = add_thing(bo, if is_undo { box_id } else { spare }, "Rug", dates(8, 25), size: :large)
    })

    refusal = if is_undo { lack(1, "5 spaces") } else { lack(2, "3 spaces") }
    expect tab.has_text(css("body"), refusal)
    expect box_numbered(ann, 2).things.any(it => it.name == "Duvet") == is_undo
  })
}

test "the Undo of one move is refused as that move would be" with test_tabs {
  play(() => {
    ann = organizer("Ann")
    (bo, bedding) = (housemate(ann, "Bo"), add_box(ann, "Bedding", size: :small))
    _ = add_thing(ann, bedding, "Duvet", dates(18, 25), size: :large)
    _ = add_thing(ann, bedding, "Sheets", dates(8, 25))
    _ = add_box(ann, "Spare")
    tab = ann.open_tab("/boxes/1")
    tab.click("Move Duvet to box 2")
    press_despite(tab, "Undo", :before_page_hears, () => {
      _ = add_thing(bo, bedding, "Rug", dates(8, 25), size: :large)
    })

    expect tab.is_visible(lack(1, "1 space"))
      and not tab.has_text(css("body"), "Nothing was moved.")
    expect box_numbered(ann, 2).things.map(it => it.name) == ["Duvet"]
  })
}

fn open_size_form(tab: BrowserTab, menu: Str, size: Str) {
  for button in ["More for {menu}", "Change size"] { tab.click(button) }
  tab.type(css("dialog select"), size)
}

fn resize(tab: BrowserTab, menu: Str, size: Str) {
  open_size_form(tab, menu, size)
  tab.click("Save")
}

test "neither size can change so as to overfill the box" with test_tabs {
  play(() => {
    (ann, bo, box_id) = with_bedding()
    _ = add_thing(bo, box_id, "Cap", dates(8, 25))
    tab = ann.open_tab("/boxes/1")
    resize(tab, "Lamp", "large")
    expect tab.is_visible(lack(1, "3 spaces")) and space_used(tab) == ["12 of 12 spaces used"]
    tab.click("Cancel")

    resize(tab, "this box", "medium")
    resize(tab, "Lamp", "large")
    expect space_used(tab) == ["15 of 24 spaces used"]
    resize(tab, "this box", "small")
    expect tab.is_visible(lack(1, "3 spaces"))
    tab.click("Cancel")

    resize(tab, "Duvet", "medium")
    resize(tab, "this box", "small")
    expect space_used(tab) == ["12 of 12 spaces used"]
  })
}

test "a box's size form says what's in it, and forgets a choice that was canceled" with test_tabs {
  play(() => {
    ann = organizer("Ann")
    pots = add_box(ann, "Pots")
    _ = add_thing(ann, pots, "Wok", dates(8, 25), size: :medium)
    _ = add_thing(ann, pots, "Mug", dates(8, 25))
    tab = ann.open_tab("/boxes/1")
    open_size_form(tab, "this box", "large")
    expect tab.is_visible("What's in it takes 4 spaces.")
    for button in ["Cancel", "More for this box", "Change size"] { tab.click(button) }
    expect space_used(tab) == ["4 of 24 spaces used"] and tab.value("Box size") == "medium"
  })
}

test "only the organizer resizes a box, and whoever may move a thing resizes that" with test_tabs {
  play(() => {
    ann = organizer("Ann")
    (bo, box_id) = (housemate(ann, "Bo"), add_box(ann, "Books"))
    atlas = add_thing(ann, box_id, "Atlas", dates(1, 22))
    tab = bo.open_tab("/boxes/1")
    expect not tab.is_visible("More for this box") and not tab.is_visible("More for Atlas")
    expect bo.send(Server.boxes.resize(box_id, Edit.of(BoxSize.medium, :large))) fails e
      and e.message == "Only Ann can change a box's size."
    expect bo.send(Server.things.resize(atlas, Edit.of(ThingSize.small, :medium))) fails e
      and e.message == "Only the organizer, or someone who needs it, can resize that."

    set_dates(bo, "Atlas", dates(1, 22))
    wait(4s)
    resize(tab, "Atlas", "medium")
    expect space_used(tab) == ["3 of 24 spaces used"]
    expect dates_on(ann, "Atlas") == [dates(1, 22), dates(1, 22)]
  })
}

test "neither size changes once the box is sealed or unpacked, though its name can" with test_tabs {
  (menu, is_unpacked) = (each("Atlas", "this box"), each(false, true))
  play(() => {
    ann = organizer("Ann")
    (bo, box_id) = (housemate(ann, "Bo"), add_box(ann, "Books"))
    _ = add_thing(ann, box_id, "Atlas", dates(1, 22), size: :medium)
    tab = ann.open_tab("/boxes/1")
    open_size_form(tab, menu, "large")
    press_despite(tab, "Save", :after_page_hears, () => {
      if is_unpacked { set_moving_day(ann, 1) }
      seal_box(bo, 1)
      if is_unpacked { unpack_box(bo, 1) }
    })

    expect tab.has_text(css("dialog"), "Box 1 has been sealed, so ")
    expect space_used(tab) == ["3 of 24 spaces used"]

    for button in ["Cancel", "More for this box"] { tab.click(button) }
    expect not tab.is_visible("Change size") and not tab.is_visible("More for Atlas")
    tab.click("Rename box")
    tab.type("Name", "Maps")
    tab.click("Save")
    expect tab.is_visible("Box 1 · Maps") and space_used(tab) == ["3 of 24 spaces used"]
  })
}

test "a box can't shrink while what's in it grows, if both wouldn't fit" {
  play(() => {
    ann = organizer("Ann")
    (bo, box_id) = (housemate(ann, "Bo"), add_box(ann, "Bedding"))
    for name in ["Duvet", "Quilt"] { _ = add_thing(bo, box_id, name, dates(8, 25), size: :large) }
    _ = bo.send(
      Server.things.resize(thing_named(bo, "Quilt").id, Edit.of(ThingSize.large, :medium))
    )
    lamp = add_thing(bo, box_id, "Lamp", dates(8, 25))
    replies = race([
      ann.new_call(Server.boxes.resize(box_id, Edit.of(BoxSize.medium, :small))),
      bo.new_call(Server.things.resize(lamp, Edit.of(ThingSize.small, :large))),
    ])
    expect count_saved(replies) == 1
    expect replies.count(reply => reply.contains(lack(1, "3 spaces"))) == 1
  })
}
