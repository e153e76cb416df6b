// The sizes of things and boxes, and what fits.
import tasks
import test_tabs { BrowserTab, css }
import server/scenarios { TestClient, wait }
import ./family { add_box, add_thing, adding, box_numbered, dates, housemate, organizer }
import ./main { play }
import ./things

with scenarios

fn space_used(tab: BrowserTab) -> List<Text> { tab.texts(css(".space-used")) }

fn add_on_page(tab: BrowserTab, name: Str, size: Str) {
  tab.type("What is it?", name)
  tab.type("Size", size)
  for button in ["Until we go", "First night", "Add to box 1"] { tab.click(button) }
}

test "forms start at a medium box and a small thing, and go back to those" with test_tabs {
  play(() => {
    ann = organizer("Ann")
    tab = ann.open_tab("/boxes")
    for size in ["small", "medium", "large", "unmeasured"] {
      expect tab.value("Box size") == "medium"
      tab.type("New box", "Odds and ends")
      tab.type("Box size", size)
      tab.click("Add box")
    }

    expect space_used(tab)
      == ["0 of 12 spaces used", "0 of 24 spaces used", "0 of 36 spaces used", "0 spaces used"]
    tab.visit("/boxes/1")
    for (name, size) in [("Duvet", "large"), ("Lamp", "medium"), ("Sock", "small")] {
      expect tab.value("Size") == "small"
      add_on_page(tab, name, size)
    }

    expect box_numbered(ann, 1).things.map(it => it.size) == [:large, :medium, :small]
  })
}

test "a box's screen and its card say how full it is, with a bar if it's measured" with test_tabs {
  play(() => {
    ann = organizer("Ann")
    (bedding, sack) =
      (add_box(ann, "Bedding", size: :small), add_box(ann, "Sack", size: :unmeasured))
    _ = add_thing(ann, bedding, "Duvet", dates(19, 21), size: :large)
    _ = add_thing(ann, bedding, "Lamp", dates(18, 21), size: :medium)
    _ = add_thing(ann, sack, "Sock", dates(5, 21))

    tab = ann.open_tab("/boxes")
    expect space_used(tab) == ["9 of 12 spaces used", "1 space used"]
    expect tab.count(css("progress")) == 1
    tab.visit("/boxes/1")
    expect space_used(tab) == ["9 of 12 spaces used"]
    expect (tab.attribute(css("progress"), "value"), tab.attribute(css("progress"), "max"))
      == ("9", "12")
    expect tab.texts(css(".thing h3, .thing .size"))
      == ["Duvet", "Large · 6 spaces", "Lamp", "Medium · 3 spaces"]
    tab.visit("/boxes/2")
    expect space_used(tab) == ["1 space used"] and tab.count(css("progress")) == 0
  })
}

fn lack(box_number: Int, spaces: Str) -> Text {
  "That would overfill box {box_number}, for lack of {spaces}."
}

// Returns Ann and Bo, and the id of a small box that has one space left.
fn with_bedding() -> (TestClient, TestClient, Text) {
  ann = organizer("Ann")
  (bo, box_id) = (housemate(ann, "Bo"), add_box(ann, "Bedding", size: :small))
  _ = add_thing(ann, box_id, "Duvet", dates(8, 25), size: :large)
  _ = add_thing(ann, box_id, "Lamp", dates(8, 25), size: :medium)
  for name in ["Sock", "Hat"] { _ = add_thing(ann, box_id, name, dates(8, 25)) }
  (ann, bo, box_id)
}

test "a thing that doesn't fit is refused with what's lacking, and an exact fit is fine"
    with test_tabs {
  play(() => {
    tab = with_bedding().0.open_tab("/boxes/1")
    expect space_used(tab) == ["11 of 12 spaces used"]
    add_on_page(tab, "Kettle", "medium")
    expect tab.is_visible(lack(1, "2 spaces")) and space_used(tab) == ["11 of 12 spaces used"]
    add_on_page(tab, "Kettle", "small")
    expect space_used(tab) == ["12 of 12 spaces used"]
    add_on_page(tab, "Spoon", "small")
    expect tab.is_visible(lack(1, "1 space"))
  })
}

test "of those who want the last space at the same moment, just one gets it" {
  play(() => {
    (ann, bo, box_id) = with_bedding()
    spare = add_box(ann, "Spare")
    cup = add_thing(bo, spare, "Cup", dates(8, 25))
    bos = each(adding(box_id, "Cap", dates(8, 25)), Server.things.move(cup, spare, box_id))
    racing = [(copy ann, adding(box_id, "Belt", dates(8, 25))), (copy bo, bos)]
    replies = simulate(only: [], () => tasks.map_index(2, i => racing[i].0.post_call(racing[i].1)))
    expect replies.count(reply => reply.status() == 200) == 1
    expect replies.count(reply => reply.contains(lack(1, "1 space"))) == 1
    expect box_numbered(ann, 1).things.size == 5
  })
}

test "a move, or its Undo, is refused if the space has gone" with test_tabs {
  is_undo = each(false, true)
  play(() => {
    (ann, bo, box_id) = with_bedding()
    spare = add_box(ann, "Spare", size: :small)
    _ = add_thing(bo, spare, "Vase", dates(8, 25), size: :medium)
    tab = ann.open_tab("/boxes/1")
    for button in ["More for Duvet", "Move to another box"] { tab.click(button) }
    if is_undo { tab.click("Choose box 2") }
    tab.set_network(:late_request(2s))
    tab.click(if is_undo { "Undo" } else { "Choose box 2" })
    _ = add_thing(bo, if is_undo { box_id } else { spare }, "Rug", dates(8, 25), size: :large)

    wait(5s)
    refusal = if is_undo { lack(1, "5 spaces") } else { lack(2, "3 spaces") }
    expect tab.has_text(css("body"), refusal)
    expect box_numbered(ann, 2).things.any(it => it.name == "Duvet") == is_undo
  })
}
