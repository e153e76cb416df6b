// The sizes of things and boxes, and what fits.
import test_tabs { BrowserTab, css }
import server/scenarios
import ./family { add_box, add_thing, box_numbered, dates, organizer }
import ./main { play }

with scenarios

fn space_used(tab: BrowserTab) -> List<Text> { tab.texts(css(".space-used")) }

fn add_on_page(tab: BrowserTab, name: Str, size: Str) {
  tab.type("What is it?", name)
  tab.type("Size", size)
  for button in ["Until we go", "First night", "Add to box 1"] { tab.click(button) }
}

test "forms start at a medium box and a small thing, and go back to those" with test_tabs {
  play(() => {
    ann = organizer("Ann")
    tab = ann.open_tab("/boxes")
    for size in ["small", "medium", "large", "unmeasured"] {
      expect tab.value("Box size") == "medium"
      tab.type("New box", "Odds and ends")
      tab.type("Box size", size)
      tab.click("Add box")
    }

    expect space_used(tab)
      == ["0 of 12 spaces used", "0 of 24 spaces used", "0 of 36 spaces used", "0 spaces used"]
    tab.visit("/boxes/1")
    for (name, size) in [("Duvet", "large"), ("Lamp", "medium"), ("Sock", "small")] {
      expect tab.value("Size") == "small"
      add_on_page(tab, name, size)
    }

    expect box_numbered(ann, 1).things.map(it => it.size) == [:large, :medium, :small]
  })
}

test "a box's screen and its card say how full it is, with a bar if it's measured" with test_tabs {
  play(() => {
    ann = organizer("Ann")
    (bedding, sack) =
      (add_box(ann, "Bedding", size: :small), add_box(ann, "Sack", size: :unmeasured))
    _ = add_thing(ann, bedding, "Duvet", dates(19, 21), size: :large)
    _ = add_thing(ann, bedding, "Lamp", dates(18, 21), size: :medium)
    _ = add_thing(ann, sack, "Sock", dates(5, 21))

    tab = ann.open_tab("/boxes")
    expect space_used(tab) == ["9 of 12 spaces used", "1 space used"]
    expect tab.count(css("progress")) == 1
    tab.visit("/boxes/1")
    expect space_used(tab) == ["9 of 12 spaces used"]
    expect (tab.attribute(css("progress"), "value"), tab.attribute(css("progress"), "max"))
      == ("9", "12")
    expect tab.texts(css(".thing h3, .thing .size"))
      == ["Duvet", "Large · 6 spaces", "Lamp", "Medium · 3 spaces"]
    tab.visit("/boxes/2")
    expect space_used(tab) == ["1 space used"] and tab.count(css("progress")) == 0
  })
}
