// "Move all" and its Undo, through the page.
import calls { Edit, Seen }
import test_tabs { BrowserTab, css }
import server/scenarios { TestClient, wait }
import ../share/space { BoxSize }
import ./boxes
import ./family { add_box, add_thing, box_numbered, dates, set_dates }
import ./main { play }
import ./meanwhile { Timing, let_pages_hear, press_despite }
import ./things
import ./together { as_moved, as_packed, contents, with_garage }

with scenarios

fn move_all(tab: BrowserTab) {
  for button in ["Move all 3", "Move them"] { tab.click(button) }
}

fn routes(tab: BrowserTab) -> List<Text> { tab.texts(css("dialog .route")) }

test "every thing's place is shown before anything moves, and one Undo brings them back"
    with test_tabs {
  screen = each("/", "/boxes/1")
  play(() => {
    (ann, bo) = with_garage()
    bos = bo.open_tab(screen)
    expect bos.is_visible("Move Drill to box 2") and not bos.is_visible("Move all 3")

    tab = ann.open_tab(screen)
    tab.click("Move all 3")
    expect tab.texts(css("dialog .route, dialog small, dialog p")) == [
      "Vise goes to box 2 · Garden",
      "Garage · 8 spaces free",
      "It's open until Sat, Mar 20 anyway.",
      "Drill goes to box 3 · Spare",
      "Garage · 24 spaces free",
      "It's still empty.",
      "Pliers goes to box 2 · Garden",
      "Garage · 8 spaces free",
      "It's open until Sat, Mar 20 anyway.",
      "No box would be opened any sooner.",
    ]
    tab.click("Cancel")
    expect contents(ann) == as_packed

    move_all(tab)
    expect contents(ann) == as_moved and tab.is_visible("3 things moved out of box 1")
    bos.visit("/boxes")
    expect bos.texts(css(".carton dd, .space-used")) == [
      "Thu, Mar 11", "Mon, Mar 29", "1 of 24 spaces used",
      "Sat, Mar 20", "Thu, Mar 25", "11 of 12 spaces used",
      "Mon, Mar 15", "Wed, Mar 24", "3 of 24 spaces used",
    ]
    tab.click("Undo")
    expect contents(ann) == as_packed
  })
}

test "a thing that has a box opened sooner says by how much, and may do that" with test_tabs {
  play(() => {
    (ann, _) = with_garage()
    set_dates(ann, "Pliers", dates(15, 23))
    tab = ann.open_tab("/")
    tab.click("Move all 3")
    expect tab.texts(css("dialog .effect"))[2]
      == "It's open until Sat, Mar 20 anyway. You'd open it 2 days sooner."
    expect not tab.is_visible("No box would be opened any sooner.")
    tab.click("Move them")
    expect contents(ann) == as_moved
  })
}

test "it's refused if the things no longer fit together, whether or not the page has heard"
    with test_tabs {
  timing = each(Timing.on_its_way, :after_page_hears)
  play(() => {
    (ann, bo) = with_garage()
    tab = ann.open_tab("/")
    tab.click("Move all 3")
    shown = routes(tab)
    press_despite(tab, "Move them", timing, () => {
      for name in ["Twine", "Seeds"] {
        _ = add_thing(bo, box_numbered(bo, 2).id, name, dates(20, 25))
      }

      if timing is :after_page_hears {
        let_pages_hear()
        expect routes(tab) == shown
      }
    })

    expect tab.has_text(
      css("body"),
      "Nothing was moved. That would overfill box 2, for lack of 1 space.",
    )
    expect contents(ann)[0] == as_packed[0] and not tab.is_visible("Undo")
  })
}

test "Undo brings none back if they don't all fit" with test_tabs {
  play(() => {
    (ann, bo) = with_garage()
    tab = ann.open_tab("/")
    move_all(tab)
    for name in ["Anvil", "Lathe", "Bench"] {
      _ = add_thing(bo, box_numbered(bo, 1).id, name, dates(11, 29), size: :large)
    }

    tab.click("Undo")
    expect tab.has_text(
      css("body"),
      "Nothing was moved. That would overfill box 1, for lack of 5 spaces.",
    )
    expect contents(ann)[1..] == as_moved[1..]
  })
}

// Together they held box 1 open 4 days longer, and had it opened 5 days sooner.
test "Undo may cost the first box as many days as the things together did, and no more"
    with test_tabs {
  (name, changed, comes_back) = each(
    ("Vise", dates(15, 24), true),
    ("Vise", dates(15, 23), false),
    ("Vise", dates(16, 30), false),
    ("Saw", dates(10, 29), false),
    ("Saw", dates(11, 30), false),
    ("Saw", dates(12, 28), true),
  )
  play(() => {
    (ann, _) = with_garage()
    tab = ann.open_tab("/")
    move_all(tab)
    set_dates(ann, name, changed)
    tab.click("Undo")
    expect contents(ann) == if comes_back { as_packed } else { as_moved }
  })
}

test "Undo allows for a change that came while the list was being read" with test_tabs {
  play(() => {
    (ann, _) = with_garage()
    tab = ann.open_tab("/")
    tab.click("Move all 3")
    press_despite(tab, "Move them", :after_page_hears, () => set_dates(ann, "Saw", dates(2, 31)))
    tab.click("Undo")
    expect contents(ann) == as_packed and not tab.has_text(css("body"), "Nothing was moved.")
  })
}

fn without_garden() -> TestClient {
  (ann, _) = with_garage()
  garden = box_numbered(ann, 2)
  for thing in garden.things {
    ann.send(Server.things.remove(thing.id, Seen.of(thing.name)))
  }

  ann.send(Server.boxes.remove(garden.id))
  ann
}

test "things that are wanted back on different days can all go to one empty box" with test_tabs {
  play(() => {
    tab = without_garden().open_tab("/")
    tab.click("Move all 3")
    expect routes(tab) == ["Vise", "Drill", "Pliers"].map(name => "{name} goes to box 3 · Spare")
    expect tab.is_visible("No box would be opened any sooner.")
    tab.click("Move them")
    tab.visit("/boxes/3")
    expect tab.texts(css(".stats dd")) == ["Mon, Mar 15", "in 14 days", "Wed, Mar 24", "in 23 days"]
  })
}

test "it isn't offered if the things fit only singly, or for one thing" with test_tabs {
  play(() => {
    ann = without_garden()
    spare = box_numbered(ann, 3).id
    _ = ann.send(Server.boxes.resize(spare, Edit.of(BoxSize.medium, :small)))
    _ = add_thing(ann, spare, "Rake", dates(20, 25), size: :medium)
    tab = ann.open_tab("/boxes/1")
    expect tab.texts(css(".holdup button")) == ["Move it", "Move it", "Move it"]
    tab.click("Move Vise to box 3")
    expect tab.texts(css(".holdup button")) == ["Move it", "Move it"]
    wait(3s)
    tab.click("Move Drill to box 3")
    _ = add_box(ann, "Another")
    wait(4s)
    expect tab.texts(css(".holdup button")) == ["Move it"]
  })
}
