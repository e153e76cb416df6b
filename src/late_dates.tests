// A thing may be renamed while someone's dates for it are being typed, or are on their way.
import calls { Edit, Seen }
import test_tabs { BrowserTab, css }
import server/scenarios { TestClient, wait }
import ./family {
  add_box, add_thing, dates, dates_on, housemate, march, organizer, set_dates, box_numbered,
}
import ./main { play }
import ./meanwhile { Timing, count_saved, press_despite, race }
import ./needs
import ./things

with scenarios

// Returns Ann, Bo and the id of his kettle, which is in box 1.
fn with_bos_kettle() -> (TestClient, TestClient, Text) {
  ann = organizer("Ann")
  bo = housemate(ann, "Bo")
  id = add_thing(bo, add_box(ann, "Kitchen"), "Kettle", dates(8, 25))
  (ann, bo, id)
}

fn enter_dates(tab: BrowserTab, name: Str) {
  tab.click("I need it too: {name}")
  tab.type("Last day I need it", "2027-03-18")
  tab.type("First day I want it back", "2027-03-21")
}

test "dates aren't saved on a thing that was renamed after their form was opened" with test_tabs {
  timing = each(Timing.all)
  play(() => {
    (ann, bo, id) = with_bos_kettle()
    tab = ann.open_tab("/boxes/1")
    enter_dates(tab, "Kettle")
    press_despite(tab, "Save", timing, () => {
      _ = bo.send(Server.things.rename(id, Edit.of("Kettle", "Old socks")))
    })

    expect dates_on(ann, "Old socks") == [dates(8, 25)]
    expect tab.has_text(css("dialog"), "That has been renamed “Old socks”.")

    // Pressing again doesn't get it through.
    wait(5s)
    tab.click("Save")
    expect dates_on(ann, "Old socks") == [dates(8, 25)]
    expect tab.texts(css("dialog h2")) == ["Kettle"]

    tab.click("Cancel")
    enter_dates(tab, "Old socks")
    tab.click("Save")
    expect dates_on(ann, "Old socks") == [dates(18, 21), dates(8, 25)]
  })
}

test "dates are saved though someone else has just changed their own" with test_tabs {
  timing = each(Timing.all)
  play(() => {
    (ann, bo, _) = with_bos_kettle()
    tab = ann.open_tab("/boxes/1")
    enter_dates(tab, "Kettle")
    press_despite(tab, "Save", timing, () => set_dates(bo, "Kettle", dates(9, 25)))
    expect dates_on(ann, "Kettle") == [dates(18, 21), dates(9, 25)]
  })
}

test "of a rename and someone else's dates, sent together, just one is saved" {
  play(() => {
    (ann, bo, id) = with_bos_kettle()
    renaming = Server.things.rename(id, Edit.of("Kettle", "Old socks"))
    dating = Server.needs.set(
      id,
      Seen.of("Kettle"),
      Seen.of(march(20)),
      Edit.of(dates(20, 20), dates(18, 21)),
    )
    replies = race([ann.new_call(dating), bo.new_call(renaming)])
    thing = copy box_numbered(ann, 1).things[0]
    expect count_saved(replies) == 1
    expect thing.name == if thing.needs.size == 2 { "Kettle" } else { "Old socks" }
  })
}
