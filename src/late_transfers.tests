// A move may arrive after someone else has changed the plan that it was chosen from.
import test_tabs { BrowserTab, css }
import server/scenarios { TestClient }
import ./family {
  add_box, add_thing, box_numbered, dates, housemate, list_other_boxes, move_on_page, organizer,
  set_dates,
}
import ./main { play }
import ./meanwhile { press_despite }

with scenarios

// The last day of March that Bo needs each thing, or else that he moves the kettle to box 3.
type Meanwhile = redates(wok: Int, kettle: Int, atlas: Int) | moves_it

fn any_change() -> Meanwhile {
  if each(true, false) { return :moves_it }
  (wok, atlas) = each((5, 13), (6, 12), (7, 11))
  :redates(wok, each(14, 15, 16), atlas)
}

// Gets as far as the button that moves the kettle from box 1 to box 2, or undoes that, and names
// it.
fn reach_button(tab: BrowserTab, is_undo: Bool) -> Text {
  list_other_boxes(tab, "Kettle")
  if not is_undo { return "Choose box 2" }
  tab.click("Choose box 2")
  "Undo"
}

fn has_kettle(client: TestClient, number: Int) -> Bool {
  box_numbered(client, number).things.any(thing => thing.name == "Kettle")
}

test "a move is refused if it would now open the other box sooner than was shown" with test_tabs {
  (lamp_wanted, ends_in) = each((31, 2), (21, 3))
  play(() => {
    ann = organizer("Ann")
    bo = housemate(ann, "Bo")
    _ = add_box(ann, "Spare")
    _ = add_thing(ann, add_box(ann, "Kitchen"), "Kettle", dates(19, 21))
    _ = add_thing(bo, add_box(ann, "Lights"), "Lamp", dates(19, 22))
    tab = ann.open_tab("/boxes/2")
    list_other_boxes(tab, "Kettle")
    expect tab.has_text(css("dialog"), "You'd open it 1 day sooner.")

    press_despite(tab, "Choose box 3", :on_its_way, () => {
      set_dates(bo, "Lamp", dates(19, lamp_wanted))
    })

    expect has_kettle(ann, ends_in)
    expect tab.has_text(css("body"), "you'd now open box 3 sooner than you agreed to.")
      == (ends_in == 2)
  })
}

test "a move or its Undo is saved just if the thing is where it was, and it costs no more"
    with test_tabs {
  set_time_limit(120s)
  (is_undo, change) = (each(false, true), any_change())
  play(() => {
    ann = organizer("Ann")
    (bo, kitchen) = (housemate(ann, "Bo"), add_box(ann, "Kitchen"))
    _ = add_thing(bo, kitchen, "Wok", dates(6, 21))
    _ = add_thing(bo, kitchen, "Kettle", dates(15, 21))
    _ = add_thing(bo, add_box(ann, "Books"), "Atlas", dates(12, 21))
    _ = add_box(ann, "Spare")

    // Ann has seen that the kettle costs box 1 nine days, and would cost box 2 three.
    (source, target, days_agreed) = if is_undo { (2, 1, 9) } else { (1, 2, 3) }
    tab = ann.open_tab("/boxes/1")
    ends_in = press_despite(tab, reach_button(tab, is_undo), :on_its_way, () => match change {
      :moves_it => {
        move_on_page(bo.open_tab("/boxes/{source}"), "Kettle", 3)
        3
      }
      :redates(wok, kettle, atlas) => {
        for (name, day) in [("Wok", wok), ("Kettle", kettle), ("Atlas", atlas)] {
          set_dates(bo, name, dates(day, 21))
        }

        cost = kettle - if is_undo { wok } else { atlas }
        if cost <= days_agreed { target } else { source }
      }
    })

    expect has_kettle(ann, ends_in)
  })
}

test "a move or its Undo is saved just if it opens the box by no more days sooner" with test_tabs {
  set_time_limit(5m)

  // These are days of March that things are wanted back. The lamp may be added only afterward.
  (is_undo, lamp_seen) = (each(false, true), each(none, some(22), some(25)))
  (lamp, kettle) = (each(23..=26), each(22, 23))
  play(() => {
    ann = organizer("Ann")
    (bo, box_ids) = (housemate(ann, "Bo"), [add_box(ann, "Kitchen"), add_box(ann, "Study")])
    (source, target) = if is_undo { (2, 1) } else { (1, 2) }
    _ = add_thing(bo, box_ids[0], "Kettle", dates(15, 23))
    _ = add_thing(bo, box_ids[source - 1], "Atlas", dates(15, 31))
    if lamp_seen is some(day) {
      _ = add_thing(bo, box_ids[target - 1], "Lamp", dates(15, day))
    }

    tab = ann.open_tab("/boxes/1")
    press_despite(tab, reach_button(tab, is_undo), :on_its_way, () => {
      if lamp_seen is none {
        _ = add_thing(bo, box_ids[target - 1], "Lamp", dates(15, 20))
      }

      set_dates(bo, "Lamp", dates(15, lamp))
      set_dates(bo, "Kettle", dates(15, kettle))
    })

    days_agreed = if lamp_seen == 25 { 2 } else { 0 }
    expect has_kettle(ann, if lamp - kettle <= days_agreed { target } else { source })
  })
}
