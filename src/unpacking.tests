// "Mark unpacked" and "It's still packed" may arrive after the box has been sealed again.
import test_tabs { css }
import server/scenarios { TestClient, wait }
import ./family {
  add_box, add_thing, box_numbered, dates, housemate, organizer, reopen_box, seal_box, set_dates,
  unpack_box,
}
import ./main { play }
import ./meanwhile { press_despite }
import ./seal_changes { Change, make }

with scenarios

// Returns Ann and Bo on moving day. She has just sealed box 1, which has her wok.
pub fn with_sealed_wok() -> (TestClient, TestClient) {
  ann = organizer("Ann")
  bo = housemate(ann, "Bo")
  _ = add_thing(ann, add_box(ann, "Kitchen"), "Wok", dates(8, 25))
  wait(24h * 19)
  seal_box(ann, 1)
  (ann, bo)
}

test "a late press doesn't unpack a box that has been sealed again with more in it" with test_tabs {
  play(() => {
    (ann, bo) = with_sealed_wok()
    tab = bo.open_tab("/boxes/1")
    press_despite(tab, "Mark box 1 unpacked", :on_its_way, () => {
      reopen_box(ann, 1)
      _ = add_thing(ann, box_numbered(ann, 1).id, "Passports", dates(20, 20))
      seal_box(ann, 1)
    })

    expect box_numbered(ann, 1).seal?.is_unpacked == false
    expect tab.has_text(css("body"), "Box 1 has changed since you saw it. Check it again.")

    wait(5s)
    tab.click("Mark box 1 unpacked")
    expect box_numbered(ann, 1).seal?.is_unpacked == true
  })
}

table Button     | address: Str | label: Str {
  unpack         | "/boxes/1"   | "Mark box 1 unpacked"
  unpack_on_plan | "/"          | "Mark box 1 unpacked"
  still_packed   | "/boxes/1"   | "It's still packed"
}

test "either press is refused just if the box has another seal or list" with test_tabs {
  set_time_limit(5m)
  (change, button) = (each(Change.all), each(Button.all))
  is_refused = change.stops_marking else return
  play(() => {
    (ann, bo) = with_sealed_wok()
    is_unpacking = button is not :still_packed
    set_dates(ann, "Wok", dates(8, 20))  // The plan offers a box from its opening day on.
    if not is_unpacking { unpack_box(ann, 1) }
    if change is :resealed_next_day { wait(24h) }
    tab = bo.open_tab(button.address)
    press_despite(tab, button.label, :on_its_way, () => make(change, ann, bo))
    expect box_numbered(ann, 1).seal?.is_unpacked == (is_unpacking != is_refused)
    expect tab.has_text(css("body"), "Box 1 has changed") == is_refused
    if not is_refused { return }

    wait(5s)
    tab.click(button.label)
    expect box_numbered(ann, 1).seal?.is_unpacked == is_unpacking
  })
}

test "a press from a page that hasn't heard is refused once, and then works" with test_tabs {
  play(() => {
    (ann, bo) = with_sealed_wok()
    tab = bo.open_tab("/boxes/1")
    press_despite(tab, "Mark box 1 unpacked", :before_page_hears, () => {
      make(:resealed_with_more, ann, bo)
    })

    expect box_numbered(ann, 1).seal?.is_unpacked == false
    wait(5s)
    tab.click("Mark box 1 unpacked")
    expect box_numbered(ann, 1).seal?.is_unpacked == true
  })
}

test "a late press leaves open a box that has been reopened" with test_tabs {
  play(() => {
    (ann, bo) = with_sealed_wok()
    reopen_box(ann, 1)
    seal_box(ann, 1)
    unpack_box(ann, 1)
    tab = bo.open_tab("/boxes/1")
    press_despite(tab, "It's still packed", :on_its_way, () => reopen_box(ann, 1))
    expect tab.has_text(css("body"), "Box 1 isn't sealed.") and box_numbered(ann, 1).seal is none
  })
}
