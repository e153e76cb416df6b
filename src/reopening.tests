// "Cut the tape" may be answered, or may arrive, after the box has changed.
import test_tabs { css }
import server/scenarios { TestClient, wait }
import ./family {
  add_box, add_thing, box_numbered, dates, housemate, organizer, reopen_box, seal_box, unpack_box,
}
import ./main { play }
import ./meanwhile { Timing, press_despite }
import ./seal_changes { Change, make }
import ./unpacking { with_sealed_wok }

with scenarios

// Returns Ann and Bo. He has sealed box 1, which has his novels and comics.
fn with_sealed_box() -> (TestClient, TestClient) {
  ann = organizer("Ann")
  (bo, books) = (housemate(ann, "Bo"), add_box(ann, "Books"))
  for name in ["Novels", "Comics"] { _ = add_thing(bo, books, name, dates(1, 22)) }
  seal_box(bo, 1)
  (ann, bo)
}

test "a question that was left open doesn't cut a newer seal" with test_tabs {
  play(() => {
    (ann, bo) = with_sealed_box()
    tab = ann.open_tab("/boxes/1")
    tab.click("Reopen to repack")

    // Her page may or may not hear of each step before she answers.
    reopen_box(bo, 1)
    wait(each(0s, 5s))
    press_despite(tab, "Cut the tape", each(Timing.before_page_hears, :after_page_hears), () => {
      _ = add_thing(bo, box_numbered(bo, 1).id, "Atlas", dates(1, 22))
      seal_box(bo, 1)
    })

    expect box_numbered(ann, 1).seal is not none
    expect tab.has_text(css("body"), "Box 1 has changed since you saw it. Check it again.")

    wait(1s)
    for button in ["Reopen to repack", "Cut the tape"] { tab.click(button) }
    expect box_numbered(ann, 1).seal is none
  })
}

test "a Reopen is refused just if the box has another seal or list, or has been unpacked"
    with test_tabs {
  set_time_limit(5m)
  (change, is_organizer) = (each(Change.all), each(true, false))
  timing = each(Timing.after_page_hears, :on_its_way)
  play(() => {
    (ann, bo) = with_sealed_box()
    if change is :resealed_next_day { wait(24h) }
    tab = if is_organizer { ann.open_tab("/boxes/1") } else { bo.open_tab("/boxes/1") }
    tab.click("Reopen to repack")
    newer_seal = press_despite(tab, "Cut the tape", timing, () => {
      make(change, ann, bo)
      copy box_numbered(ann, 1).seal
    })

    expect box_numbered(ann, 1).seal == if change.stops_reopening { newer_seal } else { none }
    expect tab.has_text(css("body"), "Box 1 has changed") == change.stops_reopening
  })
}

test "a box that was marked unpacked, and then still packed, has the seal that it had"
    with test_tabs {
  set_time_limit(120s)
  play(() => {
    (ann, bo) = with_sealed_wok()
    tab = ann.open_tab("/boxes/1")
    tab.click("Reopen to repack")
    press_despite(tab, "Cut the tape", :after_page_hears, () => {
      for is_unpacked in [true, false] { unpack_box(bo, 1, is_unpacked: is_unpacked) }
    })

    expect box_numbered(ann, 1).seal is none
  })
}
