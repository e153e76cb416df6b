// "Mark unpacked" and "It's still packed" may arrive after the box has been sealed again.
import test_tabs { css }
import server/scenarios { TestClient, wait }
import ./family {
  add_box, add_thing, box_numbered, dates, housemate, organizer, reopen_box, seal_box,
}
import ./main { play }

with scenarios

// Returns Ann and Bo on moving day. She has just sealed box 1, which has her wok.
fn with_sealed_wok() -> (TestClient, TestClient) {
  ann = organizer("Ann")
  bo = housemate(ann, "Bo")
  _ = add_thing(ann, add_box(ann, "Kitchen"), "Wok", dates(8, 25))
  wait(24h * 19)
  seal_box(ann, 1)
  (ann, bo)
}

test "a late press doesn't unpack a box that has been sealed again with more in it" with test_tabs {
  play(() => {
    (ann, bo) = with_sealed_wok()
    tab = bo.open_tab("/boxes/1")
    tab.set_network(:late_request(2s))
    tab.click("Mark box 1 unpacked")
    reopen_box(ann, 1)
    _ = add_thing(ann, box_numbered(ann, 1).id, "Passports", dates(20, 20))
    seal_box(ann, 1)
    wait(5s)
    expect box_numbered(ann, 1).seal?.is_unpacked == false
    expect tab.has_text(css("body"), "Box 1 has changed since you saw it. Check it again.")

    tab.set_network(:ok)
    wait(5s)
    tab.click("Mark box 1 unpacked")
    expect box_numbered(ann, 1).seal?.is_unpacked == true
  })
}
