// "Cut the tape" may be answered, or may arrive, after the box has changed.
import test_tabs { css }
import server/scenarios { TestClient, wait }
import ./family { add_box, add_thing, box_numbered, dates, housemate, organizer, seal_box }
import ./main { play }
import ./sealing

with scenarios

// Returns Ann and Bo. He has sealed box 1, which has his novels.
fn with_sealed_box() -> (TestClient, TestClient) {
  ann = organizer("Ann")
  bo = housemate(ann, "Bo")
  _ = add_thing(bo, add_box(ann, "Books"), "Novels", dates(1, 22))
  seal_box(bo, 1)
  (ann, bo)
}

fn reopen_box(client: TestClient, number: Int) {
  client.send(Server.sealing.reopen(box_numbered(client, number).id))
}

test "a question that was left open doesn't cut a newer seal" with test_tabs {
  play(() => {
    (ann, bo) = with_sealed_box()
    tab = ann.open_tab("/boxes/1")
    tab.click("Reopen to repack")

    // Her page may or may not hear of each step before she answers.
    reopen_box(bo, 1)
    wait(each(0s, 5s))
    _ = add_thing(bo, box_numbered(bo, 1).id, "Atlas", dates(1, 22))
    seal_box(bo, 1)
    wait(each(0s, 5s))
    tab.click("Cut the tape")
    expect box_numbered(ann, 1).seal is not none
    expect tab.has_text(css("body"), "Box 1 has changed since you saw it. Check it again.")

    wait(1s)
    for button in ["Reopen to repack", "Cut the tape"] { tab.click(button) }
    expect box_numbered(ann, 1).seal is none
  })
}
