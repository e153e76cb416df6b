// The plan can change between the page's question and the person's answer.
import calls { Edit }
import test_tabs { css }
import server/scenarios { TestClient, wait }
import ./family {
  add_box, add_thing, box_numbered, dates, housemate, organizer, plan_of, set_dates, thing_named,
}
import ./household
import ./main { play }
import ./things

with scenarios

// Returns Ann and Bo on March 3. Box 1 has his atlas and globe, and is ready. Box 2 is empty.
fn with_books() -> (TestClient, TestClient) {
  ann = organizer("Ann")
  (bo, books) = (housemate(ann, "Bo"), add_box(ann, "Books"))
  for name in ["Atlas", "Globe"] { _ = add_thing(bo, books, name, dates(1, 22)) }
  _ = add_box(ann, "Spare")
  wait(48h)
  (ann, bo)
}

test "a box isn't sealed on a thing's last day unless the page has said so" with test_tabs {
  play(() => {
    (ann, bo) = with_books()
    tab = ann.open_tab("/boxes/1")
    tab.click("Seal box 1")
    set_dates(bo, "Atlas", dates(3, 22))
    wait(3s)
    tab.click("Tape it up")
    expect box_numbered(ann, 1).seal is none

    wait(1s)
    tab.click("Seal box 1")
    expect tab.has_text(css("dialog"), "Today is the last day for Atlas.")
    tab.click("Tape it up")
    expect box_numbered(ann, 1).seal is not none
  })
}

test "a question about leaving one move can't take someone out of the next" with test_tabs {
  play(() => {
    (ann, bo) = with_books()
    (mal, bo_id) = (organizer("Mal"), copy plan_of(bo).me.id)
    tab = bo.open_tab("/household")
    tab.click("Leave this move")
    tab.set_network(:offline)
    ann.send(Server.household.remove(bo_id))
    bo.send(Server.household.ask_to_join(plan_of(mal).move_id))
    mal.send(Server.household.let_in(bo_id))
    wait(1h)
    tab.set_network(:ok)
    wait(each(0s, 1m))
    tab.click("Leave")
    wait(5s)
    expect bo.send(Server.household.has_move())
  })
}
