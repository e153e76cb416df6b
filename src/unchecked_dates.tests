// After a move is put off, a box waits for anyone whose dates in it could still shift past today.
import test_tabs { css }
import server/scenarios { TestClient, wait }
import ./family {
  add_box, add_thing, box_numbered, dates, housemate, organizer, seal_box, set_moving_day,
}
import ./main { play }

with scenarios

// Returns Ann and Bo on March 20. Box 1 has his toothbrush, and the move is put off to the 27th.
fn with_toothbrush() -> (TestClient, TestClient) {
  ann = organizer("Ann")
  bo = housemate(ann, "Bo")
  _ = add_thing(bo, add_box(ann, "Bathroom"), "Toothbrush", dates(20, 20))
  set_moving_day(ann, 27)
  wait(24h * 19)
  (ann, bo)
}

test "a box says whom it's waiting for, and nobody can seal it" with test_tabs {
  play(() => {
    (ann, bo) = with_toothbrush()
    for person in [copy ann, bo] {
      expect seal_box(person, 1) fails e
        and e.message == "Box 1 is waiting for Bo to check their dates."

      tab = person.open_tab("/")
      expect not tab.is_visible("Get the tape") and not tab.is_visible("Seal box 1")
      expect tab.texts(css(".waiting")) == ["Box 1 is waiting for Bo to check their dates."]
      expect tab.texts(css(".next-up small")) == ["Waiting for Bo to check their dates"]

      tab.visit("/boxes/1")
      expect tab.texts(css(".stats dd"))[0] == "Sat, Mar 20" and not tab.is_visible("Seal box 1")
      expect tab.texts(css(".waiting")) == ["Box 1 is waiting for Bo to check their dates."]
      for address in ["/boxes/1", "/boxes", "/things"] {
        tab.visit(address)
        expect tab.is_visible("Waiting for dates") and not tab.is_visible("Ready to seal")
      }
    }

    expect box_numbered(ann, 1).seal is none
  })
}
