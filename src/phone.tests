// How the page is laid out on a small phone. These run in Chromium.
import test_tabs { css }
import server/scenarios { TestClient }
import ../share/plan { Dates }
import ./family { add_box, add_thing, busy_family, dates, list_other_boxes, march, organizer }
import ./main { play }

with scenarios

test "a holdup's advice has the card's width, and what to do about it goes below" with test_tabs {
  set_time_limit(120s)
  play(() => {
    (_, bo, _) = busy_family()
    tab = bo.open_tab("/")
    tab.resize(360, 740)

    // He can move the kettle, but has to ask Ann to move the bear.
    for screen in ["/boxes/3", "/boxes/4"] {
      tab.visit(screen)
      [thing, advice] = tab.bounding_boxes(css(".advice > p")) else never
      expect advice.x + advice.width > thing.x + thing.width - 1.0
      expect tab.bounding_box(css(".deed")).y >= advice.y + advice.height
    }
  })
}

test "a long list of things to be done with opens at its top, and fits the width" with test_tabs {
  set_time_limit(120s)
  play(() => {
    ann = organizer("Ann")
    box_id = add_box(ann, "Kitchen")
    for n in 2..20 {
      _ = add_thing(ann, box_id, "{n}".pad_end(60, fill: 'W'), dates(n, 25))
    }

    tab = ann.open_tab("/boxes/1")
    tab.resize(360, 740)
    tab.click("Done with all of it")
    expect tab.bounding_box(css("dialog h2")).y > 0.0
    expect not tab.overflows_horizontally(css("dialog"))
    tab.click("Yes, I'm done")
    expect tab.is_visible("Done with 18 things in box 1")
  })
}

// Box 1 has cake tins and ten mugs, which would all fit in box 2.
fn with_mugs() -> TestClient {
  ann = organizer("Ann")
  kitchen = add_box(ann, "Kitchen")
  _ = add_thing(ann, kitchen, "Cake tins", dates(3, 25))
  for n in 1..=10 { _ = add_thing(ann, kitchen, "Mug {n}", dates(18, 25)) }
  _ = add_thing(ann, add_box(ann, "Last morning"), "Kettle", dates(20, 20))
  ann
}

test "each of a box's big days is on one line, and nothing runs off the side" with test_tabs {
  set_time_limit(120s)
  play(() => {
    ann = with_mugs()
    next_year = march(29).plus_months(12) else never
    _ = add_thing(ann, add_box(ann, "Attic"), "Skis", Dates {
      ..dates(10, 25),
      first_wanted: next_year,
    })

    tab = ann.open_tab("/boxes/1")
    line_height = tab.bounding_boxes(css(".stats dt + dd"))[0].height
    for (screen, days) in [
      ("/boxes/1", "Thu, Mar 18 and Thu, Mar 25"),
      ("/boxes/3", "Wed, Mar 10 and Wed, Mar 29, 2028"),
    ] {
      tab.visit(screen)
      for width in [360, 320, 390, 500] {
        tab.resize(width, 740)
        expect tab.texts(css(".stats dt + dd")).join(" and ") == days
        expect tab.bounding_boxes(css(".stats dt + dd")).all(it => it.height <= line_height)
        for part in ["html", ".stats", ".stats > :first-child", ".stats > :last-child"] {
          expect not tab.overflows_horizontally(css(part))
        }
      }
    }
  })
}

test "a long list of things to move opens with its question and first thing in view"
    with test_tabs {
  set_time_limit(120s)
  play(() => {
    tab = with_mugs().open_tab("/boxes/1")
    tab.resize(360, 740)
    tab.click("Move all 10")
    (frame, first) =
      (tab.bounding_box(css("dialog")), tab.bounding_box(css("dialog li:first-child")))
    expect tab.bounding_box(css("dialog h2")).y >= frame.y and frame.y >= 0.0
    expect first.y + first.height < frame.y + frame.height
    tab.click("Move them")
    expect tab.has_text(css("body"), "10 things moved out of box 1")
  })
}

test "a long list of other boxes opens at its top, even if none can be chosen" with test_tabs {
  set_time_limit(120s)
  play(() => {
    ann = organizer("Ann")
    for n in 1..=12 {
      box_id = add_box(ann, "Trunks", size: :small)
      for name in ["Trunk {n}", "Chest {n}"] {
        _ = add_thing(ann, box_id, name, dates(3, 25), size: :large)
      }
    }

    tab = ann.open_tab("/boxes/1")
    tab.resize(360, 740)
    list_other_boxes(tab, "Trunk 1")
    expect tab.bounding_box(css("dialog h2")).y >= tab.bounding_box(css("dialog")).y
  })
}
