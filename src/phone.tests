// How the page is laid out on a small phone. These run in Chromium.
import test_tabs { css }
import server/scenarios
import ./family { add_box, add_thing, busy_family, dates, organizer }
import ./main { play }

with scenarios

test "a holdup's advice has the card's width, and what to do about it goes below" with test_tabs {
  set_time_limit(120s)
  play(() => {
    (_, bo, _) = busy_family()
    tab = bo.open_tab("/")
    tab.resize(360, 740)

    // He can move the kettle, but has to ask Ann to move the bear.
    for screen in ["/boxes/3", "/boxes/4"] {
      tab.visit(screen)
      [thing, advice] = tab.bounding_boxes(css(".advice > p")) else never
      expect advice.x + advice.width > thing.x + thing.width - 1.0
      expect tab.bounding_box(css(".deed")).y >= advice.y + advice.height
    }
  })
}

test "a long list of things to be done with opens at its top, and fits the width" with test_tabs {
  set_time_limit(120s)
  play(() => {
    ann = organizer("Ann")
    box_id = add_box(ann, "Kitchen")
    for n in 2..20 {
      _ = add_thing(ann, box_id, "{n}".pad_end(60, fill: 'W'), dates(n, 25))
    }

    tab = ann.open_tab("/boxes/1")
    tab.resize(360, 740)
    tab.click("Done with all of it")
    expect tab.bounding_box(css("dialog h2")).y > 0.0
    expect not tab.overflows_horizontally(css("dialog"))
    tab.click("Yes, I'm done")
    expect tab.is_visible("Done with 18 things in box 1")
  })
}
