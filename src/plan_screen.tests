// The figures and lists on the first screen, against answers that were worked out by hand.
import test_tabs { css }
import server/scenarios { wait }
import ./family { add_box, add_thing, busy_family, dates, organizer, seal_box, set_dates }
import ./main { play }

with scenarios

test "the plan names the last box, the worst holdups and what's next" with test_tabs {
  play(() => {
    tab = busy_family().0.open_tab("/")
    expect tab.is_visible("1 of 6 boxes sealed")
    expect tab.texts(css(".headline h2, .headline p")) == [
      "Box 6 · Last morning",
      "It's held open by Toothbrushes. Ann and Mia need it until Sat, Mar 20.",
    ]
    expect tab.texts(css(".holdup h3, .gain")) == [
      "Box 4 · Toys could be sealed on Fri, Mar 5, but for one thing",
      "14 days sooner",
      "Box 3 · Pots and pans could be sealed on Mon, Mar 8, but for one thing",
      "10 days sooner",
      "Box 5 · Tools could be sealed on Thu, Mar 11, but for 2 things",
      "4 days sooner",
    ]
    expect tab.texts(css(".next-up li a, .next-up small")) == [
      "Box 2 · Camping gear", "Seal on Mon, Mar 1, today",
      "Box 5 · Tools", "Seal on Mon, Mar 15, in 14 days",
      "Box 3 · Pots and pans", "Seal on Thu, Mar 18, in 17 days",
      "Box 4 · Toys", "Seal on Fri, Mar 19, in 18 days",
      "Box 6 · Last morning", "Seal on Sat, Mar 20, in 19 days",
      "Box 1 · Books", "Open on Fri, Mar 26, in 25 days",
    ]
    expect tab.texts(css(".next-up button")) == ["Seal box 2"]
  })
}

test "boxes that tie for last are counted" with test_tabs {
  play(() => {
    (_, bo, _) = busy_family()
    for name in ["Drill", "Pliers"] { set_dates(bo, name, dates(20, 21)) }
    expect bo.open_tab("/").texts(css(".headline h2, .headline p")) == [
      "Box 5 · Tools",
      "It's held open by Drill and Pliers, until Sat, Mar 20. 1 other box stays open as long.",
    ]
  })
}

test "the plan follows a move from its first box to its last" with test_tabs {
  play(() => {
    ann = organizer("Ann")
    first = ann.open_tab("/")
    expect first.is_visible("Nothing's packed yet")
    first.close()

    for name in ["Sheets", "Books"] { _ = add_thing(ann, add_box(ann, name), name, dates(20, 20)) }
    wait(24h * 19)
    seal_box(ann, 1)
    tab = ann.open_tab("/")
    expect tab.is_visible("Get the tape") and tab.is_visible("1 of 2 boxes sealed")
    for button in ["Seal box 2", "Tape it up", "Mark box 1 unpacked"] { tab.click(button) }
    expect tab.is_visible("The last box is closed") and tab.is_visible("1 of 2 boxes unpacked")
    tab.click("Mark box 2 unpacked")
    expect tab.is_visible("Welcome home") and not tab.is_visible("Next up")
  })
}

test "long lists of holdups are cut short, and say how many more there are" with test_tabs {
  play(() => {
    ann = organizer("Ann")
    for number in 1..=7 {
      box_id = add_box(ann, "Odds and ends")
      _ = add_thing(ann, box_id, "Junk", dates(1, 25))
      for mug in 1..=number {
        _ = add_thing(ann, box_id, "Mug {mug}", dates(10 + number, 25))
      }
    }

    tab = ann.open_tab("/")
    expect tab.has_text(css(".headline"), "Mug 1, Mug 2, and 5 more")

    // Box 7 has the most to gain, but no later box to send its mugs to.
    expect tab.texts(css(".holdup h3 a")) == [6, 5, 4, 3, 2].map(n => "Box {n} · Odds and ends")
    _ = add_box(ann, "Spare")
    wait(4s)
    expect tab.texts(css(".holdup h3"))[0]
      == "Box 7 · Odds and ends could be sealed today, but for 7 things"
    expect tab.texts(css(".holdup > small"))
      == ["…and 4 more", "…and 3 more", "…and 2 more", "…and 1 more"]
    expect tab.texts(css(".holdup + a")) == ["…and 2 more"]
  })
}
