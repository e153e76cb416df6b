import test_tabs { BrowserTab, css }
import time
import server/scenarios { wait }
import ../share/plan { Dates }
import ./family { add_box, add_thing, busy_family, march, organizer, seal_box }
import ./main { play }

with scenarios

// The first line is the axis, so the first box is on line 2.
fn style_of(tab: BrowserTab, line: Int, part: Str) -> Text {
  (tab.attribute(css(".line:nth-child({line}) {part}"), "style") else "")
    .replace(" ", "")
    .replace(";", " ")
    .trim()
}

// This runs from February 28 to April 1, so each day is a 32nd of the width, or 3.125%.
test "each bar starts and ends on the right day" with test_tabs {
  play(() => {
    tab = busy_family().2.open_tab("/timeline")
    expect tab.texts(css(".name small")) == [
      "Sealed Mon, Mar 1 · open Fri, Mar 26",
      "Seal Mon, Mar 1 · open Wed, Mar 31",
      "Seal Mon, Mar 15 · open Wed, Mar 24",
      "Seal Thu, Mar 18 · open Sun, Mar 21",
      "Seal Fri, Mar 19 · open Sat, Mar 20",
      "Seal Sat, Mar 20 · open Sat, Mar 20",
    ]
    expect tab.texts(css(".bar.held")) == ["Drill and Pliers", "Kettle", "Mr. Bear"]
    expect tab.texts(css(".tick"))[0] == "Mar 6"
    expect style_of(tab, 1, ".tick:first-child") == "left:18.75%"
    expect style_of(tab, 5, ".in-use") == "left:0% width:56.25%"
    expect style_of(tab, 5, ".held") == "left:25% width:31.25%"
    expect style_of(tab, 5, ".shut") == "left:56.25% width:9.375%"
    expect style_of(tab, 5, ".opening") == "left:65.625%"
  })
}

test "days that are far off are drawn at the ends, and written with their years" with test_tabs {
  play(() => {
    ann = organizer("Ann")
    box_id = add_box(ann, "Attic")
    tab = ann.open_tab("/timeline")
    expect tab.is_visible("Each box appears here once there's something in it.")
    far_apart = Dates {
      last_needed: time.Date.of(1999, 12, 31) else never,
      first_wanted: time.Date.of(9999, 12, 31) else never,
    }

    _ = add_thing(ann, box_id, "Time capsule", far_apart)
    tab.reload()
    expect tab.is_visible("Seal Fri, Dec 31, 1999 · open Fri, Dec 31, 9999")
    expect style_of(tab, 2, ".shut") == "left:0% width:100%"
  })
}

test "a box that was sealed late is shown with the day that it really was" with test_tabs {
  play(() => {
    (ann, _, _) = busy_family()
    wait(48h)
    seal_box(ann, 2)
    expect ann.open_tab("/timeline").is_visible("Sealed Wed, Mar 3 · open Wed, Mar 31")
  })
}
