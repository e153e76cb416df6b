// "Done with all of it", through the page.
import calls { Edit }
import test_tabs { BrowserTab, css }
import time { Date }
import server/scenarios { becomes_true, wait }
import ../share/plan { Dates }
import ./family {
  add_box, add_thing, box_numbered, dates, dates_on, finish_call, housemate, march, organizer,
  plan_of, seal_box, set_dates, set_moving_day, thing_named,
}
import ./finishing { all_dates, as_dated, as_finished, with_kitchen }
import ./household
import ./main { play }
import ./meanwhile { Timing, let_pages_hear, press_despite }
import ./things

with scenarios

const offer = "Done with all of it"
const confirm = "Yes, I'm done"

fn listed(tab: BrowserTab) -> List<Text> { tab.texts(css("dialog li b, dialog li small")) }

const kettle_and_wok: List<Text> = [
  "Kettle",
  "Needed until Thu, Mar 18",
  "Wok",
  "Needed until Mon, Mar 8",
]

test "it lists what would change, and then leaves the box ready to seal" with test_tabs {
  play(() => {
    (ann, _) = with_kitchen()
    tab = ann.open_tab("/")
    expect tab.texts(css(".holdup h3 a")) == ["Box 1 · Kitchen"]
    tab.visit("/boxes/1")
    tab.click(offer)
    expect listed(tab) == kettle_and_wok and tab.count(css("dialog .alert")) == 0
    tab.click("Cancel")
    expect all_dates(ann) == as_dated() and tab.count(css("dialog")) == 0

    for button in [offer, confirm] { tab.click(button) }
    expect tab.is_visible("Done with 2 things in box 1") and not tab.is_visible("Undo")
    expect all_dates(ann) == as_finished() and box_numbered(ann, 1).seal is none
    expect tab.texts(css("header .badge")) == ["Ready to seal"] and not tab.is_visible(offer)
    expect tab.texts(css(".stats dd")) == ["Mon, Mar 1", "today", "Sun, Mar 21", "in 20 days"]
    tab.visit("/")
    expect tab.count(css(".holdup")) == 0
  })
}

test "a last day that has passed stays, and it needn't be the organizer who asks" with test_tabs {
  play(() => {
    ann = organizer("Ann")
    (bo, box_id) = (housemate(ann, "Bo"), add_box(ann, "Tools"))
    long_ago = Dates { last_needed: Date.of(2027, 2, 20) else never, first_wanted: march(22) }
    _ = add_thing(bo, box_id, "Saw", dates(11, 29))
    _ = add_thing(bo, box_id, "Atlas", long_ago)
    tab = bo.open_tab("/boxes/1")
    tab.click(offer)
    expect listed(tab) == ["Saw", "Needed until Thu, Mar 11"]
    tab.click(confirm)
    expect tab.is_visible("Done with 1 thing in box 1")
    expect all_dates(bo) == [dates(1, 29), long_ago]
    for button in ["Seal box 1", "Tape it up"] { tab.click(button) }
    expect box_numbered(bo, 1).seal is not none
  })
}

test "it's offered only for a box that's still in use" with test_tabs {
  play(() => {
    ann = organizer("Ann")
    box_ids = ["Spare", "Books", "Camping"].map(name => add_box(ann, name))
    _ = add_thing(ann, box_ids[1], "Novels", dates(1, 31))
    _ = add_thing(ann, box_ids[2], "Tent", dates(1, 31))
    seal_box(ann, 3)
    tab = ann.open_tab("/")
    for (number, badge) in [(1, "Empty"), (3, "Sealed"), (2, "Ready to seal")] {
      tab.visit("/boxes/{number}")
      expect tab.texts(css("header .badge")) == [badge] and not tab.is_visible(offer)
    }

    _ = add_thing(ann, box_ids[1], "Lamp", dates(2, 22))
    wait(4s)
    expect tab.is_visible(offer)
  })
}

type Elsewhere = adds | moves | renames | redates | finishes

test "the list stays as it was, and is refused, whether or not the page has heard" with test_tabs {
  set_time_limit(120s)
  (change, timing) = (each(Elsewhere.all), each(Timing.on_its_way, :after_page_hears))
  play(() => {
    (ann, _) = with_kitchen()
    (kitchen, wok) = (box_numbered(ann, 1).id, thing_named(ann, "Wok").id)
    tab = ann.open_tab("/boxes/1")
    tab.click(offer)
    before = press_despite(tab, confirm, timing, () => {
      match change {
        :adds => { _ = add_thing(ann, kitchen, "Toaster", dates(12, 22)) }
        :moves => ann.send(Server.things.move(wok, kitchen, box_numbered(ann, 2).id))
        :renames => {
          _ = ann.send(Server.things.rename(wok, Edit.of("Wok", "Pan")))
        }
        :redates => set_dates(ann, "Kettle", dates(19, 21))
        :finishes => ann.send(finish_call(ann, 1))
      }

      if timing is :after_page_hears {
        let_pages_hear()
        expect listed(tab) == kettle_and_wok
      }

      plan_of(ann)
    })

    expect tab.has_text(css("body"), "Nothing was changed. The list is out of date: “")
    expect plan_of(ann) == before and not tab.is_visible("Done with 2 things in box 1")
  })
}

test "a change that leaves the list as it was is kept" with test_tabs {
  play(() => {
    (ann, _) = with_kitchen()
    tab = ann.open_tab("/boxes/1")
    tab.click(offer)
    press_despite(tab, confirm, :after_page_hears, () => {
      set_dates(ann, "Kettle", dates(18, 23))
      _ = add_thing(ann, box_numbered(ann, 1).id, "Vase", dates(1, 30))
    })

    expect tab.is_visible("Done with 2 things in box 1")
    expect all_dates(ann) == [dates(1, 25), dates(1, 23), dates(1, 31), dates(1, 30), dates(10, 22)]
  })
}

test "later on, it leaves out what's already done with" with test_tabs {
  play(() => {
    (ann, _) = with_kitchen()
    wait(24h * 9)
    tab = ann.open_tab("/boxes/1")
    tab.click(offer)
    expect listed(tab) == ["Kettle", "Needed until Thu, Mar 18"]
    tab.click(confirm)
    expect all_dates(ann)[..2] == [dates(8, 25), dates(10, 21)]
    expect tab.texts(css(".stats dd"))[..2] == ["Wed, Mar 10", "today"]
  })
}

test "a list that was open while a last day came is refused, and the next one works"
    with test_tabs {
  set_time_limit(120s)
  day = each(8, 9)
  play(() => {
    (ann, _) = with_kitchen()
    wait(24h * 6)
    tab = ann.open_tab("/boxes/1")
    tab.click(offer)
    wait(24h * (day - 7))
    expect listed(tab) == kettle_and_wok
    tab.click(confirm)
    expect tab.has_text(css("body"), "“Wok” has reached its last day.")
    expect all_dates(ann) == as_dated()

    for button in [offer, confirm] { tab.click(button) }
    expect all_dates(ann)[..2] == [dates(8, 25), dates(day, 21)]
  })
}

test "after moving day changes, the person has to shift or keep their dates first" with test_tabs {
  was_open = each(false, true)
  play(() => {
    ann = organizer("Ann")
    _ = add_thing(ann, add_box(ann, "Kitchen"), "Wok", dates(8, 25))
    tab = ann.open_tab("/boxes/1")
    if was_open { tab.click(offer) }
    pressed = if was_open { confirm } else { offer }
    press_despite(tab, pressed, :after_page_hears, () => set_moving_day(ann, 27))
    expect tab.has_text(css("body"), "Moving day has changed. Shift or keep your dates first.")
    expect dates_on(ann, "Wok") == [dates(8, 25)] and tab.count(css("dialog")) == 0

    april_1 = Date.of(2027, 4, 1) else never
    for button in ["Shift my dates", offer] { tab.click(button) }
    expect listed(tab) == ["Wok", "Needed until Mon, Mar 15"]
    tab.click(confirm)
    expect dates_on(ann, "Wok") == [Dates { last_needed: march(1), first_wanted: april_1 }]
  })
}

test "other people's dates stay, and the box is ready once each of them is done" with test_tabs {
  play(() => {
    (ann, bo) = with_kitchen()
    _ = add_thing(bo, box_numbered(bo, 1).id, "Saw", dates(11, 29))
    set_dates(bo, "Wok", dates(19, 22))
    tab = ann.open_tab("/boxes/1")
    expect tab.texts(css(".thing h3")) == ["Wok", "Kettle", "Saw", "Novels"]
    tab.click(offer)
    expect listed(tab) == ["Wok", "Needed until Mon, Mar 8", "Kettle", "Needed until Thu, Mar 18"]
    expect tab.texts(css("dialog .alert")) == [
      "Bo still needs Wok and Saw. You can't change their dates, so the box stays in use until Fri, Mar 19.",
    ]
    tab.click(confirm)
    expect tab.is_visible("Done with 2 things in box 1")
    expect dates_on(ann, "Wok") == [dates(1, 25), dates(19, 22)]
    expect tab.texts(css("header .badge")) == ["Still in use"]

    bos = bo.open_tab("/boxes/1")
    bos.click(offer)
    expect listed(bos) == ["Wok", "Needed until Fri, Mar 19", "Saw", "Needed until Thu, Mar 11"]
    expect bos.count(css("dialog .alert")) == 0
    bos.click(confirm)
    expect bos.texts(css("header .badge")) == ["Ready to seal"]
  })
}

test "someone with nothing to change is told who still needs the box" with test_tabs {
  play(() => {
    (ann, bo) = with_kitchen()
    cy = housemate(ann, "Cy")
    set_dates(cy, "Lamp", dates(12, 22))
    tab = bo.open_tab("/boxes/2")
    tab.click(offer)
    ann.send(Server.household.remove(plan_of(cy).me.id))
    wait(4s)
    expect tab.texts(css("dialog h2, dialog p, dialog li, dialog button")) == [
      "You're already done with box 2",
      "Ann and Cy (has left) still need Lamp. You can't change their dates, so the box stays in use until Fri, Mar 12.",
      "Close",
    ]
  })
}

test "it's done once, and says so, whatever the network does" with test_tabs {
  play(() => {
    (ann, _) = with_kitchen()
    tab = ann.open_tab("/boxes/1")
    tab.click(offer)
    tab.set_network(each(:lost_request(1), :lost_reply(1), :repeat(5s)))
    tab.click(confirm)
    expect becomes_true(45s, () => tab.is_visible("Done with 2 things in box 1"))
    wait(6s)  // for the repeat to arrive
    expect all_dates(ann) == as_finished()
    expect not tab.has_text(css("body"), "Nothing was changed.")
  })
}
