// What the page says of someone who has left, but whose dates are still in the plan.
import test_tabs { css }
import server/scenarios
import ./family {
  add_box, add_thing, box_numbered, dates, dates_on, housemate, organizer, plan_of, set_moving_day,
}
import ./household
import ./main { play }

with scenarios

test "a box says that someone has left, and how to stop waiting for them" with test_tabs {
  play(() => {
    ann = organizer("Ann")
    bo = housemate(ann, "Bo")
    box_ids = ["Toys", "Tools", "Study", "Spare"].map(name => add_box(ann, name))
    _ = add_thing(bo, box_ids[2], "Lamp", dates(19, 22))
    _ = add_thing(ann, box_ids[2], "Atlas", dates(1, 22))
    ann.send(Server.household.remove(plan_of(bo).me.id))
    set_moving_day(ann, 15)
    tab = ann.open_tab("/boxes/3")
    tab.click("Keep my dates")
    expect tab.texts(css(".stats dd"))[0] == "Fri, Mar 19"
    expect tab.texts(css(".alert")) == [
      "Bo has left, but their dates still count. Ann can move their things to another box while this one is open.",
    ]

    for button in ["More for Lamp", "Move to another box", "Choose box 4"] { tab.click(button) }
    expect tab.count(css(".alert")) == 0
    for button in ["Seal box 3", "Tape it up"] { tab.click(button) }
    expect box_numbered(ann, 3).seal is not none and dates_on(ann, "Lamp") == [dates(19, 22)]
  })
}
