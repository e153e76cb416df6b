// What happens when the organizer changes moving day.
import calls { Edit, Seen }
import test_tabs { css }
import server/scenarios { TestClient, wait }
import ../share/plan { MoveDetails }
import ./family {
  add_box, add_thing, adding, box_numbered, dates, dates_on, housemate, march, organizer, plan_of,
  seal_box, set_dates, set_moving_day,
}
import ./main { play }
import ./moves
import ./needs

with scenarios

// Returns Ann and Bo, who both need the kettle in box 1. Bo's atlas is in box 2, which is ready.
fn with_dates() -> (TestClient, TestClient) {
  ann = organizer("Ann")
  bo = housemate(ann, "Bo")
  _ = add_thing(ann, add_box(ann, "Kitchen"), "Kettle", dates(10, 22))
  set_dates(bo, "Kettle", dates(19, 21))
  _ = add_thing(bo, add_box(ann, "Books"), "Atlas", dates(1, 25))
  (ann, bo)
}

test "nobody's dates move until they shift them, and then only theirs do" with test_tabs {
  play(() => {
    (ann, bo) = with_dates()
    seal_box(ann, 2)
    settings = ann.open_tab("/household")
    settings.type("Moving day", "2027-03-24")
    settings.click("Save")
    expect dates_on(ann, "Kettle") == [dates(10, 22), dates(19, 21)]
    settings.visit("/boxes/2")
    expect settings.texts(css(".alert"))
      == ["Bo hasn't checked their dates since moving day changed."]

    tab = bo.open_tab("/")
    expect tab.has_text(css(".review"), "You dated 2 things for a move on Sat, Mar 20.")
    tab.click("Shift my dates")
    expect tab.count(css(".review")) == 0
    expect dates_on(ann, "Kettle") == [dates(10, 22), dates(23, 25)]
    expect dates_on(ann, "Atlas") == [dates(1, 29)]

    settings.visit("/")
    settings.click("Keep my dates")
    expect dates_on(ann, "Kettle") == [dates(10, 24), dates(23, 25)]
  })
}

test "the question before a seal says whose dates are unchecked" with test_tabs {
  play(() => {
    (ann, _) = with_dates()
    set_moving_day(ann, 15)
    tab = ann.open_tab("/boxes/2")
    tab.click("Seal box 2")
    expect tab.has_text(css("dialog"), "Bo hasn't checked their dates since moving day changed.")
    tab.click("Tape it up")
    expect box_numbered(ann, 2).seal is not none
  })
}

test "keeping dates changes only those on the wrong side of an earlier moving day" {
  play(() => {
    (ann, bo) = with_dates()
    set_moving_day(ann, 15)
    bo.send(Server.needs.review(Seen.of(march(15)), :keep))
    expect dates_on(bo, "Kettle")[1] == dates(15, 21) and dates_on(bo, "Atlas") == [dates(1, 25)]
  })
}

test "each date is shifted once, from the moving day that it was chosen for" {
  play(() => {
    (ann, bo) = with_dates()
    set_moving_day(ann, 22)
    set_dates(bo, "Atlas", dates(5, 26))
    set_moving_day(ann, 23)
    for _ in 0..2 { bo.send(Server.needs.review(Seen.of(march(23)), :shift)) }
    expect dates_on(bo, "Kettle")[1] == dates(22, 24) and dates_on(bo, "Atlas") == [dates(6, 27)]
  })
}

test "dates that were chosen on a screen with the old day are refused" {
  play(() => {
    (ann, bo) = with_dates()
    set_moving_day(ann, 22)
    late = each(
      adding(box_numbered(bo, 1).id, "Mug", dates(20, 25)),
      Server.needs.review(Seen.of(march(20)), :keep),
    )
    expect bo.send(late) fails e and e.message.starts_with("Moving day has just changed")
  })
}

fn rename_move(client: TestClient, name: Str, moving_day: Int) {
  renamed = MoveDetails { name, moving_day: march(moving_day) }
  _ = client.send(Server.moves.update(Edit.of(plan_of(client).move, renamed)))
}

test "the name and the day can be changed together" {
  play(() => {
    ann = organizer("Ann")
    rename_move(ann, "Renamed", 27)
    expect plan_of(ann).move == MoveDetails { name: "Renamed", moving_day: march(27) }
  })
}

test "only the organizer sets the day, and not to one that has passed" with test_tabs {
  play(() => {
    (ann, bo) = with_dates()
    expect set_moving_day(bo, 25) fails e and e.message == "Only Ann can change the move."
    wait(24h * 21)
    expect set_moving_day(ann, 21) fails e and e.message == "That day has already passed."

    // A move that's over can still be renamed.
    rename_move(ann, "Renamed", 20)
    tab = bo.open_tab("/")
    expect tab.texts(css("header hgroup > *"))
      == ["Renamed", "Moving day was Sat, Mar 20, 2 days ago"]
    tab.click("Household")
    expect not tab.is_visible("Moving day")
  })
}

test "a box isn't due to be opened before a move that has been put off" with test_tabs {
  play(() => {
    (ann, _) = with_dates()
    seal_box(ann, 2)
    set_moving_day(ann, 28)
    wait(24h * 25)
    tab = ann.open_tab("/boxes/2")
    expect tab.texts(css(".stats dd"))[3] == "yesterday"
      and tab.texts(css("header .badge")) == ["Sealed"]
  })
}

test "dates can still be changed in a box that was sealed after an earlier move" with test_tabs {
  play(() => {
    (ann, bo) = with_dates()
    set_moving_day(ann, 15)
    wait(24h * 18)
    seal_box(ann, 1)
    tab = bo.open_tab("/boxes/1")
    for button in ["My dates: Kettle", "Until we go", "A week after", "Save"] { tab.click(button) }
    expect dates_on(ann, "Kettle") == [dates(10, 22), dates(15, 22)]
  })
}

test "a dates form is saved whenever each field that it shows is valid" with test_tabs {
  set_time_limit(5m)
  (has_dates, is_sealed, moving_day) = (each(false, true), each(false, true), each(2, 3, 20, 24))
  play(() => {
    ann = organizer("Ann")
    bo = housemate(ann, "Bo")
    _ = add_thing(ann, add_box(ann, "Books"), "Atlas", dates(3, 22))
    if has_dates { set_dates(bo, "Atlas", dates(3, 21)) }

    // The box would wait for its dates if the move were put off before it was sealed.
    if moving_day <= 20 { set_moving_day(ann, moving_day) }
    wait(48h)
    if is_sealed { seal_box(ann, 1) }
    if moving_day > 20 { set_moving_day(ann, moving_day) }

    tab = bo.open_tab("/boxes/1")
    tab.click(if has_dates { "My dates: Atlas" } else { "I need it too: Atlas" })
    for field in [css("dialog input[max]"), css("dialog input[min]")] {
      if tab.count(field) > 0 { tab.type(field, "{march(moving_day)}") }
    }

    tab.click("Save")
    expect dates_on(ann, "Atlas").get(1)?.first_wanted == march(moving_day)
  })
}
