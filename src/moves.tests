import test_tabs { css, open_tab }
import server/scenarios { wait }
import ./account { join_by_form, joined }
import ./family { asking_to_join, busy_family, leaving, march, organizer, plan_of }
import ./main { play }
import ./household

with scenarios

test "someone starts a move, but not on a day that has passed" with test_tabs {
  play(() => {
    tab = open_tab("/")
    join_by_form(tab, "Ann")
    tab.type("Name of the move", "To Alder Street")
    tab.type("Moving day", "2027-02-28")
    tab.click("Start the plan")
    expect tab.is_visible("That day has already passed.")

    tab.type("Moving day", "2027-03-20")
    tab.click("Start the plan")
    expect tab.texts(css("header hgroup > *"))
      == ["To Alder Street", "Moving day is Sat, Mar 20, in 19 days"]
  })
}

test "a sign-out clears every tab" with test_tabs {
  play(() => {
    tab = open_tab("/")
    join_by_form(tab, "Ann")
    open_tab("/account").click("Sign out")
    expect tab.is_visible("Sign in") and not tab.is_visible("Start the plan")
  })
}

test "a person is in one move at a time" {
  play(() => {
    again = Server.moves.start("UTC", MoveDetails { name: "Another", moving_day: march(1) })
    expect organizer("Ann").send(again) fails e and e.message == "You're already part of a move."
  })
}

test "today is the day in the move's time zone, or in UTC if that isn't known" {
  play(() => {
    (ann, bo) = (joined("Ann"), joined("Bo"))
    details = MoveDetails { name: "Today's move", moving_day: march(1) }
    ann.send(Server.moves.start("Pacific/Auckland", details))
    bo.send(Server.moves.start("Nowhere/Special", details))
    wait(3h)
    expect plan_of(ann).today == march(2) and plan_of(bo).today == march(1)
  })
}

test "the organizer deletes a move once the others have left, and can then start another"
    with test_tabs {
  play(() => {
    (ann, bo, mia) = busy_family()
    (cy, deleting) = (asking_to_join(ann, "Cy"), Server.moves.delete(Seen.of(plan_of(ann).move_id)))
    tab = ann.open_tab("/household")
    expect not tab.is_visible("Delete this move")
    mia.send(leaving(mia))
    expect bo.send(deleting) fails e and e.message == "Only Ann can delete the move."
    expect ann.send(deleting) fails e and e.message.starts_with("Other people are still in")

    bo.send(leaving(bo))
    tab.reload()
    for button in ["Delete this move", "Delete"] { tab.click(button) }
    expect tab.is_visible("Start the plan") and cy.send(Server.household.awaited()) is none

    ann.send(Server.moves.start("UTC", MoveDetails { name: "Again", moving_day: march(30) }))
    expect ann.send(deleting) fails e and e.message == "That move has already gone."
    expect plan_of(ann).boxes.is_empty()
  })
}
