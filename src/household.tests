import calls { Edit }
import test_tabs { css, open_tab }
import server/scenarios { TestClient, becomes_true, wait }
import ../share/plan { MoveDetails }
import ./account { join_by_form, joined }
import ./family { asking_to_join, housemate, leaving, march, organizer, plan_of }
import ./main { play }
import ./moves
import ./overview

with scenarios

test "someone follows an invitation, waits, and is let in" with test_tabs {
  play(() => {
    ann = organizer("Ann").open_tab("/household")
    move_id = Text(ann.value("Invitation link").cut_text("/join/").1 else never)
    ann.click("Plan")
    bo = open_tab("/join/{move_id}")
    expect bo.has_text(css(".alert"), "You've been invited to a move.")
    join_by_form(bo, "Bo")
    expect bo.is_visible("Ann has invited you to pack with them.")
    bo.click("Ask to join")
    bo.visit("/")
    expect bo.is_visible("Waiting for Ann to let you in.")

    wait(3s)
    ann.click("Bo asked to join.")
    expect ann.is_visible("Bo@example.com")
    ann.click("Let in Bo")
    expect ann.texts(css(".people li > div")) == ["Ann (you)", "Bo"]
    expect becomes_true(15s, () => bo.is_visible("Ann's move"))
  })
}

test "someone who is waiting sees nothing, and only the organizer can answer them" {
  play(() => {
    ann = organizer("Ann")
    (bo, cy, mal) = (housemate(ann, "Bo"), asking_to_join(ann, "Cy"), organizer("Mal"))
    cy_id = copy ann.send(Server.household.newcomers())[0].id
    answer = each(Server.household.let_in(cy_id), Server.household.turn_away(cy_id))
    expect plan_of(cy) fails e and e.code == "no_move"
    expect bo.send(Server.household.newcomers()).is_empty()
    expect cy.send(answer) fails e and e.kind is :forbidden
    expect bo.send(answer) fails e and e.message.starts_with("Only Ann can")
    expect mal.send(answer) fails e and e.kind is :not_found

    ann.send(Server.household.turn_away(cy_id))
    expect cy.send(Server.household.awaited()) is none and not cy.send(Server.household.has_move())
  })
}

test "someone who has stopped asking, or started their own move, can't be pulled in" {
  play(() => {
    ann = organizer("Ann")
    bo = asking_to_join(ann, "Bo")
    letting_in = Server.household.let_in(ann.send(Server.household.newcomers())[0].id)
    own_move = MoveDetails { name: "Mine", moving_day: march(9) }
    bo.send(each(Server.household.stop_asking(), Server.moves.start("UTC", own_move)))
    expect ann.send(letting_in) fails e and e.message == "That person is no longer asking to join."
  })
}

test "an invitation says why it can't be used" with test_tabs {
  play(() => {
    (move_id, mal) = (copy plan_of(organizer("Ann")).move_id, organizer("Mal"))
    expect mal.open_tab("/join/{move_id}").has_text(css("main"), "You're part of another move.")
    expect mal.send(Server.household.ask_to_join(move_id)) fails e
      and e.message == "You're already part of a move."

    tab = joined("Bo").open_tab("/join/mistyped")
    expect tab.is_visible("That invitation doesn't work. Ask for the link again.")
  })
}

test "the organizer can leave only after handing over" with test_tabs {
  play(() => {
    ann = organizer("Ann")
    bo = housemate(ann, "Bo")
    expect ann.send(leaving(ann)) fails e
      and e.message == "Make someone else the organizer before you leave."
    expect bo.send(Server.household.hand_over(plan_of(bo).me.id)) fails e and e.kind is :forbidden

    tab = ann.open_tab("/household")
    for button in ["More for Bo", "Make organizer", "Hand over", "Leave this move", "Leave"] {
      tab.click(button)
    }

    expect tab.is_visible("Start the plan")
    expect plan_of(bo).is_organizer and plan_of(bo).people.map(it => it.name) == ["Bo"]
  })
}

test "someone who is removed loses the plan, even on a screen that's open" with test_tabs {
  play(() => {
    ann = organizer("Ann")
    (bo, cy) = (housemate(ann, "Bo"), housemate(ann, "Cy"))
    expect cy.send(Server.household.remove(plan_of(bo).me.id)) fails e and e.kind is :forbidden

    (anns, bos) = (ann.open_tab("/household"), bo.open_tab("/"))
    for button in ["More for Bo", "Remove from household", "Remove"] { anns.click(button) }
    expect becomes_true(15s, () => bos.is_visible("Start the plan"))
    expect not bos.is_visible("Ann's move")
  })
}

test "someone who was removed isn't sent the move's name until they're let in again"
    with test_tabs {
  play(() => {
    ann = organizer("Ann")
    bo = housemate(ann, "Bo")
    was = plan_of(bo)
    ann.send(Server.household.remove(was.me.id))
    renamed = MoveDetails { ..was.move, name: "To 12 Alder Street" }
    _ = ann.send(Server.moves.update(Edit.of(was.move, renamed)))

    tab = bo.open_tab("/join/{was.move_id}")
    expect tab.is_visible("Ann has invited you to pack with them.")
    expect not tab.screen().contains("Alder") and not is_sent(bo, was.move_id, "Alder")
    tab.click("Ask to join")
    expect tab.is_visible("Waiting for Ann to let you in.")
    expect not tab.screen().contains("Alder") and not is_sent(bo, was.move_id, "Alder")

    ann.send(Server.household.let_in(was.me.id))
    expect becomes_true(15s, () => tab.texts(css("h1")) == ["To 12 Alder Street"])
  })
}

fn is_sent(client: TestClient, move_id: Str, text: Str) -> Bool {
  replies = [
    client.post_call(Server.overview.current()),
    client.post_call(Server.household.invitation(move_id)),
    client.post_call(Server.household.awaited()),
  ]

  replies.any(reply => reply.contains(text)) or client.open_tab("/").screen().contains(text)
}

expect spelled_out("zo\u{eb}\u{200b}@\u{1f4e6}.com") == "zo[U+00EB][U+200B]@[U+1F4E6].com"
expect spelled_out("\u{1f} ~\u{7f}") == "[U+001F] ~[U+007F]"

test "an address is spelled out a character at a time, and no two characters look alike" (
  before: Text,
  a: Char,
  b: Char,
) {
  expect spelled_out("{before}{a}") == spelled_out(before) + spelled_out("{a}")
  expect (spelled_out("{a}") == spelled_out("{b}")) == (a == b)
}
