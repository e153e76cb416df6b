// A request's address is all that the organizer has to go by.
import test_tabs { css }
import server/scenarios { TestClient, anonymous, as_user, becomes_true, checkpoint, last_as_reply }
import ./account
import ./family { organizer, plan_of }
import ./household
import ./main { play }

with scenarios

// Someone named Cy joins with that address, signs in, and asks to be let in.
fn asking_as(host: TestClient, email: Str) -> TestClient {
  since = checkpoint()
  _ = anonymous().post_call(Server.account.join("Cy", email, "a-password", none))
  expect becomes_true(20s, () => not since.outgoing_calls("MAIL").is_empty())
  code = Text(last_as_reply(since.outgoing_calls("MAIL")).body.lines()[0])
  anonymous().send(Server.account.join("Cy", email, "a-password", code))

  client =
    as_user(email).with_login(anonymous().post_call(Server.account.sign_in(email, "a-password")))
  client.send(Server.household.ask_to_join(plan_of(host).move_id))
  client
}

test "addresses that look alike are told apart, and each can be answered" with test_tabs {
  chosen = each(0, 1, 2)
  play(() => {
    ann = organizer("Ann")
    emails: List<Text> = ["cy@example.com", "cy@ex\u{430}mple.com", "\u{441}y@example.com"]
    people = emails.map(email => asking_as(ann, email))
    shown: List<Text> = ["cy@example.com", "cy@ex[U+0430]mple.com", "[U+0441]y@example.com"]
    tab = ann.open_tab("/household")
    expect tab.texts(css(".people small")) == shown

    for at, address in shown {
      tab.click(test_tabs.in_row(address, if at == chosen { "Let in Cy" } else { "Turn away Cy" }))
    }

    for at, person in people {
      expect person.send(Server.household.has_move()) == (at == chosen)
      expect person.send(Server.household.awaited()) is none
    }
  })
}
