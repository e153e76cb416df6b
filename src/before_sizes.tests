// The folder before_sizes/ is what the last build that had no sizes saved. It has a made-up account
// for Ann, and her move on March 20, whose box 1 has 40 books.
import test_tabs { css }
import server/scenarios { anonymous, as_user }
import ./account { reset_password }
import ./family { add_thing, box_numbered, dates }
import ./main { play_on }

const snapshot: [u8] = embed "before_sizes/state.0"
const journal: [u8] = embed "before_sizes/state.1"
const journal_end: [u8] = embed "before_sizes/state.end"

test "a move that was saved before sizes opens as small things in unmeasured boxes"
    with scenarios, test_tabs {
  saved = [("data/state.0", snapshot), ("data/state.1", journal), ("data/state.end", journal_end)]
  play_on(saved, () => {
    // A scene hashes passwords in its own way, so the saved one can't be used.
    reset_password(anonymous(), "ann")
    signing_in = Server.account.sign_in("ann@example.com", "another-password")
    ann = as_user("Ann").with_login(anonymous().post_call(signing_in))
    tab = ann.open_tab("/boxes/1")
    expect tab.texts(css(".stats dd")) == ["Mon, Mar 8", "in 7 days", "Thu, Mar 25", "in 24 days"]
    expect tab.is_visible("40 spaces used")

    for button in ["More for this box", "Change size"] { tab.click(button) }
    expect tab.value("Box size") == "unmeasured"
    tab.type("Box size", "large")
    tab.click("Save")
    expect tab.is_visible("That would overfill box 1, for lack of 4 spaces.")

    _ = add_thing(ann, box_numbered(ann, 1).id, "Globe", dates(8, 25), size: :large)
    tab.reload()
    expect tab.is_visible("46 spaces used")
  })
}
