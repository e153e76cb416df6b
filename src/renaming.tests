// A name is all that says what a thing is, so a new one can put something else in its place.
import calls { Edit }
import test_tabs { css }
import server/scenarios { TestClient, wait }
import ./family {
  add_box, add_thing, dates, housemate, organizer, seal_box, set_dates, thing_named,
}
import ./main { play }
import ./things

with scenarios

// Returns Ann, who is the organizer, Bo and Cy.
fn household() -> (TestClient, TestClient, TestClient) {
  ann = organizer("Ann")
  (copy ann, housemate(ann, "Bo"), housemate(ann, "Cy"))
}

fn is_offered_rename(client: TestClient, number: Int, name: Str) -> Bool {
  tab = client.open_tab("/boxes/{number}")
  expect tab.texts(css(".thing h3")).has(name)
  if tab.is_visible("More for {name}") { tab.click("More for {name}") }
  tab.is_visible("Rename")
}

test "a thing isn't renamed while its box is sealed, even from a form that was open"
    with test_tabs {
  play(() => {
    (ann, bo, cy) = household()
    _ = add_thing(bo, add_box(ann, "Books"), "Novels", dates(1, 22))
    tab = bo.open_tab("/boxes/1")
    for button in ["More for Novels", "Rename"] { tab.click(button) }
    tab.type("Name", "Passports")
    seal_box(ann, 1)
    wait(each(0s, 5s))
    tab.click("Save")
    expect ann.open_tab("/labels").texts(css(".box-label .muted")) == ["Novels"]
    expect tab.has_text(css("dialog"), "Box 1 has been sealed, so nothing in it can be renamed.")
    for person in [copy ann, copy bo, cy] { expect not is_offered_rename(person, 1, "Novels") }

    anns = ann.open_tab("/boxes/1")
    for button in ["Reopen to repack", "Cut the tape"] { anns.click(button) }
    wait(1s)
    tab.click("Save")
    expect tab.texts(css(".thing h3")) == ["Passports"]
  })
}
