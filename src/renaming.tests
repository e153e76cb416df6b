// A name is all that says what a thing is, so a new one can put something else in its place.
import calls { Edit }
import test_tabs { css }
import server/scenarios { TestClient, wait }
import ../share/plan { BoxDetails }
import ./boxes
import ./family {
  add_box, add_thing, box_numbered, dates, housemate, move_on_page, organizer, seal_box, seal_call,
  set_dates, set_moving_day, unpack_box,
}
import ./main { play }
import ./meanwhile { Timing, count_saved, press_despite, race }
import ./needs
import ./things

with scenarios

// Returns Ann, who is the organizer, Bo and Cy.
fn household() -> (TestClient, TestClient, TestClient) {
  ann = organizer("Ann")
  (copy ann, housemate(ann, "Bo"), housemate(ann, "Cy"))
}

fn is_offered_rename(client: TestClient, number: Int, name: Str) -> Bool {
  tab = client.open_tab("/boxes/{number}")
  expect tab.texts(css(".thing h3")).has(name)
  if tab.is_visible("More for {name}") { tab.click("More for {name}") }
  tab.is_visible("Rename")
}

test "a thing isn't renamed while its box is sealed, even from a form that was open"
    with test_tabs {
  play(() => {
    (ann, bo, cy) = household()
    _ = add_thing(bo, add_box(ann, "Books"), "Novels", dates(1, 22))
    tab = bo.open_tab("/boxes/1")
    for button in ["More for Novels", "Rename"] { tab.click(button) }
    tab.type("Name", "Passports")
    timing = each(Timing.before_page_hears, :after_page_hears)
    press_despite(tab, "Save", timing, () => seal_box(ann, 1))
    expect ann.open_tab("/labels").texts(css(".box-label .muted")) == ["Novels"]
    expect tab.has_text(css("dialog"), "Box 1 has been sealed, so nothing in it can be renamed.")
    for person in [copy ann, copy bo, cy] { expect not is_offered_rename(person, 1, "Novels") }

    anns = ann.open_tab("/boxes/1")
    for button in ["Reopen to repack", "Cut the tape"] { anns.click(button) }
    wait(1s)
    tab.click("Save")
    expect tab.texts(css(".thing h3")) == ["Passports"]
  })
}

test "a thing in an unpacked box isn't renamed, though the box itself can be" with test_tabs {
  play(() => {
    ann = organizer("Ann")
    books = add_box(ann, "Books")
    id = add_thing(ann, books, "Novels", dates(1, 22))
    seal_box(ann, 1)
    set_moving_day(ann, 1)
    unpack_box(ann, 1)
    expect ann.send(Server.things.rename(id, Edit.of("Novels", "Passports"))) fails e
      and e.message == "Box 1 has been sealed, so nothing in it can be renamed."
    expect not ann.open_tab("/boxes/1").is_visible("More for Novels")

    was = BoxDetails { name: "Books", room: "" }
    _ = ann.send(Server.boxes.rename(books, Edit.of(was, BoxDetails { ..was, name: "Fiction" })))
    expect box_numbered(ann, 1).details.name == "Fiction"
  })
}

test "nobody can rename a thing that has someone else's dates, though they can move it"
    with test_tabs {
  set_time_limit(120s)
  play(() => {
    (ann, bo, cy) = household()
    (spare, medicine) = (add_box(ann, "Spare"), add_box(ann, "Medicine"))
    id = add_thing(bo, medicine, "Inhaler", dates(20, 20))
    set_dates(cy, "Inhaler", dates(1, 31))
    renaming = Server.things.rename(id, Edit.of("Inhaler", "Old socks"))
    for person in [copy cy, copy ann, copy bo] {
      expect person.send(renaming) fails e
        and e.message == "Someone else has dates on that, so you can't rename it."
      expect not is_offered_rename(person, 2, "Inhaler")

      move_on_page(person.open_tab("/boxes/2"), "Inhaler", 1)
      person.send(Server.things.move(id, spare, medicine))
    }

    cy.send(Server.needs.clear(id))
    expect is_offered_rename(bo, 2, "Inhaler") and not is_offered_rename(ann, 2, "Inhaler")
    for other in [ann, cy] { expect other.send(renaming) fails e and e.kind is :forbidden }
    expect bo.send(renaming) == "Old socks"
  })
}

test "a rename that arrives after someone else's dates is refused with the reason" with test_tabs {
  play(() => {
    (ann, bo, cy) = household()
    _ = add_thing(bo, add_box(ann, "Medicine"), "Inhaler", dates(20, 20))
    tab = bo.open_tab("/boxes/1")
    for button in ["More for Inhaler", "Rename"] { tab.click(button) }
    tab.type("Name", "Old socks")
    timing = each(Timing.before_page_hears, :after_page_hears)
    press_despite(tab, "Save", timing, () => set_dates(cy, "Inhaler", dates(20, 20)))
    expect tab.texts(css(".thing h3")) == ["Inhaler"]
    expect tab.has_text(css("dialog"), "Someone else has dates on that, so you can't rename it.")
  })
}

test "of a rename and a seal, sent together, just one is saved" {
  play(() => {
    (ann, bo, _) = household()
    id = add_thing(bo, add_box(ann, "Books"), "Novels", dates(1, 22))
    renaming = Server.things.rename(id, Edit.of("Novels", "Passports"))
    replies = race([ann.new_call(seal_call(ann, 1)), bo.new_call(renaming)])
    box = box_numbered(ann, 1)
    expect count_saved(replies) == 1
    expect box.things[0].name == if box.seal is none { "Passports" } else { "Novels" }
  })
}
