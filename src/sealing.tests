import test_tabs { css }
import server/scenarios { TestClient, wait }
import ./family {
  add_box, add_thing, adding, box_numbered, dates, housemate, organizer, reopen_box, seal_box,
  seal_call, set_dates, thing_named,
}
import ./main { play }
import ./meanwhile { count_saved, press_despite, race }
import ./things

with scenarios

// Returns Ann and Bo. Box 1 has Ann's atlas, which she needs until today, and box 2 is empty.
fn with_anns_atlas() -> (TestClient, TestClient) {
  ann = organizer("Ann")
  _ = add_thing(ann, add_box(ann, "Books"), "Atlas", dates(1, 22))
  _ = add_box(ann, "Spare")
  (copy ann, housemate(ann, "Bo"))
}

test "a box can be sealed on its sealing day, and not the day before" with test_tabs {
  play(() => {
    (ann, bo) = with_anns_atlas()
    set_dates(bo, "Atlas", dates(2, 22))
    tab = ann.open_tab("/boxes/1")
    expect tab.is_visible("Still in use") and not tab.is_visible("Seal box 1")
    expect seal_box(ann, 1) fails e and e.message == "Not yet! Bo still needs “Atlas”."
    expect seal_box(ann, 2) fails e and e.message == "Box 2 is empty."

    wait(15h + 1m)
    tab.click("Seal box 1")
    expect tab.has_text(css("dialog"), "Today is the last day for Atlas.")
    tab.click("Tape it up")
    expect tab.is_visible("Ann sealed it on Tue, Mar 2.") and not tab.is_visible("Add to box 1")
  })
}

test "nothing goes into or out of a sealed box, and nobody needs it for longer" {
  play(() => {
    (ann, bo) = with_anns_atlas()
    (shut, spare) = (copy box_numbered(ann, 1).id, copy box_numbered(ann, 2).id)
    (atlas, globe) =
      (copy thing_named(ann, "Atlas").id, add_thing(ann, spare, "Globe", dates(1, 22)))
    seal_box(bo, 1)
    attempt = each(
      adding(shut, "Novel", dates(1, 22)),
      Server.things.move(globe, spare, shut),
      Server.things.move(atlas, shut, spare),
      Server.things.remove(atlas, Seen.of("Atlas")),
    )
    expect ann.send(attempt) fails e and e.message.starts_with("Box 1 has been sealed")
    expect set_dates(bo, "Atlas", dates(2, 22)) fails e and e.message.contains("reopened first")
    set_dates(bo, "Atlas", dates(1, 20))
  })
}

test "a box is reopened by the organizer or by whoever sealed it" with test_tabs {
  play(() => {
    (ann, bo) = with_anns_atlas()
    cy = housemate(ann, "Cy")
    seal_box(bo, 1)
    expect not cy.open_tab("/boxes/1").is_visible("Reopen to repack")
    expect reopen_box(cy, 1) fails e and e.kind is :forbidden

    tab = each(copy ann, copy bo).open_tab("/boxes/1")
    for button in ["Reopen to repack", "Cut the tape"] { tab.click(button) }
    expect tab.is_visible("Add to box 1") and tab.is_visible("Ready to seal")
  })
}

test "of a seal and a change that would spoil it, sent together, just one is saved" {
  play(() => {
    (ann, bo) = with_anns_atlas()
    comic = adding(box_numbered(ann, 1).id, "Comic", dates(each(1, 19), 21))
    replies = race([ann.new_call(seal_call(ann, 1)), bo.new_call(comic)])
    box = box_numbered(ann, 1)
    expect count_saved(replies) == 1
    expect box.things.size == if box.seal is none { 2 } else { 1 }
  })
}

test "someone whose thing arrives just after the tape is told so" with test_tabs {
  play(() => {
    (ann, bo) = with_anns_atlas()
    tab = bo.open_tab("/boxes/1")
    tab.type("What is it?", "Comic")
    for button in ["Done with it", "First night"] { tab.click(button) }
    press_despite(tab, "Add to box 1", :on_its_way, () => seal_box(ann, 1))
    expect tab.has_text(css("body"), "Box 1 has been sealed")
    expect tab.texts(css(".thing h3")) == ["Atlas"]
  })
}

test "a sealed box is unpacked from moving day on, and is due on its opening day" with test_tabs {
  set_time_limit(120s)
  play(() => {
    (ann, bo) = with_anns_atlas()
    seal_box(ann, 1)
    box = box_numbered(ann, 1)
    unpacking =
      Server.sealing.set_unpacked(box.id, Seen.of(SealedBox(box, box.seal else never)), true)
    reopen_box(ann, 1)
    expect bo.send(unpacking) fails e and e.message == "Box 1 isn't sealed."
    seal_box(ann, 1)
    wait(24h * 18)
    tab = bo.open_tab("/boxes/1")
    expect not tab.is_visible("Mark box 1 unpacked")
    expect bo.send(unpacking) fails e and e.message == "Unpacking starts on moving day."

    wait(24h)
    tab.click("Mark box 1 unpacked")
    expect tab.texts(css("header .badge")) == ["Unpacked"]
    wait(24h)
    tab.click("It's still packed")
    expect tab.texts(css("header .badge")) == ["Sealed"]
    wait(24h)
    expect tab.texts(css("header .badge")) == ["Time to open"]
  })
}

test "someone can ask for a thing back sooner, days after its box was sealed" with test_tabs {
  play(() => {
    (ann, bo) = with_anns_atlas()
    seal_box(ann, 1)
    wait(48h)
    tab = bo.open_tab("/boxes/1")
    for button in ["I need it too: Atlas", "First night", "Save"] { tab.click(button) }
    expect tab.texts(css(".stats dd")) == ["Mon, Mar 1", "2 days ago", "Sat, Mar 20", "in 17 days"]
  })
}
