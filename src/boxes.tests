import test_tabs { css }
import server/scenarios
import ./family { add_box, box_numbered, busy_family, housemate, organizer, plan_of }
import ./main { play }

with scenarios

test "the organizer lists, renames and removes boxes, and no number is used twice" with test_tabs {
  play(() => {
    tab = organizer("Ann").open_tab("/boxes")
    for name in ["Books", "Pans"] {
      tab.type("New box", name)
      tab.click("Add box")
    }

    tab.click(css(".carton", showing: "Pans"))
    for button in ["More for this box", "Rename box"] { tab.click(button) }
    tab.type("Name", "Pots")
    tab.type("Room it goes to", "Kitchen")
    tab.click("Save")
    expect tab.texts(css("header hgroup > *")) == ["Box 2 · Pots", "Goes to: Kitchen"]

    for button in ["More for this box", "Remove box", "Remove"] { tab.click(button) }
    tab.type("New box", "Toys")
    tab.click("Add box")
    expect tab.texts(css(".numeral, .carton h2")) == ["1", "Books", "3", "Toys"]
    tab.visit("/boxes/2")
    expect tab.is_visible("There's no box 2 in this move.")
  })
}

test "a name from one device doesn't overwrite one from another unasked" with test_tabs {
  play(() => {
    ann = organizer("Ann")
    _ = add_box(ann, "Pots")
    (laptop, phone) = (ann.open_tab("/boxes/1"), ann.open_tab("/boxes/1", browser: "phone"))
    for tab in [laptop, phone] {
      for button in ["More for this box", "Rename box"] { tab.click(button) }
    }

    for (tab, name) in [(laptop, "Pans"), (phone, "Woks")] {
      tab.type("Name", name)
      tab.click("Save")
    }

    expect box_numbered(ann, 1).details.name == "Pans" and phone.value("Name") == "Woks"
    expect phone.has_text(css("dialog"), "This changed to “Pans” while you were editing.")
  })
}

test "nobody else is offered that, or can do it by calling the server" with test_tabs {
  play(() => {
    ann = organizer("Ann")
    (bo, mal) = (housemate(ann, "Bo"), organizer("Mal"))
    tab = bo.open_tab("/boxes")
    expect tab.is_visible("Ann hasn't listed any boxes yet.") and not tab.is_visible("Add box")
    id = add_box(ann, "Books")
    tab.visit("/boxes/1")
    expect tab.is_visible("Box 1 · Books") and not tab.is_visible("More for this box")

    (books, toys) = (BoxDetails { name: "Books", room: "" }, BoxDetails { name: "Toys", room: "" })
    (renaming, removing) = (Server.boxes.rename(id, Edit.of(books, toys)), Server.boxes.remove(id))
    expect bo.send(Server.boxes.add(toys)) fails e and e.message == "Only Ann can add boxes."
    expect bo.send(renaming) fails e and e.message == "Only Ann can rename boxes."
    expect bo.send(removing) fails e and e.message == "Only Ann can remove boxes."
    expect mal.send(renaming) fails e and e.kind is :not_found
    expect mal.send(removing) fails e and e.kind is :not_found
    expect plan_of(mal).boxes.is_empty()
  })
}

test "a move has up to 300 boxes" {
  play(() => {
    (ann, adding) = (organizer("Ann"), Server.boxes.add(BoxDetails { name: "Books", room: "" }))
    for _ in 0..300 { _ = ann.send(adding) }
    expect ann.send(adding) fails e and e.message == "A move can have up to 300 boxes."
  })
}

test "each box that has things gets a label, which can leave them out" with test_tabs {
  play(() => {
    tab = busy_family().1.open_tab("/boxes")
    tab.click("Print labels")
    expect tab.texts(css(".numeral")) == ["1", "2", "3", "4", "5", "6"]

    tab.visit("/boxes/3")
    tab.click("Label")
    expect tab.texts(css(".box-label p, .box-label h2, .box-label dd"))
      == ["Kitchen", "Pots and pans", "Thu, Mar 18", "Sun, Mar 21", "Wok, Cake tins, Kettle"]
    tab.click("List what's inside")
    expect not tab.has_text(css(".box-label"), "Kettle")
  })
}
