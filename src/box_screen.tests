// Filling a box and dating its things, through the page.
import test_tabs { BrowserTab, css }
import server/scenarios { becomes_true, wait }
import ./family { add_box, add_thing, box_numbered, dates, dates_on, housemate, organizer }
import ./main { play }

with scenarios

fn type_dates(tab: BrowserTab, last_needed: Str, first_wanted: Str) {
  tab.type(css("dialog input[max]"), last_needed)
  tab.type(css("dialog input[min]"), first_wanted)
}

test "a box's days follow what each person adds and needs" with test_tabs {
  play(() => {
    host = organizer("Ann")
    _ = add_box(host, "Kitchen")
    (ann, bo) = (host.open_tab("/boxes/1"), housemate(host, "Bo").open_tab("/boxes/1"))
    expect ann.has_text(css(".empty"), "Nothing yet.") and ann.count(css(".stats")) == 0
    ann.type("What is it?", "Wok")
    for button in ["A week before", "A month after", "Add to box 1"] { ann.click(button) }
    expect ann.value("What is it?") == "" and ann.value("Last day I need it") == "2027-03-13"
    ann.type("What is it?", "Kettle")
    ann.click("A week after")
    wait(3s)
    ann.click("Add to box 1")
    expect ann.texts(css(".stats dd")) == ["Sat, Mar 13", "in 12 days", "Sat, Mar 27", "in 26 days"]

    wait(4s)
    bo.click("I need it too: Kettle")
    type_dates(bo, "2027-03-19", "2028-01-03")
    bo.click("Save")
    expect bo.texts(css(".thing h3, .who, .when b")) == [
      "Kettle", "Ann", "Sat, Mar 13", "Sat, Mar 27", "Bo", "Fri, Mar 19", "Mon, Jan 3, 2028",
      "Wok", "Ann", "Sat, Mar 13", "Tue, Apr 20",
    ]
    expect not bo.is_visible("More for Wok")
    ann.click("Boxes")
    expect ann.texts(css(".carton dt, .carton dd"))
      == ["Sealing day", "Fri, Mar 19", "Opening day", "Sat, Mar 27"]

    bo.click("More for Kettle")
    expect not bo.is_visible("Remove from the plan")
    bo.click("Take my dates off")
    expect becomes_true(5s, () => ann.texts(css(".carton dd")) == ["Sat, Mar 13", "Sat, Mar 27"])
  })
}

test "someone renames their thing, and then removes it" with test_tabs {
  play(() => {
    ann = organizer("Ann")
    _ = add_thing(ann, add_box(ann, "Kitchen"), "Ketle", dates(19, 21))
    tab = ann.open_tab("/boxes/1")
    for button in ["More for Ketle", "Rename"] { tab.click(button) }
    tab.type("Name", " ")
    tab.click("Save")
    expect tab.is_visible("Enter a name of up to 60 characters.")
    tab.type("Name", "Kettle")
    for button in ["Save", "More for Kettle", "Remove from the plan", "Remove"] {
      tab.click(button)
    }

    expect box_numbered(ann, 1).things.is_empty()
  })
}

test "a thing is added once, whatever the network does" with test_tabs {
  play(() => {
    ann = organizer("Ann")
    _ = add_box(ann, "Bathroom")
    tab = ann.open_tab("/boxes/1")
    tab.type("What is it?", "Toothbrush")
    for button in ["Until we go", "First night"] { tab.click(button) }
    tab.set_network(each(:lost_request(1), :lost_reply(1), :repeat(5s)))
    tab.click("Add to box 1")
    wait(45s)
    expect tab.texts(css(".thing h3")) == ["Toothbrush"]
    expect dates_on(ann, "Toothbrush") == [dates(20, 20)]
  })
}

test "dates from one device don't overwrite those from another unasked" with test_tabs {
  play(() => {
    ann = organizer("Ann")
    _ = add_thing(ann, add_box(ann, "Kitchen"), "Kettle", dates(10, 21))
    (laptop, phone) = (ann.open_tab("/boxes/1"), ann.open_tab("/boxes/1", browser: "phone"))
    for tab in [laptop, phone] { tab.click("My dates: Kettle") }
    type_dates(laptop, "2027-03-19", "2027-03-21")
    type_dates(phone, "2027-03-05", "2027-03-21")
    for tab in [laptop, phone] { tab.click("Save") }
    expect phone.has_text(css("dialog"), "while you were editing")
    expect dates_on(ann, "Kettle") == [dates(19, 21)]
  })
}
