import calls { Edit }
import test_tabs { BrowserTab, css }
import server/scenarios { wait }
import ../share/plan { BoxDetails }
import ./boxes
import ./family { add_box, add_thing, busy_family, dates, housemate, organizer }
import ./main { play }

with scenarios

test "a search finds a thing's box, and everyone's dates for it taken together" with test_tabs {
  play(() => {
    tab = busy_family().0.open_tab("/things")
    expect tab.count(css(".row-link")) == 12
    tab.type("Search", "kett")
    wait(1s)
    expect tab.texts(css("tbody td")) == [
      "Kettle", "Box 3", "Pots and pans", "Kitchen", "Still in use", "Ann, Bo", "Thu, Mar 18",
      "Sun, Mar 21",
    ]
    tab.click("Kettle")
    expect tab.address() == "/boxes/3"
  })
}

test "someone can list just the things that they have dates on" with test_tabs {
  play(() => {
    tab = busy_family().2.open_tab("/things")
    tab.click("Only mine")
    expect tab.texts(css(".row-link")) == ["Lego", "Mr. Bear", "Toothbrushes"]
    expect organizer("Mal").open_tab("/things").has_text(css("main"), "Things are listed here once")
  })
}

fn found_by(tab: BrowserTab, search: Str) -> List<Text> {
  tab.type("Search", search)
  wait(1s)
  tab.texts(css(".row-link"))
}

test "a search for a box by its number lists what's in it" with test_tabs {
  set_time_limit(120s)
  play(() => {
    ann = organizer("Ann")
    ids = List.filled_by(13, at => add_box(ann, match at + 1 {
      1 => "Toy box"
      3 => "Last morning"
      13 => "Tools"
      else => "Spare"
    }))

    _ = add_thing(ann, ids[0], "Lego", dates(3, 23))
    for name in ["Kettle", "Mugs"] { _ = add_thing(ann, ids[2], name, dates(20, 20)) }
    _ = add_thing(ann, ids[12], "Saw", dates(13, 30))
    tab = ann.open_tab("/things")
    for search in ["Box 3", "box 3"] { expect found_by(tab, search) == ["Kettle", "Mugs"] }
    expect found_by(tab, "kettle box 3") == ["Kettle"]
    for search in ["Box 1", "toy box", "box"] { expect found_by(tab, search) == ["Lego"] }
    expect found_by(tab, "Box 13") == ["Saw"]
    expect found_by(tab, "Box 99").is_empty() and not tab.has_text(css("main"), "Things are listed")

    was = BoxDetails { name: "Tools", room: "" }
    _ = ann.send(Server.boxes.rename(ids[12], Edit.of(was, BoxDetails {
      ..was,
      name: "Tool box 3",
    })))

    expect found_by(tab, "Box 3") == ["Kettle", "Mugs", "Saw"]
    expect found_by(tab, "tool box 3") == ["Saw"] and tab.value("Search") == "tool box 3"
    tab.click("Reset")
    expect tab.count(css(".row-link")) == 4
  })
}

// Each is a box's name, its one thing, and the numbers that those two give to a box. The boxes are
// numbered from 1.
const awkward: List<(Text, Text, List<Int>)> = [
  ("Toy box", "12 cars", []),
  ("Toolbox 1", "Saw", []),
  ("Shoes (BOX 2)", "Boots", [2]),
  ("Box 12", "Lamp", [12]),
  ("Boxes 3 and 4", "Box 10 key, box 1 lid", [10, 1]),
  ("Box 1st floor", "Box 2.5 kg", []),
  ("Odds", "Hat-box  07", [7]),
  ("Box of 3", "3 box", []),
  ("Ends", "Rug", []),
  ("Spare", "Bowl", []),
  ("Box 11", "Vase", [11]),
  ("Last", "Kettle", []),
]

test "any box's number finds just its things and its namesakes, and other words narrow that"
    with test_tabs {
  set_time_limit(5m)
  play(() => {
    ann = organizer("Ann")
    bo = housemate(ann, "Bo")
    for at, (label, name, _) in awkward {
      box_id = add_box(ann, label, room: "Room {at % 3}")
      _ = add_thing(
        if at % 2 == 0 { copy ann } else { copy bo },
        box_id,
        name,
        dates(1 + at, 31 - at),
      )
    }

    tab = ann.open_tab("/things")
    everything = found_by(tab, "")
    narrowings =
      ["bo", "1", "mar", "2027-03-03", "SAW"].map(word => (Text(word), found_by(tab, word)))
    for number in 0..=13 {
      expected = everything.filter(shown => {
        at = awkward.find_where(it => it.1.words().list().join(" ") == shown) else never
        at + 1 == number or awkward[at].2.has(number)
      })

      for search in ["box {number}", " BOX  {number} ", "bOx 0{number}?"] {
        expect found_by(tab, search) == expected
      }

      for (word, alone) in narrowings {
        search = if number % 2 == 0 { "{word} Box {number}" } else { "Box {number} {word}" }
        expect found_by(tab, search) == expected.filter(name => alone.has(name))
      }
    }
  })
}

// The Room filter's choices, each with how many things it has.
fn rooms_offered(tab: BrowserTab) -> List<Text> {
  tab.click("Filter by Room")
  tab.texts(css("label")).filter(it => it != "Only mine" and not it.starts_with("Rows per page"))
}

test "a room is offered once, however its boxes spell it" with test_tabs {
  play(() => {
    ann = organizer("Ann")
    for (room, name) in [
      ("Kitchen", "Kettle"), ("kitchen", "Wok"), ("Kitchen ", "Mugs"), ("Study", "Lamp"),
    ] {
      _ = add_thing(ann, add_box(ann, "Things", room: room), name, dates(8, 25))
    }

    tab = ann.open_tab("/things")
    expect rooms_offered(tab) == ["Kitchen 3", "Study 1"]
    tab.click(css("label", text: "Kitchen 3"))
    expect tab.texts(css(".row-link")) == ["Kettle", "Mugs", "Wok"]
    expect found_by(tab, "box 2") == ["Wok"] and found_by(tab, "box 4").is_empty()
    expect ann.open_tab("/boxes/2").is_visible("Goes to: kitchen")
  })
}

test "a room has its lowest-numbered box's spelling, and stays ticked if that changes"
    with test_tabs {
  play(() => {
    ann = organizer("Ann")
    first = add_box(ann, "Empty", room: "\u{a0}KÜCHE ")
    for at, room in ["küche", "Ku\u{308}che", "Kuche", " ", "", "attic, 50%"] {
      _ = add_thing(ann, add_box(ann, "Things", room: room), "Thing {at}", dates(8, 25))
    }

    tab = ann.open_tab("/things")
    expect rooms_offered(tab) == ["attic, 50% 1", "Kuche 1", "KÜCHE 2"]
    tab.click(css("label", text: "KÜCHE 2"))
    ann.send(Server.boxes.remove(first))
    wait(5s)
    expect tab.texts(css(".row-link")) == ["Thing 0", "Thing 1"]
    tab.click(css("label", text: "küche 2"))
    tab.click(css("label", text: "attic, 50% 1"))
    expect tab.texts(css(".row-link")) == ["Thing 5"]
  })
}

test "a ticked room keeps its spelling when it has nothing to list" with test_tabs {
  play(() => {
    tab = busy_family().2.open_tab("/things")
    tab.click("Filter by Room")
    tab.click(css("label", text: "Study 2"))
    tab.press("escape")
    tab.click("Only mine")
    expect tab.count(css(".row-link")) == 0
    tab.click(css("button[aria-label^='Filter by Room']"))
    expect tab.texts(css("label"))[..3] == ["Bathroom 1", "Mia's room 2", "Study 0"]
  })
}

test "a search for two boxes works with the filters, and follows the plan" with test_tabs {
  play(() => {
    ann = organizer("Ann")
    (bo, den) = (housemate(ann, "Bo"), add_box(ann, "Toys", "Den"))
    (pans, cups) = (add_box(ann, "Pans", "Kitchen"), add_box(ann, "Cups", "Kitchen"))
    _ = add_thing(bo, den, "Lego", dates(1, 25))
    _ = add_thing(ann, pans, "Wok", dates(8, 25))
    _ = add_thing(ann, cups, "Mugs", dates(18, 25))
    _ = add_thing(bo, cups, "Kettle", dates(18, 25))
    tab = ann.open_tab("/things")
    expect found_by(tab, "box 1 box 3") == ["Kettle", "Lego", "Mugs"]
    expect rooms_offered(tab) == ["Den 1", "Kitchen 2"]
    tab.press("escape")
    tab.click("Only mine")
    expect tab.texts(css(".row-link")) == ["Mugs"]

    tab.click("Only mine")
    _ = add_thing(bo, den, "Bear", dates(19, 21))
    wait(5s)
    expect tab.texts(css(".row-link")) == ["Bear", "Kettle", "Lego", "Mugs"]
  })
}
