import test_tabs { css }
import server/scenarios { wait }
import ./family { busy_family, organizer }
import ./main { play }

with scenarios

test "a search finds a thing's box, and everyone's dates for it taken together" with test_tabs {
  play(() => {
    tab = busy_family().0.open_tab("/things")
    expect tab.count(css(".row-link")) == 12
    tab.type("Search", "kett")
    wait(1s)
    expect tab.texts(css("tbody td")) == [
      "Kettle", "Box 3", "Pots and pans", "Kitchen", "Still in use", "Ann, Bo", "Thu, Mar 18",
      "Sun, Mar 21",
    ]
    tab.click("Kettle")
    expect tab.address() == "/boxes/3"
  })
}

test "someone can list just the things that they have dates on" with test_tabs {
  play(() => {
    tab = busy_family().2.open_tab("/things")
    tab.click("Only mine")
    expect tab.texts(css(".row-link")) == ["Lego", "Mr. Bear", "Toothbrushes"]
    expect organizer("Mal").open_tab("/things").has_text(css("main"), "Things are listed here once")
  })
}
