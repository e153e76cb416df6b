// The example in README.md, step by step.
import test_tabs { css, open_tab }
import server/scenarios
import ./account { join_by_form }
import ./main { play }

with scenarios

test "a newcomer goes from an empty server to clearing a holdup" with test_tabs {
  play(() => {
    tab = open_tab("/")
    join_by_form(tab, "Ann")
    tab.type("Name of the move", "To Alder Street")
    tab.type("Moving day", "2032-03-20")
    for button in ["Start the plan", "Boxes"] { tab.click(button) }
    for name in ["Kitchen", "Last morning"] {
      tab.type("New box", name)
      tab.click("Add box")
    }

    for (number, name, until, back) in [
      (1, "Wok", "A week before", "A week after"),
      (1, "Kettle", "Until we go", "First night"),
      (2, "Toothbrush", "Until we go", "First night"),
    ] {
      tab.visit("/boxes/{number}")
      tab.type("What is it?", name)
      for button in [until, back, "Add to box {number}"] { tab.click(button) }
    }

    tab.click("Plan")
    expect tab.texts(css(".holdup h3, .gain, .advice p > *")) == [
      "Box 1 · Kitchen could be sealed on Sat, Mar 13, 2032, but for one thing",
      "7 days sooner",
      "Kettle",
      "Ann needs it until Sat, Mar 20, 2032",
      "Box 2 · Last morning",
      "23 spaces free",
      "It's open until Sat, Mar 20, 2032 anyway.",
    ]

    tab.click(css("button", text: "Move it"))
    expect tab.is_visible("Kettle moved to box 2") and tab.is_visible("Undo")
    expect tab.count(css(".holdup")) == 0
    expect tab.texts(css(".next-up li"))[0].starts_with("Box 1 · Kitchen Seal on Sat, Mar 13, 2032")
  })
}
