// What the page says of someone who has left, but whose dates are still in the plan.
import test_tabs { css }
import server/scenarios { TestClient }
import ./family {
  add_box, add_thing, box_numbered, dates, dates_on, housemate, leaving, move_on_page, organizer,
  plan_of, seal_box, set_dates, set_moving_day,
}
import ./household
import ./main { play }

with scenarios

test "a box says that someone has left, and how to stop waiting for them" with test_tabs {
  play(() => {
    ann = organizer("Ann")
    bo = housemate(ann, "Bo")
    box_ids = ["Toys", "Tools", "Study", "Spare"].map(name => add_box(ann, name))
    _ = add_thing(bo, box_ids[2], "Lamp", dates(19, 22))
    _ = add_thing(ann, box_ids[2], "Atlas", dates(1, 22))
    ann.send(Server.household.remove(plan_of(bo).me.id))
    set_moving_day(ann, 15)
    tab = ann.open_tab("/boxes/3")
    tab.click("Keep my dates")
    expect tab.texts(css(".stats dd"))[0] == "Fri, Mar 19"
    expect tab.texts(css(".alert")) == [
      "Bo has left, but their dates still count. Ann can move their things to another box while this one is open.",
    ]

    move_on_page(tab, "Lamp", 4)
    expect tab.count(css(".alert")) == 0
    for button in ["Seal box 3", "Tape it up"] { tab.click(button) }
    expect box_numbered(ann, 3).seal is not none and dates_on(ann, "Lamp") == [dates(19, 22)]
  })
}

type Whereabouts = removed | left | in_another_move | asking_again | back_in

fn depart(whereabouts: Whereabouts, ann: TestClient, bo: TestClient) {
  bo_id = copy plan_of(bo).me.id
  if whereabouts is :left { return bo.send(leaving(bo)) }
  ann.send(Server.household.remove(bo_id))
  if whereabouts is :removed { return }

  host = if whereabouts is :in_another_move { organizer("Mal") } else { copy ann }
  bo.send(Server.household.ask_to_join(plan_of(host).move_id))
  if whereabouts is not :asking_again { host.send(Server.household.let_in(bo_id)) }
}

test "each of someone's needs says that they have left, until they rejoin" with test_tabs {
  set_time_limit(120s)
  whereabouts = each(Whereabouts.all)
  play(() => {
    ann = organizer("Ann")
    (bo, study) = (housemate(ann, "Bodil"), add_box(ann, "Study"))
    _ = add_thing(bo, study, "Lamp", dates(19, 22))
    _ = add_thing(ann, study, "Atlas", dates(1, 22))
    depart(whereabouts, ann, bo)
    set_moving_day(ann, 15)

    var shown = ""
    seal_box(ann, 1) catch refusal { shown += refusal.message }
    tab = ann.open_tab("/")
    for address in ["/", "/boxes", "/boxes/1", "/timeline", "/things", "/labels"] {
      tab.visit(address)
      shown += tab.screen()
    }

    endings =
      shown.split_text("Bodil").list()[1..].filter(it => not it.starts_with(" asked to join"))
    marks = endings.count(it => it.starts_with(" (has left)") or it.starts_with(" has left"))
    expect endings.size >= 7 and marks == if whereabouts is :back_in { 0 } else { endings.size }
  })
}

test "a box tells those who have left from those who can still check their dates" with test_tabs {
  play(() => {
    ann = organizer("Ann")
    _ = add_thing(ann, add_box(ann, "Books"), "Atlas", dates(1, 22))
    for name in ["Bo", "Cy"] {
      person = housemate(ann, name)
      set_dates(person, "Atlas", dates(1, 22))
      person.send(leaving(person))
    }

    tab = ann.open_tab("/boxes/1")
    expect tab.texts(css(".who, .alert")) == ["Ann", "Bo (has left)", "Cy (has left)"]
    seal_box(ann, 1)
    set_moving_day(ann, 15)
    tab.reload()
    expect tab.texts(css(".alert")) == [
      "Ann hasn't checked their dates since moving day changed. "
        + "Bo and Cy have left, but their dates still count. "
        + "Ann can move their things to another box if this one is reopened.",
    ]
  })
}
