// The plan can change between the page's question and the person's answer.
import calls { Edit }
import test_tabs { BrowserTab, css }
import server/scenarios { TestClient, wait }
import ./family {
  add_box, add_thing, box_numbered, dates, housemate, organizer, plan_of, set_dates, set_moving_day,
  thing_named,
}
import ./household
import ./main { play }
import ./meanwhile { Timing, press_despite }
import ./things

with scenarios

// Returns Ann and Bo on March 3. Box 1 has his atlas and globe, and is ready. Box 2 is empty.
fn with_bos_books() -> (TestClient, TestClient) {
  ann = organizer("Ann")
  (bo, books) = (housemate(ann, "Bo"), add_box(ann, "Books"))
  for name in ["Atlas", "Globe"] { _ = add_thing(bo, books, name, dates(1, 22)) }
  _ = add_box(ann, "Spare")
  wait(48h)
  (ann, bo)
}

test "a box isn't sealed on a thing's last day unless the page has said so" with test_tabs {
  play(() => {
    (ann, bo) = with_bos_books()
    tab = ann.open_tab("/boxes/1")
    tab.click("Seal box 1")
    set_dates(bo, "Atlas", dates(3, 22))
    wait(3s)
    tab.click("Tape it up")
    expect box_numbered(ann, 1).seal is none

    wait(1s)
    tab.click("Seal box 1")
    expect tab.has_text(css("dialog"), "Today is the last day for Atlas.")
    tab.click("Tape it up")
    expect box_numbered(ann, 1).seal is not none
  })
}

test "a question about leaving one move can't take someone out of the next" with test_tabs {
  set_time_limit(120s)
  play(() => {
    (ann, bo) = with_bos_books()
    (mal, bo_id) = (organizer("Mal"), copy plan_of(bo).me.id)
    tab = bo.open_tab("/household")
    tab.click("Leave this move")
    tab.set_network(:offline)
    ann.send(Server.household.remove(bo_id))
    bo.send(Server.household.ask_to_join(plan_of(mal).move_id))
    mal.send(Server.household.let_in(bo_id))
    wait(1h)
    tab.set_network(:ok)
    wait(each(0s, 1m))
    tab.click("Leave")
    wait(5s)
    expect bo.send(Server.household.has_move())
  })
}

type Question = seal_box | remove_atlas

// Opens the question, and returns what the person reads before they answer.
fn ask(tab: BrowserTab, question: Question) -> List<Text> {
  match question {
    :seal_box => {
      tab.click("Seal box 1")
      tab.texts(css("dialog, .thing h3"))
    }
    :remove_atlas => {
      tab.click(css(".thing:first-child .ghost"))
      tab.click("Remove from the plan")
      tab.texts(css("dialog"))
    }
  }
}

type Change = renamed | needed_today | wanted_sooner | added | added_elsewhere | moved_out | put_off

fn make(change: Change, ann: TestClient, bo: TestClient) {
  (books, spare) = (copy box_numbered(ann, 1).id, copy box_numbered(ann, 2).id)
  match change {
    :renamed => {
      id = copy thing_named(ann, "Atlas").id
      _ = bo.send(Server.things.rename(id, Edit.of("Atlas", "Atlas and passports")))
    }
    :needed_today => set_dates(bo, "Atlas", dates(3, 22))
    :wanted_sooner => set_dates(bo, "Atlas", dates(1, 20))
    :added => _ = add_thing(ann, books, "Novel", dates(1, 22))
    :added_elsewhere => _ = add_thing(ann, spare, "Novel", dates(1, 22))
    :moved_out => ann.send(Server.things.move(thing_named(ann, "Globe").id, books, spare))
    :put_off => set_moving_day(ann, 22)  // Any later, and the box would wait for Bo.
  }
}

test "an answer is acted on just if a fresh page would ask the same question" with test_tabs {
  set_time_limit(5m)
  (question, change) = (each(Question.all), each(Change.all))
  timing = each(Timing.after_page_hears, :on_its_way)
  play(() => {
    (ann, bo) = with_bos_books()
    tab = bo.open_tab("/boxes/1")
    asked = ask(tab, question)
    answer = if question is :seal_box { "Tape it up" } else { "Remove" }
    (is_same, before) = press_despite(tab, answer, timing, () => {
      make(change, ann, bo)
      (ask(bo.open_tab("/boxes/1", browser: "phone"), question) == asked, plan_of(bo))
    })

    expect (plan_of(bo) != before) == is_same
  })
}
