// What the server does with "Done with all of it". done_with_all.tests has the page's part.
import calls { Edit, Seen }
import server/scenarios { TestClient, kill, start, wait }
import ../share/plan { Dates }
import ../share/space { ThingSize }
import ./family {
  add_box, add_thing, adding, box_numbered, dates, dates_on, finish_call, housemate, march,
  organizer, plan_of, seal_box, set_dates, set_moving_day, thing_named,
}
import ./main { play }
import ./meanwhile { count_saved, race }
import ./needs
import ./things

with scenarios

// Returns Ann and Bo. Her wok, kettle and novels are in box 1, and her lamp is in box 2.
pub fn with_kitchen() -> (TestClient, TestClient) {
  ann = organizer("Ann")
  kitchen = add_box(ann, "Kitchen")
  _ = add_thing(ann, kitchen, "Wok", dates(8, 25))
  _ = add_thing(ann, kitchen, "Kettle", dates(18, 21))
  _ = add_thing(ann, kitchen, "Novels", dates(1, 31))
  _ = add_thing(ann, add_box(ann, "Study"), "Lamp", dates(10, 22))
  (ann, housemate(ann, "Bo"))
}

// Box by box, in the order that the things were added, and then by people's names.
pub fn all_dates(client: TestClient) -> List<Dates> {
  everything = plan_of(client).boxes.flat_map(box => box.things)
  everything.flat_map(thing => thing.needs.map(need => need.dates))
}

pub fn as_dated() -> List<Dates> { [dates(8, 25), dates(18, 21), dates(1, 31), dates(10, 22)] }
pub fn as_finished() -> List<Dates> { [dates(1, 25), dates(1, 21), dates(1, 31), dates(10, 22)] }

test "only the sender's dates change, even if the organizer lists someone else's" {
  play(() => {
    (ann, bo) = with_kitchen()
    set_dates(bo, "Kettle", dates(12, 23))
    box_id = box_numbered(ann, 1).id
    _ = add_thing(bo, box_id, "Saw", dates(11, 29))
    before = plan_of(ann)
    everything = checklist.Checklist(before.boxes[0], march(20)).lines
    expect ann.send(
      Server.finishing.finish_box(box_id, everything.filter(it => it.name != "Novels"))
    ) fails e and e.message.contains("“Saw”")
    expect plan_of(ann) == before

    ann.send(finish_call(ann, 1))
    expect dates_on(ann, "Kettle") == [dates(1, 21), dates(12, 23)]
    expect dates_on(ann, "Wok") == [dates(1, 25)] and dates_on(ann, "Saw") == [dates(11, 29)]
  })
}

type Meanwhile =
  | added
  | needed_again
  | moved_in
  | moved_out
  | removed
  | renamed
  | needed_longer
  | needed_less
  | done_with
  | undated

test "nothing changes if the list would now be different, and the refusal says how" {
  change = each(Meanwhile.all)
  play(() => {
    (ann, bo) = with_kitchen()
    (request, wok) = (finish_call(ann, 1), thing_named(ann, "Wok").id)
    (kitchen, study) = (box_numbered(ann, 1).id, box_numbered(ann, 2).id)
    reason = match change {
      :added => {
        _ = add_thing(ann, kitchen, "Toaster", dates(2, 22))
        "“Toaster” is missing from it"
      }
      :needed_again => {
        set_dates(ann, "Novels", dates(2, 31))
        "“Novels” is missing from it"
      }
      :moved_in => {
        ann.send(Server.things.move(thing_named(ann, "Lamp").id, study, kitchen))
        "“Lamp” is missing from it"
      }
      :moved_out => {
        ann.send(Server.things.move(wok, kitchen, study))
        "“Wok” is no longer in this box"
      }
      :removed => {
        ann.send(Server.things.remove(wok, Seen.of("Wok")))
        "“Wok” has been removed"
      }
      :renamed => {
        _ = ann.send(Server.things.rename(wok, Edit.of("Wok", "Pan")))
        "“Wok” has been renamed"
      }
      :needed_longer | :needed_less => {
        set_dates(ann, "Wok", dates(if change is :needed_longer { 9 } else { 7 }, 25))
        "“Wok” has another last day"
      }
      :done_with => {
        set_dates(ann, "Wok", dates(1, 25))
        "“Wok” has reached its last day"
      }
      :undated => {
        set_dates(bo, "Wok", dates(8, 25))
        ann.send(Server.needs.clear(wok))
        "“Wok” no longer has your dates"
      }
    }

    before = plan_of(ann)
    expect ann.send(request) fails e
      and e.message == "Nothing was changed. The list is out of date: {reason}."
    expect plan_of(ann) == before
  })
}

test "sizes, other people's dates and a day that passes harmlessly don't count" {
  play(() => {
    (ann, bo) = with_kitchen()
    (request, wok) = (finish_call(ann, 1), thing_named(ann, "Wok").id)
    _ = ann.send(Server.things.resize(wok, Edit.of(ThingSize.small, :large)))
    set_dates(bo, "Wok", dates(19, 22))  // This also changes the order of the box's screen.
    wait(24h * 6)
    ann.send(request)
    expect all_dates(ann)
      == [dates(7, 25), dates(19, 22), dates(7, 21), dates(1, 31), dates(10, 22)]
    expect thing_named(ann, "Wok").size is :large
  })
}

test "it's refused once the box is sealed, and for another household" {
  play(() => {
    (ann, _) = with_kitchen()
    request = finish_call(ann, 1)
    expect organizer("Mal").send(request) fails e and e.kind is :not_found
    wait(24h * 18)
    seal_box(ann, 1)
    expect ann.send(request) fails e and e.message.contains("Box 1 has been sealed")
    expect all_dates(ann) == as_dated()
  })
}

test "the sender has to shift or keep their dates in every box, but nobody else has to" {
  play(() => {
    (ann, bo) = with_kitchen()
    set_dates(bo, "Novels", dates(1, 31))
    set_moving_day(ann, 21)
    for name in ["Wok", "Kettle", "Novels"] { set_dates(ann, name, dates(5, 28)) }
    expect ann.send(finish_call(ann, 1)) fails e and e.message.contains("Shift or keep your dates")
    expect dates_on(ann, "Wok") == [dates(5, 28)]

    ann.send(Server.needs.review(Seen.of(march(21)), :keep))
    ann.send(finish_call(ann, 1))
    expect dates_on(ann, "Wok") == [dates(1, 28)]
  })
}

test "two people can be done with one box at the same moment" {
  play(() => {
    (ann, bo) = with_kitchen()
    set_dates(bo, "Kettle", dates(12, 23))
    replies = race([ann.new_call(finish_call(ann, 1)), bo.new_call(finish_call(bo, 1))])
    expect count_saved(replies) == 2
    expect dates_on(ann, "Kettle") == [dates(1, 21), dates(1, 23)]
    seal_box(bo, 1)
  })
}

test "a thing that's added at the same moment keeps its dates, and so do all the rest or none" {
  play(() => {
    (ann, _) = with_kitchen()
    toaster = adding(box_numbered(ann, 1).id, "Toaster", dates(12, 22))
    replies = race([ann.new_call(finish_call(ann, 1)), ann.new_call(toaster)])
    var expected = if replies[0].status() == 200 { as_finished() } else { as_dated() }
    expected.insert(3, dates(12, 22))
    expect all_dates(ann) == expected
  })
}

test "all the dates change or none does, through crashes, disk faults and a restart" {
  play(() => {
    (ann, _) = with_kitchen()
    (call, same_call) = (finish_call(ann, 1), ann.with_header("idempotency-key", "kitchen"))
    _ = simulate(() => same_call.post_call(call))
    kill()
    start([])
    expect all_dates(ann) == as_dated() or all_dates(ann) == as_finished()
    same_call.send(call)
    expect all_dates(ann) == as_finished()
  })
}
