// What the server does with several moves at once. move_all.tests has the page's part.
import calls { ExportCall, Seen }
import server/scenarios { TestClient, kill, start }
import ./boxes
import ./family {
  add_box, add_thing, adding, box_numbered, dates, housemate, organizer, plan_of, seal_box,
  set_dates, thing_named,
}
import ./main { play }
import ./meanwhile { count_saved, race }

with scenarios

// Returns Ann and Bo. The pliers, his drill and the vise hold up box 1. Box 2 has 8 free spaces,
// and box 3 is empty.
pub fn with_garage() -> (TestClient, TestClient) {
  ann = organizer("Ann")
  (bo, tools) = (housemate(ann, "Bo"), add_box(ann, "Tools", "Garage"))
  _ = add_thing(ann, tools, "Saw", dates(11, 29))
  _ = add_thing(ann, tools, "Pliers", dates(15, 27))
  _ = add_thing(bo, tools, "Drill", dates(15, 24), size: :medium)
  _ = add_thing(ann, tools, "Vise", dates(15, 30), size: :large)
  garden = add_box(ann, "Garden", "Garage", size: :small)
  _ = add_thing(ann, garden, "Hose", dates(20, 25), size: :medium)
  _ = add_thing(ann, garden, "Gloves", dates(20, 25))
  _ = add_box(ann, "Spare", "Garage")
  (ann, bo)
}

// The names of the things in each box.
pub fn contents(client: TestClient) -> List<Text> {
  plan_of(client).boxes.map(box => box.things.map(it => it.name).join(", "))
}

pub const as_packed: List<Text> = ["Saw, Pliers, Drill, Vise", "Hose, Gloves", ""]
pub const as_moved: List<Text> = ["Saw", "Pliers, Vise, Hose, Gloves", "Drill"]

// Each is a thing in box 1, and the number of the box that it goes to at no cost in days.
fn moving(client: TestClient, places: [(Str, Int)]) -> ExportCall<()> {
  Server.together.move_all(places.map(((name, number)) => Transfer {
    thing_id: thing_named(client, name).id,
    source_id: box_numbered(client, 1).id,
    box_id: box_numbered(client, number).id,
    max_delay: 0,
    max_sooner: 0,
  }))
}

const suggested: [(Str, Int)] = [("Vise", 2), ("Drill", 3), ("Pliers", 2)]

test "each move is checked against the boxes as they stood, and not after those before it" {
  play(() => {
    (ann, _) = with_garage()
    ann.send(moving(ann, [("Saw", 3), ("Vise", 3), ("Drill", 3)]))
    expect contents(ann) == ["Pliers", "Hose, Gloves", "Saw, Drill, Vise"]
  })
}

type Meanwhile = moved | removed | needed_longer | wanted_sooner | box_removed | box_sealed | filled

test "nothing moves if one of the moves would be refused alone, or they don't fit together" {
  change = each(Meanwhile.all)
  play(() => {
    (ann, bo) = with_garage()
    (request, pliers) = (moving(ann, suggested), thing_named(ann, "Pliers").id)
    box_ids = plan_of(ann).boxes.map(box => box.id)
    reason = match change {
      :moved => {
        ann.send(Server.things.move(pliers, box_ids[0], box_ids[2]))
        "“Pliers” can't go. Someone has just moved that to another box."
      }
      :removed => {
        ann.send(Server.things.remove(pliers, Seen.of("Pliers")))
        "One of the things has been removed."
      }
      :needed_longer => {
        _ = add_thing(bo, box_ids[2], "Tent", dates(14, 21))
        "“Drill” can't go. The plan has just changed, and that would now hold up box 3."
      }
      :wanted_sooner => {
        set_dates(bo, "Pliers", dates(15, 24))
        "“Pliers” can't go. The plan has just changed, and you'd now open box 2 sooner"
      }
      :box_removed => {
        ann.send(Server.boxes.remove(box_ids[2]))
        "That box has been removed."
      }
      :box_sealed => {
        _ = add_thing(bo, box_ids[2], "Tent", dates(1, 21))
        seal_box(bo, 3)
        "“Drill” can't go. Box 3 has been sealed"
      }
      :filled => {
        for name in ["Twine", "Seeds"] { _ = add_thing(bo, box_ids[1], name, dates(20, 25)) }
        "That would overfill box 2, for lack of 1 space."
      }
    }

    before = plan_of(ann)
    expect ann.send(request) fails e and e.message.starts_with("Nothing was moved. {reason}")
    expect plan_of(ann) == before
  })
}

test "nothing moves for someone who may move just some of the things, or lists one twice" {
  play(() => {
    (ann, bo) = with_garage()
    expect bo.send(moving(bo, [("Drill", 3), ("Vise", 3)])) fails e and e.kind is :forbidden
    expect organizer("Mal").send(moving(ann, suggested)) fails e and e.kind is :not_found
    expect ann.send(moving(ann, [("Vise", 2), ("Vise", 3)])) fails e
      and e.message == "Nothing was moved. A thing was listed twice."
    expect contents(ann) == as_packed
  })
}

test "if someone takes the space at the same moment, either they get it or all the things move" {
  play(() => {
    (ann, bo) = with_garage()
    taking = adding(box_numbered(bo, 2).id, "Rake", dates(20, 25), size: :medium)
    replies = race([ann.new_call(moving(ann, suggested)), bo.new_call(taking)])
    expect count_saved(replies) == 1
    with_rake: List<Text> = ["Saw, Pliers, Drill, Vise", "Hose, Gloves, Rake", ""]
    expect contents(ann) == if replies[0].status() == 200 { as_moved } else { with_rake }
  })
}

test "all the things move or none does, through crashes, disk faults and a restart" {
  play(() => {
    (ann, _) = with_garage()
    (call, same_call) = (moving(ann, suggested), ann.with_header("idempotency-key", "garage"))
    _ = simulate(() => same_call.post_call(call))
    kill()
    start([])
    expect contents(ann) == as_packed or contents(ann) == as_moved
    same_call.send(call)
    expect contents(ann) == as_moved
  })
}
