import ./samples { day, open_box, sealed_box, thing }
import ./space { BoxSize, ThingSize }

const tools = open_box(1, [
  thing("Saw", [(11, 29)]),
  thing("Pliers", [(15, 27)]),
  thing("Drill", [(15, 24)], size: :medium),
  thing("Vise", [(15, 30)], size: :large),
])

fn places_for_holdup(source: Box, boxes: [Box]) -> List<(Text, Int)>? {
  held = holdup(source, day(1)) else never
  placed = try placements(held.things, source, boxes, day(1))
  placed.map(it => (Text(it.thing.name), it.place.number))
}

test "the largest thing goes first, and each takes the best box that still has space" {
  hose = thing("Hose", [(20, 25)], size: :medium)
  garden = open_box(2, [hose, thing("Gloves", [(20, 25)])], size: :small)
  expect places_for_holdup(tools, [tools, garden, open_box(3, [], size: :medium)])
    == [("Vise", 2), ("Drill", 3), ("Pliers", 2)]
  expect places_for_holdup(tools, [tools, garden, sealed_box(3, [hose])]) is none
}

// ## A slow model of the rules in NOTES.md, which shares no code with the real one

type Room = blank | kitchen | kitchen_again | hall
type SmallDay = Int where 2 <= it <= 5
data SmallThing { until: SmallDay, back: SmallDay, size: ThingSize }
type FewThings = List<SmallThing> where it.size <= 4
data SmallBox { room: Room, size: BoxSize, things: FewThings }
type FewBoxes = List<SmallBox> where it.size <= 6

table room_text(room: Room) -> Str {
  :blank         => " "
  :kitchen       => "Kitchen"
  :kitchen_again => " kitchen"
  :hall          => "Hall"
}

fn spaces(things: [SmallThing]) -> Int { things.sum(it => [1, 3, 6][Int(it.size)]) }
fn SmallBox.free(self) -> Int { [12, 24, 36, 1000][Int(@size)] - spaces(@things) }
fn SmallBox.until(self) -> Int? { @things.map(it => it.until).max() }
fn SmallBox.culprits(self) -> List<SmallThing> { @things.filter(it => it.until == @until()) }

fn SmallBox.gain(self) -> Int {
  until = @until() else return 0
  until - (@things.map(it => it.until).filter(it => it < until).max() else until)
}

// The positions of the boxes that are suggested for one of the things that hold `from` open.
fn model_suggestions(boxes: [SmallBox], from: Int, moved: SmallThing) -> List<Int> {
  source = boxes[from]
  var ranked = List<((Bool, Bool), (Int, Int, Int))>()
  for at, box in boxes {
    if at == from or box.free() < spaces([moved]) { continue }
    if box.until() is some(until) and until < moved.until { continue }
    is_left_alone = box.until() == moved.until
      and box.gain() > source.gain()
      and source.free() >= spaces(box.culprits())
    if is_left_alone { continue }

    rooms = [box.room, source.room].map(it => room_text(it).trim().lower_ascii())
    is_same_room = rooms[0] != "" and rooms[0] == rooms[1]
    sooner = max(0, (box.things.map(it => it.back).min() else 0) - moved.back)
    waiting = box.things.count(it => it.until < moved.until)
    ranked.push(((not is_same_room, box.things.is_empty()), (sooner, waiting, at)))
  }

  ranked.sorted().map(rank => rank.1.2)
}

// Each is a thing's position in its box, and that of the box that it goes to.
fn model_places(boxes: [SmallBox], from: Int) -> List<(Int, Int)>? {
  var free = boxes.map(box => box.free()), places = List<(Int, Int)>()
  for size in [ThingSize.large, :medium, :small] {
    for at, moved in boxes[from].things {
      if moved.size != size or moved.until != boxes[from].until() { continue }
      to = try model_suggestions(boxes, from, moved).first_where(it => free[it] >= spaces([moved]))
      free[to] -= spaces([moved])
      places.push((at, to))
    }
  }

  places
}

fn real_box(number: Int, box: SmallBox) -> Box {
  var things = List<Thing>()
  for at, it in box.things {
    things.push(thing("{at}", [(it.until, 20 + it.back)], size: it.size))
  }

  open_box(number, things, size: box.size, room: room_text(box.room))
}

test "suggestions, places and the plan's order agree with the model" (small: FewBoxes) {
  boxes = List.filled_by(small.size, at => real_box(at, small[at]))
  var ranked = List<(Bool, Int, Int)>()
  for from, source in boxes {
    held = holdup(source, day(1)) else continue
    for at, moved in small[from].culprits() {
      listed = suggestions.destinations(held.things[at], source, boxes, day(1))
      expect listed.filter(it => it.is_suggested()).map(it => it.number)
        == model_suggestions(small, from, moved)
    }

    expected = model_places(small, from)
    expect places_for_holdup(source, boxes) == expected.map(all => all.map(it => ("{it.0}", it.1)))
    if small[from].gain() > 0 { ranked.push((expected is none, -small[from].gain(), from)) }
  }

  shown = first_to_show(held_boxes(boxes, day(1)), boxes, day(1), 2)
  expect shown.map(it => it.box.number) == ranked.sorted().map(it => it.2)[..min(2, ranked.size)]
}
