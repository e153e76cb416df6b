// Finds a place for each of the things that hold a box open.
import time { Date }
import ./holdups { Holdup, holdup }
import ./outline { Outline }
import ./plan { Box, Thing }
import ./suggestions { Destination, destination }

// `place` describes the box as it stands before any of the things moves.
pub data Placement { thing: Thing, place: Destination }

// This is none if one of the things finds no place.
pub fn placements(things: [Thing], source: Box, boxes: [Box], today: Date) -> List<Placement>? {
  place_all(things, Outline(source, today), open_outlines(boxes, today), today)
}

fn open_outlines(boxes: [Box], today: Date) -> List<Outline> {
  boxes.filter_map(box => if box.seal is none { some(Outline(box, today)) } else { none })
}

fn place_all(things: [Thing], source: Outline, boxes: [Outline], today: Date) -> List<Placement>? {
  // Every thing gets one place, which is suggested for it and doesn't have to wait for it.
  claim if result is some(placed) { is_permutation(placed.map(it => it.thing), things) }
  claim if result is some(placed) {
    every it in placed { it.place.is_suggested() and it.place.days_sealed_later == 0 }
  }

  var placed = List<Placement>(), spaces_taken = Map<Text, Int>()
  largest_first = things.sorted_by(it => -Int(it.size.spaces))
  for at, thing in largest_first {
    invariant identical(placed.map(it => it.thing), largest_first[..at])

    place = try best_place(thing, source, boxes, spaces_taken, today)
    spaces_taken.get_or_insert(place.box_id, 0) += thing.size.spaces
    placed.push(Placement { thing, place })
  }

  placed
}

fn best_place(
  thing: Thing,
  source: Outline,
  boxes: [Outline],
  spaces_taken: Map<Text, Int>,
  today: Date,
) -> Destination? {
  claim if result is some(place) { place.is_suggested() and place.days_sealed_later == 0 }

  suggested = boxes.filter_map(box => {
    spaces = (spaces_taken.get(box.box_id) else 0) + thing.size.spaces
    if box.box_id == source.box_id or not box.has_space_for(spaces) { return none }
    place = destination(thing, source, box, today)
    if place.is_suggested() { some(place) } else { none }
  })

  suggested.min_by(place => place.rank())
}

pub data HeldBox { box: Box, holdup: Holdup }

// The boxes that could be sealed sooner, with the most days to gain first.
pub fn held_boxes(boxes: [Box], today: Date) -> List<HeldBox> {
  boxes
    .filter_map(box => holdup(box, today).map(found => HeldBox { box, holdup: found }))
    .filter(it => it.holdup.days_to_gain() > 0)
    .sorted_by(it => -it.holdup.days_to_gain())
}

// Picks up to `count` of `held`. Those whose things all find a place come first.
pub fn first_to_show(held: [HeldBox], boxes: [Box], today: Date, count: Size) -> List<HeldBox> {
  outlines = open_outlines(boxes, today)
  var clearable = List<HeldBox>(), stuck = List<HeldBox>()
  for it in held {
    if clearable.size == count { break }
    if place_all(it.holdup.things, Outline(it.box, today), outlines, today) is none {
      stuck.push(it)
    } else {
      clearable.push(it)
    }
  }

  clearable.append(stuck)
  clearable.truncate(count)
  clearable
}
