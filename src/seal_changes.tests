// What may happen to box 1 after someone has seen it sealed. reopening.tests and unpacking.tests
// each make these changes under a press of their own.
import calls { Edit, Seen }
import server/scenarios { TestClient }
import ./family {
  add_thing, box_numbered, dates, plan_of, reopen_box, seal_box, set_dates, set_moving_day,
  unpack_box,
}
import ./things

// Each column says whether a late press is then refused, or is none if that press isn't tried. For
// `resealed_next_day`, a scene lets a day pass before it opens its page.
pub table Change         | stops_reopening: Bool | stops_marking: Bool? {
  resealed_by_another    | true                  | true
  resealed_next_day      | true                  | true
  resealed_with_more     | true                  | true
  resealed_with_less     | true                  | none
  resealed_with_new_name | true                  | true
  resealed_as_it_was     | false                 | false
  marked_the_other_way   | true                  | false
  redated                | false                 | false
  left_open              | false                 | none
  move_put_off           | false                 | none
}

// Ann is the organizer. Whichever of them sealed the box owns the things in it.
pub fn make(change: Change, ann: TestClient, bo: TestClient) {
  box = box_numbered(ann, 1)
  (seal, thing) = (box.seal else panic("box 1 is sealed"), box.things[0])
  (sealer, other) = if seal.sealer.name == "Ann" {
    (copy ann, copy bo)
  } else {
    (copy bo, copy ann)
  }

  match change {
    :resealed_by_another => reseal(sealer, other, () => {})
    :resealed_next_day | :resealed_as_it_was => reseal(sealer, sealer, () => {})
    :resealed_with_more => reseal(sealer, sealer, () => {
      _ = add_thing(sealer, box.id, "Passports", dates(seal.day.day, 22))
    })
    :resealed_with_less => reseal(sealer, sealer, () => {
      sealer.send(Server.things.remove(thing.id, Seen.of(thing.name)))
    })
    :resealed_with_new_name => reseal(sealer, sealer, () => {
      _ = sealer.send(Server.things.rename(thing.id, Edit.of(thing.name, "Passports")))
    })
    :marked_the_other_way => {
      shown = plan_of(ann)
      if shown.today < shown.move.moving_day { set_moving_day(ann, shown.today.day) }
      unpack_box(sealer, 1, is_unpacked: not seal.is_unpacked)
    }
    :redated => set_dates(ann, thing.name, dates(seal.day.day, 20))
    :left_open => reopen_box(sealer, 1)
    :move_put_off => set_moving_day(ann, 27)
  }
}

// A box that was marked unpacked is marked so again.
fn reseal(opener: TestClient, closer: TestClient, repack: fn()) {
  was_unpacked = box_numbered(opener, 1).seal?.is_unpacked == true
  reopen_box(opener, 1)
  repack()
  seal_box(closer, 1)
  if was_unpacked { unpack_box(opener, 1) }
}
