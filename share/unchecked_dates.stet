// Nobody's dates change when moving day does. They're unchecked until their owner shifts or keeps
// them, and a box may have to wait for that.
import time { Date }
import ./plan { Box, Need, Person, Plan, Thing }

pub const check_dates_first = "Moving day has changed. Shift or keep your dates first."

// The moving day that each of this person's unchecked dates was chosen for, one for each thing.
pub fn my_unchecked(plan: Plan) -> List<Date> {
  plan.boxes
    .flat_map(box => needs_for(box.things))
    .filter(need => need.person.id == plan.me.id)
    .filter_map(need => need.old_moving_day)
}

// Those who have to check their dates before these things can be sealed in, by name.
pub fn waiting_for(things: [Thing], today: Date) -> List<Person> {
  needs =
    things.flat_map(it => it.needs.filter(need => need.shifts_to is some(day) and today < day))
  owners(needs).sorted_by(it => it.name)
}

// Everyone who has unchecked dates in a box. Each is in just one of the lists.
pub data UncheckedPeople {
  waited_for: List<Person>,
  not_waited_for: List<Person>,
  gone: List<Person>,  // They can't check theirs, so there's no use in waiting.
}

pub fn UncheckedPeople.new(box: Box, today: Date) -> UncheckedPeople {
  people = owners(needs_for(box.things).filter(need => need.old_moving_day is not none))
  waited_for = if box.seal is none { waiting_for(box.things, today) } else { [] }
  UncheckedPeople {
    waited_for,
    not_waited_for: people.filter(it => not it.has_left and not waited_for.has(it)),
    gone: people.filter(it => it.has_left),
  }
}

fn needs_for(things: [Thing]) -> List<Need> { things.flat_map(thing => thing.needs) }

fn owners(needs: [Need]) -> List<Person> {
  Map.of(needs, need => (need.person.id, need.person)).values()
}
