// The forms that add a thing, date it, rename it and resize it.
import calls
import editing { Draft }
import time { Date }
import ../../share/days { days_to_come, sealing_day }
import ../../share/plan { Box, Dates, Plan, Thing }
import ../../src/needs
import ../../src/things { NewThing }
import ./date_fields { FirstWantedField, LastNeededField }
import ./dialog_frames { FormDialog }
import ./layout { Field }
import ./sizes { ThingSizeField }
import ./wording { count_days, day_text }

pub view NewThingForm(box: Box, plan: Plan) {
  // Things that go in together tend to have the same dates, so the form keeps the last ones.
  var last_dates: Dates? = none
  var draft = Draft<NewThing>.blank().preset((edit new) => {
    if @last_dates is some(dates) { new.dates.set(dates) }
  })

  live moving_day = calls.deciding_on(plan.move.moving_day)

  <form
    class="card"
    edits={edit @draft}
    key={box.id}
    on.submit={
      dates = @draft.dates.value()
      await Server.things.add(box.id, @moving_day.seen, form)
      @last_dates = dates
      form.reset()
      Window.focus("thing-name")
    }
  >
    <hgroup>
      <h2>"Add a thing"</h2>
      <p>"Moving day is {day_text(plan.move.moving_day, plan.today)}."</p>
    </hgroup>
    <Field
      label="What is it?"
      id="thing-name"
      value={edit @draft.name}
      required
      autocomplete="off"
    />
    <ThingSizeField value={edit @draft.size}/>
    <LastNeededField date={edit @draft.dates.last_needed} plan={plan}/>
    <FirstWantedField date={edit @draft.dates.first_wanted} plan={plan}/>
    if @draft.dates.last_needed.value() is some(day) {
      <DelayWarning box={box} until={day} today={plan.today}/>
    }
    <button class="primary">"Add to box {box.number}"</button>
  </form>
}

view DelayWarning(box: Box, until: Date, today: Date) {
  delay = days_to_come(sealing_day(box.things) else until, until, today)

  if delay > 0 {
    <p class="alert warning" role="status">
      "That keeps this box open {count_days(delay)} longer."
    </p>
  }
}

pub view MyDatesDialog(thing: Thing, box: Box, plan: Plan, on.close) {
  var draft =
    Draft.of(thing.dates_of(plan.me) else Dates.to_start_from(plan.move.moving_day, box.seal?.day))
  var name = thing.name  // as it was when the form was opened
  live moving_day = calls.deciding_on(plan.move.moving_day)

  // Such a day can't be saved again, so it has to be offered for change even in a sealed box.
  live is_needed_after_move =
    thing.dates_of(plan.me) is some(dates) and dates.last_needed > plan.move.moving_day

  <FormDialog
    label="My dates"
    on.close={on.close()}
    edits={edit @draft}
    key={thing.id}
    on.submit={
      // allow(unchecked-edit): It was read when the form was opened, so no refresh changes it.
      await Server.needs.set(thing.id, calls.Seen.of(@name), @moving_day.seen, form)
      on.close()
    }
  >
    <hgroup>
      <h2>{@name}</h2>
      <p>
        "Moving day is {day_text(plan.move.moving_day, plan.today)}. Only you can change these dates."
      </p>
    </hgroup>
    if box.seal is none or @is_needed_after_move {
      <LastNeededField date={edit @draft.last_needed} plan={plan}/>
    } else {
      <p>"It's sealed in. If you need it before the move, have the box reopened."</p>
    }
    <FirstWantedField date={edit @draft.first_wanted} plan={plan}/>
  </FormDialog>
}

pub view RenameThingDialog(thing: Thing, on.close) {
  var draft = Draft.of(thing.name)

  <FormDialog
    label="Rename the thing"
    on.close={on.close()}
    edits={edit @draft}
    key={thing.id}
    on.submit={
      await Server.things.rename(thing.id, form)
      on.close()
    }
  >
    <Field label="Name" value={edit @draft} required/>
  </FormDialog>
}

pub view ResizeThingDialog(thing: Thing, on.close) {
  var draft = Draft.of(thing.size)

  <FormDialog
    label="Change the thing's size"
    on.close={on.close()}
    edits={edit @draft}
    key={thing.id}
    on.submit={
      await Server.things.resize(thing.id, form)
      on.close()
    }
  >
    <h2>{thing.name}</h2>
    <ThingSizeField value={edit @draft}/>
  </FormDialog>
}
