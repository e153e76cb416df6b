// The two dates that a person gives for a thing, each with buttons for the usual answers.
import editing { Draft }
import time { Date }
import ../../share/plan { Plan }
import ./layout { Field }

pub view LastNeededField(edit date: Draft<Date>, plan: Plan) {
  moving_day = plan.move.moving_day

  <div class="stack date-field">
    <Field label="Last day I need it" type="date" max="{moving_day}" value={edit @date} required/>
    <div class="row quick-picks">
      <QuickPick label="Done with it" day={min(plan.today, moving_day)} date={edit @date}/>
      <QuickPick label="A week before" day={moving_day.plus_days(-7)} date={edit @date}/>
      <QuickPick label="Until we go" day={moving_day} date={edit @date}/>
    </div>
  </div>
}

pub view FirstWantedField(edit date: Draft<Date>, plan: Plan) {
  moving_day = plan.move.moving_day

  <div class="stack date-field">
    <Field
      label="First day I want it back"
      type="date"
      min="{moving_day}"
      value={edit @date}
      required
    />
    <div class="row quick-picks">
      <QuickPick label="First night" day={moving_day} date={edit @date}/>
      <QuickPick label="A week after" day={moving_day.plus_days(7)} date={edit @date}/>
      <QuickPick label="A month after" day={moving_day.plus_months(1)} date={edit @date}/>
    </div>
  </div>
}

view QuickPick(label: Str, day: Date?, edit date: Draft<Date>) {
  choice = day else return

  <button
    type="button"
    class="small"
    aria-pressed={@date.value() == choice}
    on.click={@date.set(choice)}
  >
    {label}
  </button>
}
