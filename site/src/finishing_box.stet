// Being done with everything in a box, in one go.
import icons { Icon }
import locale
import widgets/toasts
import ../../share/checklist { Line }
import ../../share/days { longest_needed_first }
import ../../share/finish_list { still_needed }
import ../../share/plan { Box, Need, Plan }
import ../../share/unchecked_dates { check_dates_first, my_unchecked }
import ../../src/finishing
import ./dialog_frames { ListDialog }
import ./wording { day_text, thing_names }

// The list that the person is shown, which stays as it is if the plan changes while they read it.
pub data Finish { box: Box, listed: List<Line> }

pub view FinishButton(box: Box, plan: Plan, on.ask: Finish) {
  fn ask() {
    if not my_unchecked(plan).is_empty() { return toasts.show(check_dates_first, kind: :error) }
    on.ask(Finish { box, listed: still_needed(box, plan.me, plan.today) })
  }

  <button class="finish" on.click={ask()}>
    <Icon name={icons.check_check}/>"Done with all of it"
  </button>
}

// The screen draws this, and not the button, which may go if someone else changes the plan.
pub view FinishDialog(asked: Finish, plan: Plan, on.close) {
  fn finish() {
    Finish { box, listed } = asked
    news = "Done with {listed.size.with_noun("thing", "things")} in box {box.number}"
    on.close()
    await Server.finishing.finish_box(box.id, listed)
    toasts.show(news, kind: :success)
  }

  title = if asked.listed.is_empty() {
    "You're already done with box {asked.box.number}"
  } else {
    "Done with all of box {asked.box.number}?"
  }

  <ListDialog title={title} on.close={on.close()}>
    if not asked.listed.is_empty() {
      <p>"Today will be the last day that you need these. There's no Undo."</p>
      <ul class="list">
        for line in asked.listed key line.thing_id {
          <li>
            <div>
              <b>{line.name}</b>
              <small>"Needed until {day_text(line.last_needed, plan.today)}"</small>
            </div>
          </li>
        }
      </ul>
    }
    // This isn't part of what's sent, so it follows the plan.
    if plan.boxes.first_where(it => it.id == asked.box.id) is some(latest) {
      <OthersNeeds box={latest} plan={plan}/>
    }
    <div class="confirm-buttons">
      if asked.listed.is_empty() {
        <button on.click={on.close()}>"Close"</button>
      } else {
        <button on.click={on.close()}>"Cancel"</button>
        <button class="primary" on.click={await finish()}>"Yes, I'm done"</button>
      }
    </div>
  </ListDialog>
}

// Nobody can change another person's dates, so this says why the box won't be ready to seal.
view OthersNeeds(box: Box, plan: Plan) {
  things =
    longest_needed_first(box.things).filter(it => it.needs.any(need => will_stay(need, plan)))
  staying = things.flat_map(it => it.needs.filter(need => will_stay(need, plan)))
  until = staying.map(need => need.dates.last_needed).max() else return
  names = Map.of(staying, need => (need.person.id, need.person.label())).values()
  verb = if names.size == 1 { "needs" } else { "need" }

  <p class="alert warning">
    "{locale.list(names)} still {verb} {thing_names(things)}. "
    "You can't change their dates, so the box stays in use until {day_text(until, plan.today)}."
  </p>
}

fn will_stay(need: Need, plan: Plan) -> Bool {
  need.person.id != plan.me.id and plan.today < need.dates.last_needed
}
