// What each person can do about the move as a whole.
import calls
import editing { Draft }
import router
import widgets/dialog
import widgets/toasts
import ../../share/plan { Plan }
import ../../src/household
import ../../src/moves
import ./layout { Field }

pub view MoveForm(plan: Plan) {
  var draft = Draft.of(plan.move)

  <form
    edits={edit @draft}
    key={plan.move_id}
    on.submit={
      await Server.moves.update(form)
      toasts.show("Saved", kind: :success)
    }
  >
    <Field label="Name of the move" value={edit @draft.name} required/>
    <Field label="Moving day" type="date" value={edit @draft.moving_day} required/>
    <p class="muted">
      "If you change the day, each person is asked whether to shift their own dates."
    </p>
    <div><button>"Save"</button></div>
  </form>
}

pub view Leaving(plan: Plan) {
  live decision = calls.deciding_on(plan.move_id)

  fn leave() {
    detail = "Your things and dates stay in the plan, and nobody else can change them."
    if await dialog.confirm(
      "Leave this move?",
      detail: detail,
      accept: "Leave",
      is_destructive: true,
    ) {
      await Server.household.leave(@decision.seen)
      router.push("/")
    }
  }

  <p class="muted">"{plan.organizer.name} sets moving day, lists the boxes and lets people in."</p>
  <div><button on.click={await leave()}>"Leave this move"</button></div>
}

pub view Deleting(plan: Plan) {
  live decision = calls.deciding_on(plan.move_id)

  fn delete() {
    detail = "All its boxes, things and dates go for good."
    if await dialog.confirm(
      "Delete {plan.move.name}?",
      detail: detail,
      accept: "Delete",
      is_destructive: true,
    ) {
      await Server.moves.delete(@decision.seen)
      router.push("/")
    }
  }

  <h3>"Finished with it?"</h3>
  if plan.people.size == 1 {
    <div><button on.click={await delete()}>"Delete this move"</button></div>
  } else {
    <p class="muted">"You can delete the move once everyone else has left it."</p>
  }
}
