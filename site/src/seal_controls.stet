// Sealing a box, reopening it and unpacking it.
import calls
import icons { Icon }
import widgets/dialog
import ../../share/checklist { Checklist }
import ../../share/days { last_needed }
import ../../share/plan { Box, Plan, Seal }
import ../../share/sealed_box { SealedBox }
import ../../share/unchecked_dates { UncheckedPeople }
import ../../src/sealing
import ./unchecked_warnings { unchecked_note }
import ./wording { day_text, thing_names }

pub view SealButton(box: Box, plan: Plan, ...button) {
  live contents = calls.deciding_on(Checklist(box, plan.move.moving_day))

  fn seal() {
    var detail = "Check that everything on its list is inside. Nothing can be added after this."
    in_use = box.things.filter(thing => last_needed(thing) == plan.today)
    if not in_use.is_empty() {
      detail += " Today is the last day for {thing_names(in_use)}."
    }

    unchecked = UncheckedPeople(box, plan.today)
    if unchecked_note(unchecked, box, plan) is some(note) { detail += " {note}" }
    if await dialog.confirm("Seal box {box.number}?", detail: detail, accept: "Tape it up") {
      await Server.sealing.seal(box.id, @contents.seen)
    }
  }

  <button on.click={await seal()} ...>
    <Icon name={icons.package_check}/>"Seal box {box.number}"
  </button>
}

// Marks a box unpacked, or takes that back.
pub view UnpackButton(box: Box, seal: Seal, ...button) {
  live sealed = calls.deciding_on(SealedBox(box, seal))

  is_unpacking = not seal.is_unpacked

  <button
    aria-label={if is_unpacking { "Mark box {box.number} unpacked" }}
    on.click={await Server.sealing.set_unpacked(box.id, @sealed.seen, is_unpacking)}
    ...
  >
    if is_unpacking {
      <Icon name={icons.package_open}/>"Mark unpacked"
    } else {
      "It's still packed"
    }
  </button>
}

// This takes the place of the form that adds things.
pub view SealedCard(box: Box, seal: Seal, plan: Plan, on.reopen: SealedBox) {
  <div class="card stack">
    <h2>
      if seal.is_unpacked { "All unpacked" } else { "Taped shut" }
    </h2>
    <p>"{seal.sealer.name} sealed it on {day_text(seal.day, plan.today)}."</p>
    if seal.is_unpacked {
      <UnpackButton box={box} seal={seal}/>
    } else {
      <p class="muted">"Nothing can go in or come out."</p>
      if plan.move.moving_day <= plan.today {
        <UnpackButton box={box} seal={seal} class="primary"/>
      }
      if seal.may_reopen {
        <button on.click={on.reopen(SealedBox(box, seal))}>
          <Icon name={icons.scissors}/>"Reopen to repack"
        </button>
      } else {
        <p class="muted">
          "If you need something from it, ask {plan.organizer.name} to reopen it."
        </p>
      }
    }
  </div>
}

// This isn't a `dialog.confirm`, which would go with its button if someone else reopened the box.
pub view ReopenDialog(box: Box, asked_about: SealedBox, on.close) {
  fn reopen() {
    on.close()

    // allow(unchecked-edit): It was read when the question was opened, so no refresh changes it.
    await Server.sealing.reopen(box.id, calls.Seen.of(asked_about))
  }

  <dialog.AlertDialog aria-label="Reopen box {box.number}?" on.close={on.close()}>
    <h2>"Reopen box {box.number}?"</h2>
    <div class="confirm-buttons">
      <button on.click={on.close()}>"Cancel"</button>
      <button class="primary" on.click={await reopen()}>"Cut the tape"</button>
    </div>
  </dialog.AlertDialog>
}
