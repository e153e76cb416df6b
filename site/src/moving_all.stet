// Moving all the things that hold a box open, in one go.
import widgets/dialog
import ../../share/holdups { Holdup }
import ../../share/placing { Placement, placements }
import ../../share/plan { Box, Plan }
import ../../share/transfer { Transfer }
import ../../src/together
import ./moving { RoomAndSpace, effect_text, way_back }

// What the person is shown, which stays as it is if the plan changes while they read it.
pub data Proposal { source: Box, placed: List<Placement> }

// This draws nothing unless there are several things, and the person can move them all.
pub view MoveAllButton(box: Box, holdup: Holdup, plan: Plan, on.propose: Proposal) {
  if holdup.things.size < 2 or not holdup.things.all(thing => thing.may_move) { return }

  placed = placements(holdup.things, box, plan.boxes, plan.today) else return

  <button class="move-all" on.click={on.propose(Proposal { source: box, placed })}>
    "Move all {placed.size}"
  </button>
}

// A screen draws this, and not the card, which may go if someone else changes the plan.
pub view MoveAllDialog(proposal: Proposal, plan: Plan, on.close) {
  fn move_all() {
    Proposal { source, placed } = proposal
    asked = placed.map(it => Transfer {
      thing_id: it.thing.id,
      source_id: source.id,
      box_id: it.place.box_id,
      max_delay: it.place.days_sealed_later,
      max_sooner: it.place.days_opened_sooner,
    })

    // What the things cost their box may have changed since the list was shown.
    latest = plan.boxes.first_where(box => box.id == source.id) else source
    back = way_back(latest, placed, plan.today)
    news = "{placed.size} things moved out of box {source.number}"
    on.close()
    await Server.together.move_all(asked)
    moving.offer_undo(news, back)
  }

  title = "Move {proposal.placed.size} things out of box {proposal.source.number}?"

  <dialog.Dialog aria-label={title} on.close={on.close()}>
    <div class="stack">
      // If the focus began on a button, a long list would open scrolled to its end.
      <h2 tabindex="-1" autofocus>{title}</h2>
      <ul class="list">
        for it in proposal.placed key it.thing.id {
          <li>
            <div>
              <span class="route">
                <b>{it.thing.name}</b>" goes to box {it.place.number} · {it.place.name}"
              </span>
              <RoomAndSpace place={it.place}/>
              <small class="effect">{effect_text(it.place, plan.today)}</small>
            </div>
          </li>
        }
      </ul>
      if proposal.placed.all(it => it.place.days_opened_sooner == 0) {
        <p>"No box would be opened any sooner."</p>
      }
      <div class="confirm-buttons">
        <button on.click={on.close()}>"Cancel"</button>
        <button class="primary" on.click={await move_all()}>"Move them"</button>
      </div>
    </div>
  </dialog.Dialog>
}
