// Choosing another box for one thing, and agreeing to places for all that hold a box open.
import ../../share/holdups { Holdup }
import ../../share/placing { Placement, placements }
import ../../share/plan { Box, Plan, Thing }
import ../../share/suggestions { destinations }
import ./destination_facts { RoomAndSpace, effect_text }
import ./dialog_frames { ListDialog }
import ./transfer_calls { move_things }

pub view MoveDialog(thing: Thing, box: Box, plan: Plan, on.close) {
  live places = destinations(thing, box, plan.boxes, plan.today)

  <ListDialog title="Move {thing.name}" label="Move to another box" on.close={on.close()}>
    if @places.is_empty() { <p class="empty">"No other box is open."</p> }
    <ul class="list">
      for place in @places {
        <li>
          <div>
            "Box {place.number} · {place.name}"
            <RoomAndSpace place={place}/>
            <small class="effect">{effect_text(place, plan.today)}</small>
          </div>
          <div class="choice">
            if place.is_suggested() { <span class="badge success">"Suggested"</span> }
            if not place.has_space { <span class="badge">"No space"</span> }
            <button
              class="small"
              aria-label="Choose box {place.number}"
              disabled={not place.has_space}
              on.click={await move_things([Placement { thing, place }], box, plan.today)}
            >
              "Choose"
            </button>
          </div>
        </li>
      }
    </ul>
    <button on.click={on.close()}>"Cancel"</button>
  </ListDialog>
}

// What the person is shown, which stays as it is if the plan changes while they read it.
pub data Proposal { source: Box, placed: List<Placement> }

// This draws nothing unless there are several things, and the person can move them all.
pub view MoveAllButton(box: Box, holdup: Holdup, plan: Plan, on.propose: Proposal) {
  if holdup.things.size < 2 or not holdup.things.all(thing => thing.may_move) { return }

  placed = placements(holdup.things, box, plan.boxes, plan.today) else return

  <button class="move-all" on.click={on.propose(Proposal { source: box, placed })}>
    "Move all {placed.size}"
  </button>
}

// A screen draws this, and not the card, which may go if someone else changes the plan.
pub view MoveAllDialog(proposal: Proposal, plan: Plan, on.close) {
  fn move_all() {
    Proposal { source, placed } = proposal

    // What the things cost their box may have changed since the list was shown.
    latest = plan.boxes.first_where(box => box.id == source.id) else source
    on.close()
    await move_things(placed, latest, plan.today)
  }

  title = "Move {proposal.placed.size} things out of box {proposal.source.number}?"

  <ListDialog title={title} on.close={on.close()}>
    <ul class="list">
      for it in proposal.placed key it.thing.id {
        <li>
          <div>
            <span class="route">
              <b>{it.thing.name}</b>" goes to box {it.place.number} · {it.place.name}"
            </span>
            <RoomAndSpace place={it.place}/>
            <small class="effect">{effect_text(it.place, plan.today)}</small>
          </div>
        </li>
      }
    </ul>
    if proposal.placed.all(it => it.place.days_opened_sooner == 0) {
      <p>"No box would be opened any sooner."</p>
    }
    <div class="confirm-buttons">
      <button on.click={on.close()}>"Cancel"</button>
      <button class="primary" on.click={await move_all()}>"Move them"</button>
    </div>
  </ListDialog>
}
