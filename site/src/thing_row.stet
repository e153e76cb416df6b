// One thing in a box, with everyone's dates for it and what this person can do to it.
import avatar { Avatar }
import calls
import icons { Icon }
import widgets/dialog
import widgets/menus
import ../../share/plan { Box, Need, Plan, Thing }
import ../../src/needs
import ../../src/things
import ./sizes { thing_size_text }
import ./thing_forms { MyDatesDialog, RenameThingDialog, ResizeThingDialog }
import ./transfer_dialogs { MoveDialog }
import ./wording { day_text }

type Editor = dates | name | size | place

pub view ThingRow(thing: Thing, is_holding: Bool, box: Box, plan: Plan) {
  var editor: Editor? = none

  label = if thing.dates_of(plan.me) is none { "I need it too" } else { "My dates" }

  <li class="thing" tabindex="-1">
    <div class="row heading">
      <h3>{thing.name}</h3>
      <small class="muted size">{thing_size_text(thing.size)}</small>
      if is_holding { <span class="badge primary">"Holding it open"</span> }
      <div class="row buttons">
        <button class="small" aria-label="{label}: {thing.name}" on.click={@editor = :dates}>
          {label}
        </button>
        if thing.may_move {
          <ThingMenu thing={thing} box={box} plan={plan} on.open={@editor = value}/>
        }
      </div>
    </div>
    for need in thing.needs key need.person.id { <NeedLine need={need} plan={plan}/> }
    match @editor {
      some(:dates) => <MyDatesDialog thing={thing} box={box} plan={plan} on.close={@editor = none}/>
      some(:name) => <RenameThingDialog thing={thing} on.close={@editor = none}/>
      some(:size) => <ResizeThingDialog thing={thing} on.close={@editor = none}/>
      some(:place) => <MoveDialog thing={thing} box={box} plan={plan} on.close={@editor = none}/>
      none => {}
    }
  </li>
}

view NeedLine(need: Need, plan: Plan) {
  <p class="need">
    <Avatar name={need.person.name} class="face" aria-hidden="true"/>
    <span class="who">{need.person.label()}</span>
    <span class="when">"until " <b>{day_text(need.dates.last_needed, plan.today)}</b></span>
    <span class="when">"back on " <b>{day_text(need.dates.first_wanted, plan.today)}</b></span>
  </p>
}

view ThingMenu(thing: Thing, box: Box, plan: Plan, on.open: Editor) {
  live name = calls.deciding_on(thing.name)

  fn remove() {
    if await dialog.confirm("Remove {thing.name}?", accept: "Remove", is_destructive: true) {
      await Server.things.remove(thing.id, @name.seen)
    }
  }

  is_shared = thing.needs.size > 1 and thing.dates_of(plan.me) is not none

  if box.seal is not none and not is_shared { return }
  <menus.Menu class="ghost icon small" aria-label="More for {thing.name}">
    view label() { <Icon name={icons.ellipsis}/> }
    if box.seal is none {
      <menus.MenuItem on.click={on.open(:place)}>"Move to another box"</menus.MenuItem>
      <menus.MenuItem on.click={on.open(:size)}>"Change size"</menus.MenuItem>
    }
    if thing.is_only_mine and box.seal is none {
      <menus.MenuItem on.click={on.open(:name)}>"Rename"</menus.MenuItem>
    }
    if is_shared {
      <menus.MenuItem on.click={await Server.needs.clear(thing.id)}>
        "Take my dates off"
      </menus.MenuItem>
    }
    if thing.is_only_mine and box.seal is none {
      <menus.MenuItem on.click={await remove()}>"Remove from the plan"</menus.MenuItem>
    }
  </menus.Menu>
}
