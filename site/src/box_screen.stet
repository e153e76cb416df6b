// One box, and what's in it. Its address has the number that's written on the real box.
import icons { Icon }
import router
import widgets/dialog
import widgets/menus
import ../../share/days { last_needed, longest_needed_first, stage }
import ../../share/holdups { holdup }
import ../../share/plan { Box, Plan }
import ../../share/sealed_box { SealedBox }
import ../../src/boxes
import ../../src/overview
import ./box_days { BoxDays }
import ./box_forms { RenameBoxDialog, ResizeBoxDialog }
import ./finishing_box { Finish, FinishButton, FinishDialog }
import ./holdup_card { HoldupCard }
import ./layout { Shell }
import ./seal_controls { ReopenDialog, SealButton, SealedCard }
import ./sizes { SpaceUsed }
import ./stages { StageBadge }
import ./thing_forms { NewThingForm }
import ./thing_row { ThingRow }
import ./transfer_dialogs { MoveAllDialog, Proposal }
import ./unchecked_warnings { ShiftOrKeepPrompt, UncheckedWarnings }
import ./wording { box_title }

view BoxScreen(number: Int) at "/boxes/{number}" in Shell {
  live plan = await Server.overview.current()
  var reopening: SealedBox? = none
  var finishing: Finish? = none

  if @plan.boxes.first_where(it => it.number == number) is some(box) {
    <title>{box_title(box)}</title>
    <BoxHeader box={box} plan={@plan} on.finish={@finishing = value}/>
    <ShiftOrKeepPrompt plan={@plan}/>
    <UncheckedWarnings box={box} plan={@plan}/>
    <BoxDays class="stats" box={box} today={@plan.today} says_how_soon/>
    <SpaceUsed box={box}/>
    <div class="with-aside">
      <Contents box={box} plan={@plan}/>
      if box.seal is some(seal) {
        <SealedCard box={box} seal={seal} plan={@plan} on.reopen={@reopening = value}/>
      } else {
        <NewThingForm box={box} plan={@plan}/>
      }
    </div>
    if @reopening is some(sealed) {
      <ReopenDialog box={box} asked_about={sealed} on.close={@reopening = none}/>
    }
  } else {
    <div class="stack centered">
      <h1>"There's no box {number} in this move."</h1>
      <a href="/boxes">"See all the boxes"</a>
    </div>
  }
  if @finishing is some(asked) {
    <FinishDialog asked={asked} plan={@plan} on.close={@finishing = none}/>
  }
}

view BoxHeader(box: Box, plan: Plan, on.finish: Finish) {
  <header>
    <hgroup>
      <h1>{box_title(box)}</h1>
      if not box.details.room.is_blank() { <p>"Goes to: {box.details.room}"</p> }
    </hgroup>
    <div class="row">
      <StageBadge stage={stage(box, plan)}/>
      if stage(box, plan) is :in_use {
        <FinishButton box={box} plan={plan} on.ask={on.finish(value)}/>
      }
      if stage(box, plan) is :ready_to_seal {
        <SealButton box={box} plan={plan} class="primary"/>
      }
      if not box.things.is_empty() {
        <a class="button" href="/labels?only={box.number}"><Icon name={icons.printer}/>"Label"</a>
      }
      if plan.is_organizer { <BoxMenu box={box}/> }
    </div>
  </header>
}

// The things that are needed longest come first, since they decide the sealing day.
view Contents(box: Box, plan: Plan) {
  live held = holdup(box, plan.today)
  var proposal: Proposal? = none

  <div class="stack">
    if @held is some(held) {
      <HoldupCard box={box} holdup={held} plan={plan} on.propose={@proposal = value}/>
    }
    <div class="row">
      <h2>"What's in it"</h2>
      // On a phone, the form is below the whole list.
      if box.seal is none {
        <button class="end narrow-only" on.click={Window.focus("thing-name")}>
          <Icon name={icons.plus}/>"Add"
        </button>
      }
    </div>
    if box.things.is_empty() {
      <p class="empty">"Nothing yet. The box gets its days once there's something in it."</p>
    } else {
      <ul class="list">
        for thing in longest_needed_first(box.things) {
          <ThingRow
            thing={thing}
            is_holding={@held?.until == last_needed(thing)}
            box={box}
            plan={plan}
          />
        }
      </ul>
    }
  </div>
  if @proposal is some(proposal) {
    <MoveAllDialog proposal={proposal} plan={plan} on.close={@proposal = none}/>
  }
}

view BoxMenu(box: Box) {
  var is_renaming = false
  var is_resizing = false

  fn remove() {
    if await dialog.confirm("Remove box {box.number}?", accept: "Remove", is_destructive: true) {
      await Server.boxes.remove(box.id)
      router.replace("/boxes")
    }
  }

  <menus.Menu class="icon" aria-label="More for this box">
    view label() { <Icon name={icons.ellipsis}/> }
    <menus.MenuItem on.click={@is_renaming = true}>"Rename box"</menus.MenuItem>
    if box.seal is none {
      <menus.MenuItem on.click={@is_resizing = true}>"Change size"</menus.MenuItem>
    }
    <menus.MenuItem on.click={await remove()}>"Remove box"</menus.MenuItem>
  </menus.Menu>
  if @is_renaming {
    <RenameBoxDialog box={box} on.close={@is_renaming = false}/>
  }
  if @is_resizing {
    <ResizeBoxDialog box={box} on.close={@is_resizing = false}/>
  }
}
