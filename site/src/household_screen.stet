// Who is in the move, and who is asking to be.
import avatar { Avatar }
import browser { window }
import icons { Icon }
import widgets/dialog
import widgets/menus
import widgets/toasts
import ../../share/plan { Person, Plan }
import ../../src/household { Newcomer }
import ../../src/overview
import ./layout { Shell }
import ./move_settings { Deleting, Leaving, MoveForm }

view HouseholdScreen() at "/household" in Shell {
  live plan = await Server.overview.current()
  live newcomers = await Server.household.newcomers()

  <title>"Household"</title>
  <h1>"Household"</h1>
  <div class="columns">
    <section class="wide">
      <h2>"Who's packing"</h2>
      <ul class="list people">
        for person in @plan.people { <PersonRow person={person} plan={@plan}/> }
        for newcomer in @newcomers { <NewcomerRow newcomer={newcomer}/> }
      </ul>
      <InvitationLink plan={@plan}/>
    </section>
    <section>
      <h2>"The move"</h2>
      if @plan.is_organizer {
        <MoveForm plan={@plan}/>
        <Deleting plan={@plan}/>
      } else {
        <Leaving plan={@plan}/>
      }
    </section>
  </div>
}

view PersonRow(person: Person, plan: Plan) {
  fn hand_over() {
    detail = "They'll set the date, list the boxes and let people in, and you no longer will."
    if await dialog.confirm(
      "Make {person.name} the organizer?",
      detail: detail,
      accept: "Hand over",
    ) {
      await Server.household.hand_over(person.id)
    }
  }

  fn remove() {
    detail = "They won't see the plan any more. Their things and dates stay in it."
    if await dialog.confirm(
      "Remove {person.name}?",
      detail: detail,
      accept: "Remove",
      is_destructive: true,
    ) {
      await Server.household.remove(person.id)
    }
  }

  <li>
    <Avatar name={person.name}/>
    <div>
      {person.name} if person.id == plan.me.id { " (you)" }
    </div>
    if person.id == plan.organizer.id {
      <span class="badge">"Organizer"</span>
    } else if plan.is_organizer {
      <menus.Menu class="ghost icon" aria-label="More for {person.name}">
        view label() { <Icon name={icons.ellipsis}/> }
        <menus.MenuItem on.click={await hand_over()}>"Make organizer"</menus.MenuItem>
        <menus.MenuItem on.click={await remove()}>"Remove from household"</menus.MenuItem>
      </menus.Menu>
    }
  </li>
}

view NewcomerRow(newcomer: Newcomer) {
  <li>
    <Avatar name={newcomer.name}/>
    <div>"{newcomer.name} asked to join"<small>{newcomer.email}</small></div>
    <button
      class="ghost"
      aria-label="Turn away {newcomer.name}"
      on.click={await Server.household.turn_away(newcomer.id)}
    >
      "Turn away"
    </button>
    <button
      class="primary"
      aria-label="Let in {newcomer.name}"
      on.click={await Server.household.let_in(newcomer.id)}
    >
      "Let in"
    </button>
  </li>
}

view InvitationLink(plan: Plan) {
  var origin = ""
  live link = "{@origin}/join/{plan.move_id}"

  // The server draws the first screen, and only the browser knows the address that it used.
  task read_origin { @origin = window.location.origin }

  fn copy_link() {
    if await Clipboard.write(@link) {
      toasts.show("Link copied")
    } else {
      toasts.show("Your browser wouldn't copy it. Select the link instead.", kind: :warning)
    }
  }

  who = if plan.is_organizer { "you let" } else { "{plan.organizer.name} lets" }

  <div class="card stack">
    <h3>"Invite the rest of the household"</h3>
    <p class="muted">"Send them this link. They won't see the plan until {who} them in."</p>
    <div class="row">
      <input class="grow" aria-label="Invitation link" readonly value={@link}/>
      <button on.click={await copy_link()}><Icon name={icons.link}/>"Copy link"</button>
    </div>
  </div>
}
