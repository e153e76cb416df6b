// What someone sees until they're part of a move.
import locale
import ../../src/household
import ../../src/moves
import ./invitation_screen { Waiting }
import ./layout { Field }
import ./welcome { OpenBoxDrawing }

pub view StartScreen() {
  live awaited = Server.household.awaited()

  <title>"Start a move"</title>
  <h1>"Let's get you packing"</h1>
  <div class="columns">
    <form class="card" on.submit={await Server.moves.start(locale.zone_name() else "UTC", form)}>
      <hgroup>
        <h2>"Are you organizing the move?"</h2>
        <p>"You set the date and list the boxes. Then everyone adds their things."</p>
      </hgroup>
      <Field label="Name of the move" name="name" placeholder="To the new house" required/>
      <Field label="Moving day" name="moving_day" type="date" required/>
      <button class="primary">"Start the plan"</button>
    </form>
    <div class="card stack centered">
      <OpenBoxDrawing/>
      <h2>"Is someone else organizing?"</h2>
      if @awaited is some(some(invitation)) {
        <Waiting invitation={invitation}/>
      } else {
        <p class="muted">
          "Ask them for the invitation link on their Household page, and open it."
        </p>
      }
    </div>
  </div>
}
