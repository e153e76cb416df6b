// Where an invitation link leads.
import ../../src/household { Invitation }
import ./layout { Shell }
import ./welcome { OpenBoxDrawing }

view InvitationScreen(move_id: Text) at "/join/{move_id}" in Shell {
  live answer = await Server.household.invitation(move_id)

  (invitation, standing) = @answer

  <title>"Join a move"</title>
  <div class="stack centered">
    <OpenBoxDrawing/>
    <h1>
      if standing is :member(move_name) { "{move_name}" } else { "Join a move" }
    </h1>
    match standing {
      :stranger => {
        <p>"{invitation.organizer_name} has invited you to pack with them."</p>
        <button class="primary" on.click={await Server.household.ask_to_join(move_id)}>
          "Ask to join"
        </button>
      }
      :waiting => <Waiting invitation={invitation}/>
      :member(_) => {
        <p role="status">"You're in!"</p>
        <a class="button primary" href="/">"See the plan"</a>
      }
      :in_another_move => {
        <p>"You're part of another move. To join this one, leave or delete that one first."</p>
        <a href="/household">"Go to your household"</a>
      }
    }
  </div>
}

pub view Waiting(invitation: Invitation) {
  <p role="status">"Waiting for {invitation.organizer_name} to let you in."</p>
  <button on.click={await Server.household.stop_asking()}>"Take back my request"</button>
}
