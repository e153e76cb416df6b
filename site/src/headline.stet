// The top of the plan names the last box to close, or says why there isn't one.
import ../../share/days { stage }
import ../../share/holdups { holdup, last_to_close }
import ../../share/plan { Box, Plan }
import ./welcome { OpenBoxDrawing }
import ./wording { box_title, day_text, thing_names, who_needs }

pub view Headline(plan: Plan) {
  live last = last_to_close(plan.boxes)

  <div class="headline">
    <div class="words">
      if @last.first() is some(box) {
        <LastBox box={box} ties={@last.size - 1} plan={plan}/>
      } else if plan.boxes.any(box => box.seal?.is_unpacked == false) {
        <h2>"The last box is closed"</h2>
        <p>"Everything is packed. Each box has a day to be opened."</p>
      } else if plan.boxes.any(box => box.seal is not none) {
        <h2>"Welcome home"</h2>
        <p>"Every box is unpacked."</p>
      } else {
        <FirstSteps plan={plan}/>
      }
    </div>
    <OpenBoxDrawing/>
  </div>
}

view LastBox(box: Box, ties: Int, plan: Plan) {
  if holdup(box, plan.today) is some(held) {
    <small>"The last box to close"</small>
    <h2><a href="/boxes/{box.number}">{box_title(box)}</a></h2>
    <p>
      "It's held open by " <b>{thing_names(held.things)}</b>
      if held.things is [thing] {
        ". {who_needs(thing, plan)}."
      } else {
        ", until {day_text(held.until, plan.today)}."
      }
      if ties > 0 {
        " {ties.with_noun("other box stays", "other boxes stay")} open as long."
      }
    </p>
  } else if plan.boxes.any(it => stage(it, plan) is :waiting) {
    <h2>"Not so fast"</h2>
    <p>"Moving day has changed, so some things may be needed for longer than their dates say."</p>
  } else {
    <h2>"Get the tape"</h2>
    <p>"Nobody needs anything after today, so every box can be sealed."</p>
  }
}

view FirstSteps(plan: Plan) {
  <h2>"Nothing's packed yet"</h2>
  <ol>
    if plan.is_organizer {
      <li><a href="/boxes">"List the boxes."</a></li>
      <li><a href="/household">"Invite the household."</a></li>
    } else {
      <li>"{plan.organizer.name} lists " <a href="/boxes">"the boxes."</a></li>
    }
    <li>"Everyone adds their things, and says how long they need them."</li>
  </ol>
}
