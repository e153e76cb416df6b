// All the boxes, each drawn as cardboard with a label on it.
import icons { Icon }
import ../../share/days { stage }
import ../../share/holdups { holdup }
import ../../share/plan { Box, Plan }
import ../../src/overview
import ./box_days { BoxDays }
import ./box_forms { NewBoxForm }
import ./layout { Shell }
import ./sizes { SpaceUsed }
import ./stages { StageBadge }
import ./wording { thing_names }

view BoxesScreen() at "/boxes" in Shell {
  live plan = await Server.overview.current()

  <title>"Boxes"</title>
  <header>
    <h1>"Boxes"</h1>
    <a class="button" href="/labels"><Icon name={icons.printer}/>"Print labels"</a>
  </header>
  if @plan.is_organizer { <NewBoxForm/> }
  if @plan.boxes.is_empty() {
    <p class="empty">
      if @plan.is_organizer {
        "List your first box, and everyone can start adding things to it."
      } else {
        "{@plan.organizer.name} hasn't listed any boxes yet."
      }
    </p>
  }
  <ul class="cartons">
    for box in @plan.boxes { <li><Carton box={box} plan={@plan}/></li> }
  </ul>
}

view Carton(box: Box, plan: Plan) {
  <a
    class="carton"
    class.taped={box.seal?.is_unpacked == false}
    class.flattened={box.seal?.is_unpacked == true}
    href="/boxes/{box.number}"
  >
    <div class="side">
      <span class="numeral">"{box.number}"</span>
      <span class="room">{box.details.room}</span>
    </div>
    <div class="sticker">
      <h2>{box.details.name}</h2>
      <BoxDays class="label-days" box={box} today={plan.today}/>
      if holdup(box, plan.today) is some(held) and held.days_to_gain() > 0 {
        <p class="held">"Held open by " <b>{thing_names(held.things)}</b></p>
      }
      <div class="fullness"><SpaceUsed box={box}/></div>
      <p class="row">
        <StageBadge stage={stage(box, plan)}/>
        <small class="end muted">{box.things.size.with_noun("thing", "things")}</small>
      </p>
    </div>
  </a>
}
