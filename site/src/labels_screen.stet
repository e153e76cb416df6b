// A label for each box, to print and tape on.
import icons { Icon }
import time { Date }
import ../../share/plan { Box }
import ../../src/overview
import ./box_days { BoxDays }
import ./layout { Shell }

// `only` is a box's number.
view LabelsScreen(only: Int? = none) at "/labels" in Shell {
  live plan = await Server.overview.current()
  live boxes =
    @plan.boxes.filter(box => not box.things.is_empty() and (only is none or only == box.number))

  // Strangers carry these boxes, so some people won't want to say what's in them.
  var lists_contents = true

  <title>"Labels"</title>
  <header class="screen-only">
    <h1>"Labels"</h1>
    <label><input type="checkbox" checked={edit @lists_contents}/>"List what's inside"</label>
    <button class="primary" on.click={Window.print()}><Icon name={icons.printer}/>"Print"</button>
  </header>
  if @boxes.is_empty() {
    <p class="empty">"A box gets a label once there's something in it."</p>
  }
  <div class="labels">
    for box in @boxes {
      <BoxLabel box={box} today={@plan.today} lists_contents={@lists_contents}/>
    }
  </div>
}

view BoxLabel(box: Box, today: Date, lists_contents: Bool) {
  <div class="box-label">
    <div class="top">
      <span class="numeral">"{box.number}"</span>
      <div>
        if not box.details.room.is_blank() { <p class="room">{box.details.room}</p> }
        <h2>{box.details.name}</h2>
      </div>
    </div>
    <BoxDays class="label-days" box={box} today={today}/>
    if lists_contents {
      <p class="muted">{box.things.map(thing => Text(thing.name)).join(", ")}</p>
    }
  </div>
}
