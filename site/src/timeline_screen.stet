// Each box as a bar: how long it's in use, how much of that is down to a holdup, and how long it
// then stays shut.
import locale
import time { Date }
import ../../share/days { opening_day, sealing_day }
import ../../share/holdups { holdup }
import ../../share/plan { Box }
import ../../src/overview
import ./layout { Shell }
import ./time_scale { Scale }
import ./wording { box_title, day_text, thing_names }

view TimelineScreen() at "/timeline" in Shell {
  live plan = await Server.overview.current()
  live scale = Scale(@plan)
  live boxes = @plan.boxes
    .filter(box => not box.things.is_empty())
    .sorted_by(box => shut_from(box) else @plan.today)

  <title>"Timeline"</title>
  <header>
    <h1>"Timeline"</h1>
    <p class="row legend">
      <span><i class="in-use"></i>"In use"</span>
      <span><i class="held"></i>"Held open"</span>
      <span><i class="shut"></i>"Shut"</span>
      <span><i class="opening"></i>"Opening day"</span>
    </p>
  </header>
  if @boxes.is_empty() {
    <p class="empty">"Each box appears here once there's something in it."</p>
  } else {
    <div class="timeline" style.--moving-day="{@scale.position(@scale.moving_day)}%">
      <Axis scale={@scale}/>
      for box in @boxes {
        <BoxLine box={box} scale={@scale} today={@plan.today}/>
      }
    </div>
  }
}

// The day that a box really was sealed, or else the day that it can be.
fn shut_from(box: Box) -> Date? {
  if box.seal is some(seal) { seal.day } else { sealing_day(box.things) }
}

view Axis(scale: Scale) {
  <div class="line axis" aria-hidden="true">
    <div class="track">
      for day in scale.ticks() key day.day_number() {
        <small class="tick" style.left="{scale.position(day)}%">
          if day == scale.moving_day { <b>"Moving day"</b> }
          {locale.date(day, :month_and_day)}
        </small>
      }
    </div>
  </div>
}

view BoxLine(box: Box, scale: Scale, today: Date) {
  sealing = shut_from(box) else return
  opening = opening_day(box.things) else return
  verb = if box.seal is none { "Seal" } else { "Sealed" }
  ending = if box.seal?.is_unpacked == true {
    "unpacked"
  } else {
    "open {day_text(opening, today)}"
  }

  (sealed_at, opened_at) = (scale.position(sealing), scale.position(opening))

  <div class="line">
    <div class="name">
      <a href="/boxes/{box.number}">{box_title(box)}</a>
      <small>"{verb} {day_text(sealing, today)} · {ending}"</small>
    </div>
    <div class="track">
      <Bar class="bar in-use" start={0.0} end={sealed_at}/>
      if holdup(box, today) is some(held) and held.day_without is some(sooner) {
        <Bar
          class="bar held"
          start={scale.position(sooner)}
          end={sealed_at}
          text={thing_names(held.things)}
        />
      }
      <Bar class="bar shut" start={sealed_at} end={opened_at}/>
      <i class="opening" style.left="{opened_at}%"></i>
    </div>
  </div>
}

view Bar(start: F64, end: F64, text: Str = "", ...span) {
  <span style.left="{start}%" style.width="{max(0.0, end - start)}%" title={text} ...>{text}</span>
}
