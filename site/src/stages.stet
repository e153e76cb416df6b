// How the page shows the stage that a box has reached.
import ../../share/days { Stage }

pub table stage_name(stage: Stage) -> Str {
  :empty         => "Empty"
  :in_use        => "Still in use"
  :waiting       => "Waiting for dates"
  :ready_to_seal => "Ready to seal"
  :sealed        => "Sealed"
  :ready_to_open => "Time to open"
  :unpacked      => "Unpacked"
}

table tone(stage: Stage) -> Literal {
  :in_use or :waiting              => "warning"
  :ready_to_seal or :ready_to_open => "success"
  else                             => ""
}

pub view StageBadge(stage: Stage) {
  <span class="badge {tone(stage)}">{stage_name(stage)}</span>
}
