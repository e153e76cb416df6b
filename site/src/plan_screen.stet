// The first screen, which says how the move stands.
import ../../src/overview
import ./layout { Shell }
import ./wording { day_text, how_soon }

view PlanScreen() at "/" in Shell {
  live plan = await Server.overview.current()

  (moving_day, today) = (@plan.move.moving_day, @plan.today)
  verb = if moving_day < today { "was" } else { "is" }

  <title>{@plan.move.name}</title>
  <header>
    <hgroup>
      <h1>{@plan.move.name}</h1>
      <p>"Moving day {verb} {day_text(moving_day, today)}, {how_soon(moving_day, today)}"</p>
    </hgroup>
  </header>
}
