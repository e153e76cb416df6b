// The first screen, which says how the move stands.
import locale
import ../../src/household
import ../../src/overview
import ./layout { Shell }
import ./outdated_dates { ReviewPrompt }
import ./wording { day_text, how_soon }

view PlanScreen() at "/" in Shell {
  live plan = await Server.overview.current()
  live newcomers = await Server.household.newcomers()

  (moving_day, today) = (@plan.move.moving_day, @plan.today)
  verb = if moving_day < today { "was" } else { "is" }

  <title>{@plan.move.name}</title>
  <header>
    <hgroup>
      <h1>{@plan.move.name}</h1>
      <p>"Moving day {verb} {day_text(moving_day, today)}, {how_soon(moving_day, today)}"</p>
    </hgroup>
  </header>
  <ReviewPrompt plan={@plan}/>
  if not @newcomers.is_empty() {
    <p class="alert primary">
      <a href="/household">"{locale.list(@newcomers.map(it => it.name))} asked to join."</a>
    </p>
  }
}
