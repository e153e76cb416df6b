// How the page writes days, boxes and things.
import locale
import time { Date }
import ../../share/days { days_between, last_needed }
import ../../share/plan { Box, Person, Plan, Thing }

// As in "Sat, Mar 20". Any other year than this one is spelled out, so that a slip in it shows.
pub fn day_text(day: Date, today: Date) -> Text {
  date = locale.date(day, if day.year == today.year { :month_and_day } else { :medium })
  "{locale.date(day, :short_weekday)}, {date}"
}

pub fn count_days(count: Int) -> Text { count.with_noun("day", "days") }

// As in "in 19 days". People who are packing count days, so this never rounds to weeks.
pub fn how_soon(day: Date, today: Date) -> Text {
  match days_between(today, day) {
    0 => "today"
    1 => "tomorrow"
    -1 => "yesterday"
    count if count > 0 => "in {count_days(count)}"
    count => "{count_days(-count)} ago"
  }
}

// As in "Box 3 · Pots and pans".
pub fn box_title(box: Box) -> Text { "Box {box.number} · {box.details.name}" }

// As in "Kettle, Mugs, and 3 more".
pub fn thing_names(things: [Thing]) -> Text {
  names: List<Text> = things.map(thing => Text(thing.name))
  if names.size <= 3 { return locale.list(names) }
  locale.list([names[0], names[1], "{names.size - 2} more"])
}

// As in "Bo needs it until Fri, Mar 19". It names only those who need it that long.
pub fn who_needs(thing: Thing, plan: Plan) -> Text {
  until = last_needed(thing)
  names =
    thing.needs.filter(need => need.dates.last_needed == until).map(need => need.person.label())
  verb = if names.size == 1 { "needs" } else { "need" }
  "{locale.list(names)} {verb} it until {day_text(until, plan.today)}"
}

// As in "for Bo to check their dates", which follows "waiting".
pub fn for_dates_of(people: [Person]) -> Text {
  "for {locale.list(people.map(it => it.name))} to check their dates"
}
