// Everything in every box, for answering "Where's the kettle?"
import locale
import unicode
import extra/data_table { FilterOption, Query }
import ../../share/days { stage }
import ../../share/plan { Plan }
import ../../src/overview
import ./layout { Shell }
import ./stages { stage_name }
import ./thing_search { Entry, search_results }
import ./wording { day_text }

fn entries(plan: Plan, only_mine: Bool) -> List<Entry> {
  plan.boxes.flat_map(box => {
    status = stage_name(stage(box, plan))
    listed = box.things.filter(thing => not only_mine or thing.dates_of(plan.me) is not none)
    listed.map(thing => Entry(thing, box, status))
  })
}

// Each room that's listed or ticked, as its lowest-numbered box spells it.
fn rooms(plan: Plan, listed: [Entry], ticked: [Text]) -> List<FilterOption> {
  var keys = Set.of(listed.map(entry => entry.room_key) + ticked), options = List<FilterOption>()
  for box in plan.boxes {
    value = box.details.room_key()
    if not value.is_empty() and keys.swap_remove(value) {
      options.push(FilterOption { value, label: unicode.trim(box.details.room) })
    }
  }

  locale.sort_by(edit options, option => option.label)
  options
}

view ThingsScreen(edit only_mine: Bool = false) at "/things" in Shell {
  live plan = await Server.overview.current()
  var query = Query {}
  live rows = entries(@plan, @only_mine)
  live ticked_rooms = @query.filter_values("room_key")
  live room_options = rooms(@plan, @rows, @ticked_rooms)
  live columns = [
    data_table.column("name", "Thing", cell_class: "wrap"),
    data_table.column("box_number", "Box", cell_class: "card-top"),
    data_table.column("box_name", "Label", cell_class: "wrap"),
    data_table.column("room_key", "Room", options: @room_options, also_shows: ["room"]),
    data_table.column("status", "Box status", filter: true),
    data_table.column("people", "Needed by", cell_class: "wrap"),
    data_table.column("last_needed", "Until", cell_class: "wide-only"),
    data_table.column("first_wanted", "Back on", cell_class: "wide-only"),
  ]
  live results = search_results(@rows, @columns, @query.search)
  live table = data_table.table(
    @results.rows,
    entry => entry.id,
    @results.columns,
    @query,
    default_sort: "name",
    on.query: @query = value,
  )

  <title>"Find a thing"</title>
  <header><h1>"Where did we put it?"</h1></header>
  <data_table.DataTable
    table={@table}
    label="Things"
    empty="Things are listed here once they're in a box."
  >
    view filters() {
      <label><input type="checkbox" checked={edit @only_mine}/>"Only mine"</label>
    }
    view cell(entry, field) {
      match field {
        "name" => <a class="row-link" href="/boxes/{entry.box_number}">{entry.name}</a>
        "box_number" => <b>"Box {entry.box_number}"</b>
        "room_key" => "{entry.room}"
        "last_needed" => "{day_text(entry.last_needed, @plan.today)}"
        "first_wanted" => "{day_text(entry.first_wanted, @plan.today)}"
        else => "{@table.cell_text(entry, field)}"
      }
    }
  </data_table.DataTable>
}
