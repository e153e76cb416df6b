// Everything in every box, for answering "Where's the kettle?"
import fields
import locale
import time { Date }
import unicode
import extra/data_table { Column, FilterOption, Query }
import ../../share/days { first_wanted, last_needed, stage }
import ../../share/plan { Box, Plan, Thing }
import ../../src/overview
import ./box_search { read_box_search }
import ./layout { Shell }
import ./stages { stage_name }
import ./wording { day_text }

pub data Entry {
  id: Text,
  name: Text,
  box_number: Int,
  box_name: Text,
  room: Text,
  room_key: Text,
  status: Text,
  people: Text,
  last_needed: Date,
  first_wanted: Date,
  found_by: Text = "",  // the search for a box that found it
}

pub Entry is fields.Fields

fn Entry.new(thing: Thing, box: Box, status: Str) -> Entry {
  Entry {
    id: thing.id,
    name: thing.name,
    box_number: box.number,
    box_name: box.details.name,
    room: box.details.room,
    room_key: box.details.room_key(),
    status,
    people: thing.needs.map(need => need.person.label()).join(", "),
    last_needed: last_needed(thing),
    first_wanted: first_wanted(thing),
  }
}

fn entries(plan: Plan, only_mine: Bool) -> List<Entry> {
  plan.boxes.flat_map(box => {
    status = stage_name(stage(box, plan))
    listed = box.things.filter(thing => not only_mine or thing.dates_of(plan.me) is not none)
    listed.map(thing => Entry(thing, box, status))
  })
}

// Each room that's listed or ticked, as its lowest-numbered box spells it.
fn rooms(plan: Plan, listed: [Entry], ticked: [Text]) -> List<FilterOption> {
  var keys = Set.of(listed.map(entry => entry.room_key) + ticked), options = List<FilterOption>()
  for box in plan.boxes {
    value = box.details.room_key()
    if not value.is_empty() and keys.swap_remove(value) {
      options.push(FilterOption { value, label: unicode.trim(box.details.room) })
    }
  }

  locale.sort_by(edit options, option => option.label)
  options
}

// The table would look for "box" and "3" anywhere in a row, and has no way to leave words out. So
// when a search asks for a box, we pick the rows, and give it just their `found_by` to search.
fn searching_found_by(column: Column) -> Column {
  Column { ..column, searchable: column.field == "box_number", also_shows: ["found_by"] }
}

view ThingsScreen(edit only_mine: Bool = false) at "/things" in Shell {
  live plan = await Server.overview.current()
  var query = Query {}
  live rows = entries(@plan, @only_mine)
  live ticked_rooms = @query.filter_values("room_key")
  live room_options = rooms(@plan, @rows, @ticked_rooms)
  live columns = [
    data_table.column("name", "Thing", cell_class: "wrap"),
    data_table.column("box_number", "Box", cell_class: "card-top"),
    data_table.column("box_name", "Label", cell_class: "wrap"),
    data_table.column("room_key", "Room", options: @room_options, also_shows: ["room"]),
    data_table.column("status", "Box status", filter: true),
    data_table.column("people", "Needed by", cell_class: "wrap"),
    data_table.column("last_needed", "Until", cell_class: "wide-only"),
    data_table.column("first_wanted", "Back on", cell_class: "wide-only"),
  ]
  live asked = read_box_search(@query.search)

  // This table isn't drawn. It matches the other words as any search would.
  live narrowed = data_table.table(
    @rows.filter(it => @asked?.asks_for(it.box_number, [it.name, it.box_name]) == true),
    entry => entry.id,
    @columns,
    Query { search: @asked?.other_words else "" },
  )
  live found = Set.of(@narrowed.matching_rows().map(entry => entry.id))
  live table = data_table.table(
    if @asked is none {
      @rows
    } else {
      @rows.map(it => Entry { ..it, found_by: if @found.has(it.id) { @query.search } else { "" } })
    },
    entry => entry.id,
    if @asked is none { @columns } else { @columns.map(searching_found_by) },
    @query,
    default_sort: "name",
    on.query: @query = value,
  )

  <title>"Find a thing"</title>
  <header><h1>"Where did we put it?"</h1></header>
  <data_table.DataTable
    table={@table}
    label="Things"
    empty="Things are listed here once they're in a box."
  >
    view filters() {
      <label><input type="checkbox" checked={edit @only_mine}/>"Only mine"</label>
    }
    view cell(entry, field) {
      match field {
        "name" => <a class="row-link" href="/boxes/{entry.box_number}">{entry.name}</a>
        "box_number" => <b>"Box {entry.box_number}"</b>
        "room_key" => "{entry.room}"
        "last_needed" => "{day_text(entry.last_needed, @plan.today)}"
        "first_wanted" => "{day_text(entry.first_wanted, @plan.today)}"
        else => "{@table.cell_text(entry, field)}"
      }
    }
  </data_table.DataTable>
}
