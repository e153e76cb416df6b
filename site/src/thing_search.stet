// Find's rows, and which of them a search lists.
import fields
import time { Date }
import extra/data_table { Column, Query }
import ../../share/days { first_wanted, last_needed }
import ../../share/plan { Box, Thing }
import ./box_search { BoxSearch, read_box_search }

pub data Entry {
  id: Text,
  name: Text,
  box_number: Int,
  box_name: Text,
  room: Text,
  room_key: Text,
  status: Text,
  people: Text,
  last_needed: Date,
  first_wanted: Date,
  found_by: Text = "",  // Only `search_results` sets this.
}

pub Entry is fields.Fields

pub fn Entry.new(thing: Thing, box: Box, status: Str) -> Entry {
  Entry {
    id: thing.id,
    name: thing.name,
    box_number: box.number,
    box_name: box.details.name,
    room: box.details.room,
    room_key: box.details.room_key(),
    status,
    people: thing.needs.map(need => need.person.label()).join(", "),
    last_needed: last_needed(thing),
    first_wanted: first_wanted(thing),
  }
}

// The rows and columns to give a table that's showing this search. The table handles most searches
// itself, but would look for "box" and "3" anywhere in a row. So for one that asks for a box, it
// lists just what `found_in_boxes` finds.
pub helper search_results(all_rows: List<Entry>, all_columns: [Column], search: Text) {
  live asked = read_box_search(search)
  live found = found_in_boxes(all_rows, all_columns, @asked)

  // A table can't be told which rows match. If it were given only those, its filters would lose
  // their other choices. So each that matches gets the search as its text, and no other is
  // searched.
  pub live rows = if @asked is none {
    all_rows
  } else {
    all_rows.map(it => Entry { ..it, found_by: if @found.ids.has(it.id) { search } else { "" } })
  }

  pub live columns = if @asked is none { all_columns } else { all_columns.map(searching_found_by) }
}

// The things in the boxes that were asked for, or named after them, that have the other words too.
helper found_in_boxes(rows: List<Entry>, columns: [Column], asked: BoxSearch?) {
  // Only a table knows how it writes each cell, so one that's never drawn matches those words.
  live matcher = data_table.table(
    rows.filter(it => asked?.asks_for(it.box_number, [it.name, it.box_name]) == true),
    entry => entry.id,
    columns,
    Query { search: asked?.other_words else "" },
  )

  pub live ids = Set.of(@matcher.matching_rows().map(entry => entry.id))
}

// A search reads `also_shows` only through a searchable column. This one has just a number, which
// can't stand in for the word "box".
fn searching_found_by(column: Column) -> Column {
  Column { ..column, searchable: column.field == "box_number", also_shows: ["found_by"] }
}
