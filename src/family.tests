// What the scenes share. Each begins on Monday, March 1, 2027.
import calls { Edit, ExportCall, Seen }
import test_tabs { BrowserTab }
import time { Date }
import server/scenarios { TestClient }
import ../share/checklist { Checklist }
import ../share/finish_list { still_needed }
import ../share/plan { Box, BoxDetails, Dates, MoveDetails, Plan, Thing }
import ../share/sealed_box { SealedBox }
import ../share/space { BoxSize, ThingSize }
import ./account { joined }
import ./boxes
import ./finishing
import ./household
import ./moves
import ./needs
import ./overview
import ./sealing
import ./things { NewThing }

pub fn march(day: Int) -> Date { Date.of(2027, 3, day) else panic("March has no such day") }

// Returns the organizer of a new move, which is on Saturday, March 20.
pub fn organizer(name: Str) -> TestClient {
  client = joined(name)
  details = MoveDetails { name: "{name}'s move", moving_day: march(20) }
  client.send(Server.moves.start("UTC", details))
  client
}

pub fn plan_of(client: TestClient) -> Plan { client.send(Server.overview.current()) }

pub fn moving_day_call(client: TestClient, day: Int) -> ExportCall<MoveDetails> {
  was = copy plan_of(client).move
  Server.moves.update(Edit.of(was, MoveDetails { ..was, moving_day: march(day) }))
}

pub fn set_moving_day(client: TestClient, day: Int) {
  _ = client.send(moving_day_call(client, day))
}

// Has someone ask to join the organizer's move, and lets them in.
pub fn housemate(host: TestClient, name: Str) -> TestClient {
  client = asking_to_join(host, name)
  newcomer = host.send(Server.household.newcomers()).first_where(it => it.name == name) else never
  host.send(Server.household.let_in(newcomer.id))
  client
}

pub fn asking_to_join(host: TestClient, name: Str) -> TestClient {
  client = joined(name)
  client.send(Server.household.ask_to_join(plan_of(host).move_id))
  client
}

// The call that Leave would make, for anyone in this member's move.
pub fn leaving(member: TestClient) -> ExportCall<()> {
  Server.household.leave(Seen.of(plan_of(member).move_id))
}

pub fn box_numbered(client: TestClient, number: Int) -> Box {
  plan_of(client).boxes.first_where(box => box.number == number) else panic("there's no such box")
}

// Returns the new box's id.
pub fn add_box(host: TestClient, name: Str, room: Str = "", size: BoxSize = :medium) -> Text {
  box_numbered(host, host.send(Server.boxes.add(BoxDetails { name, room }, size: size))).id
}

// Both are days of March.
pub fn dates(last_needed: Int, first_wanted: Int) -> Dates {
  Dates { last_needed: march(last_needed), first_wanted: march(first_wanted) }
}

pub fn thing_named(client: TestClient, name: Str) -> Thing {
  everything = plan_of(client).boxes.flat_map(box => box.things)
  everything.first_where(thing => thing.name == name) else panic("there's no such thing")
}

pub fn adding(box_id: Str, name: Str, wanted: Dates, size: ThingSize = :small) -> ExportCall<()> {
  Server.things.add(box_id, Seen.of(march(20)), NewThing { name, dates: wanted, size })
}

// Returns the new thing's id.
pub fn add_thing(
  client: TestClient,
  box_id: Str,
  name: Str,
  wanted: Dates,
  size: ThingSize = :small,
) -> Text {
  client.send(adding(box_id, name, wanted, size: size))
  thing_named(client, name).id
}

// Saves someone's dates as a page that's up to date would.
pub fn set_dates(client: TestClient, name: Str, wanted: Dates) {
  (shown, thing) = (plan_of(client), thing_named(client, name))
  moving_day = shown.move.moving_day
  box = shown.boxes.first_where(it => it.things.has(thing)) else never
  saved = thing.dates_of(shown.me) else Dates.to_start_from(moving_day, box.seal?.day)
  _ = client.send(
    Server.needs.set(thing.id, Seen.of(thing.name), Seen.of(moving_day), Edit.of(saved, wanted))
  )
}

// Everyone's dates for a thing, in the order of their names.
pub fn dates_on(client: TestClient, name: Str) -> List<Dates> {
  thing_named(client, name).needs.map(need => need.dates)
}

// The call that "Done with all of it" would make on this person's page as it is now.
pub fn finish_call(client: TestClient, number: Int) -> ExportCall<()> {
  (shown, box) = (plan_of(client), box_numbered(client, number))
  Server.finishing.finish_box(box.id, still_needed(box, shown.me, shown.today))
}

// The call that Seal would make on this person's page as it is now.
pub fn seal_call(client: TestClient, number: Int) -> ExportCall<()> {
  box = box_numbered(client, number)
  Server.sealing.seal(box.id, Seen.of(Checklist(box, plan_of(client).move.moving_day)))
}

pub fn seal_box(client: TestClient, number: Int) { client.send(seal_call(client, number)) }

fn seen_sealed(box: Box) -> Seen<SealedBox> {
  Seen.of(SealedBox(box, box.seal else panic("that box isn't sealed")))
}

pub fn reopen_box(client: TestClient, number: Int) {
  box = box_numbered(client, number)
  client.send(Server.sealing.reopen(box.id, seen_sealed(box)))
}

pub fn unpack_box(client: TestClient, number: Int, is_unpacked: Bool = true) {
  box = box_numbered(client, number)
  client.send(Server.sealing.set_unpacked(box.id, seen_sealed(box), is_unpacked))
}

// On a box's screen, opens the list of the boxes that one of its things could go to.
pub fn list_other_boxes(tab: BrowserTab, name: Str) {
  for button in ["More for {name}", "Move to another box"] { tab.click(button) }
}

pub fn move_on_page(tab: BrowserTab, name: Str, number: Int) {
  list_other_boxes(tab, name)
  tab.click("Choose box {number}")
}

// A move that's well under way. It returns Ann, who organizes it, Bo and Mia. Box 1 is sealed, box
// 2 is ready, 3 to 5 are held up, 6 is for the last morning, and 7 is empty.
pub fn busy_family() -> (TestClient, TestClient, TestClient) {
  ann = organizer("Ann")
  (bo, mia) = (housemate(ann, "Bo"), housemate(ann, "Mia"))
  fill(ann, add_box(ann, "Books", "Study"), [("Novels", 1, 31), ("Cookbooks", 1, 26)])
  fill(bo, add_box(ann, "Camping gear", "Garage"), [("Tent", 1, 31)])
  fill(ann, add_box(ann, "Pots and pans", "Kitchen"), [
    ("Wok", 8, 25), ("Cake tins", 3, 30), ("Kettle", 12, 22),
  ])
  set_dates(bo, "Kettle", dates(18, 21))
  fill(mia, add_box(ann, "Toys", "Mia's room"), [("Lego", 5, 23), ("Mr. Bear", 19, 20)])
  fill(bo, add_box(ann, "Tools", "Garage"), [
    ("Saw", 11, 29), ("Drill", 15, 24), ("Pliers", 15, 27),
  ])
  fill(ann, add_box(ann, "Last morning", "Bathroom"), [("Toothbrushes", 20, 20)])
  set_dates(mia, "Toothbrushes", dates(20, 20))
  _ = add_box(ann, "Spare")
  seal_box(ann, 1)
  (ann, bo, mia)
}

fn fill(client: TestClient, box_id: Str, contents: [(Str, Int, Int)]) {
  for (name, last_needed, first_wanted) in contents {
    client.send(adding(box_id, name, dates(last_needed, first_wanted)))
  }
}
