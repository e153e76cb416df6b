// What the scenes share. Each begins on Monday, March 1, 2027.
import time { Date }
import server/scenarios { TestClient }
import ../share/plan { Box, BoxDetails, MoveDetails, Plan }
import ./account { joined }
import ./boxes
import ./household
import ./moves
import ./overview

pub fn march(day: Int) -> Date { Date.of(2027, 3, day) else panic("March has no such day") }

// Returns the organizer of a new move, which is on Saturday, March 20.
pub fn organizer(name: Str) -> TestClient {
  client = joined(name)
  details = MoveDetails { name: "{name}'s move", moving_day: march(20) }
  client.send(Server.moves.start("UTC", details))
  client
}

pub fn plan_of(client: TestClient) -> Plan { client.send(Server.overview.current()) }

// Has someone ask to join the organizer's move, and lets them in.
pub fn housemate(host: TestClient, name: Str) -> TestClient {
  client = asking_to_join(host, name)
  newcomer = host.send(Server.household.newcomers()).first_where(it => it.name == name) else never
  host.send(Server.household.let_in(newcomer.id))
  client
}

pub fn asking_to_join(host: TestClient, name: Str) -> TestClient {
  client = joined(name)
  client.send(Server.household.ask_to_join(plan_of(host).move_id))
  client
}

pub fn box_numbered(client: TestClient, number: Int) -> Box {
  plan_of(client).boxes.first_where(box => box.number == number) else panic("there's no such box")
}

// Returns the new box's id.
pub fn add_box(host: TestClient, name: Str, room: Str = "") -> Text {
  box_numbered(host, host.send(Server.boxes.add(BoxDetails { name, room }))).id
}
