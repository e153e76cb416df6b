// What the scenes share. Each begins on Monday, March 1, 2027.
import time { Date }
import server/scenarios { TestClient }
import ../share/plan { MoveDetails, Plan }
import ./account { joined }
import ./moves
import ./overview

pub fn march(day: Int) -> Date { Date.of(2027, 3, day) else panic("March has no such day") }

// Returns the organizer of a new move, which is on Saturday, March 20.
pub fn organizer(name: Str) -> TestClient {
  client = joined(name)
  details = MoveDetails { name: "{name}'s move", moving_day: march(20) }
  client.send(Server.moves.start("UTC", details))
  client
}

pub fn plan_of(client: TestClient) -> Plan { client.send(Server.overview.current()) }
