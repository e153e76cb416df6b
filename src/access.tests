import server/access_test { Customer }
import server/scenarios { anonymous }
import server/two_worlds
import ../share/plan { MoveDetails }
import ./account { joined }
import ./family { march, organizer }
import ./main { play }
import ./moves

// This finds each export by itself, and fails if one lets someone see or change what belongs to
// another household.
test "each route keeps households apart" with scenarios {
  set_time_limit(5m)
  access_test.run(play, set_up_household, [
    :shared("/_calls/account/join"),
    :shared("/_calls/reset/*"),
  ])
}

// This plays a scene twice, changing only a secret, and fails if any route then sends an outsider
// something different.
test "an outsider can't tell when a household is moving" with scenarios {
  set_time_limit(5m)
  two_worlds.run(play, worlds => {
    (ann, mal) = (joined("Ann"), organizer("Mal"))
    _ = worlds.secretly_either(
      owner: ann,
      outsiders: [mal, anonymous()],
      () => ann.post_call(Server.moves.start("UTC", MoveDetails {
        name: "Ours",
        moving_day: march(20),
      })),
      () => ann.post_call(Server.moves.start("UTC", MoveDetails {
        name: "Ours",
        moving_day: march(27),
      })),
    )
  })
}

// This is called for each of two households, on one server.
fn set_up_household(name: Str) -> Customer {
  (adult, signed_out) = (organizer(name), joined("old-{name}"))
  expect signed_out.post("/_calls/sign_out", "").status() == 204
  Customer { people: [adult], refused: [(signed_out, "/_calls/account/my_name")] }
}
