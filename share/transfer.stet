// The page says "move" both of a household and of a thing. In the code, a move is the household's,
// and putting a thing in another box is a transfer.

// The plan may have changed since the person chose. So `source_id` is the box that they saw the
// thing in. They accepted that the other box is sealed up to `max_delay` days later, which is 0 for
// a suggestion, and opened up to `max_sooner` days sooner.
pub data Transfer {
  thing_id: Text,
  source_id: Text,
  box_id: Text,
  max_delay: Size,
  max_sooner: Size,
}
