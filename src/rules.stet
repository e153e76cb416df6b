// The rules of NOTES.md that are about saved data. They run after every change, whichever mutation
// made it, and nothing is saved if one is broken. Each `proved require` also has `stet prove` show
// that no mutation breaks that rule.
part of state

pub State is saved_state.Stored {
  keeps_members = true
  keeps_jobs = true

  fn rules(before: State, after: State, edit tx: saved_state.Tx) {
    // A new table won't compile until it's listed here.
    State { names, moves: _, boxes: _, things: _, memberships: _, requests: _ } = after
    user_id = copy tx.user_id

    own_name = names.all_changes(before.names, (id, _, _) => id == user_id)
    tx.guard_rule("nobody sets someone else's name", own_name)

    kept_move = tx.keeps_rule(
      "only its organizer changes a move",
      organizer_changes_move(before, after, user_id),
    )
    proved require kept_move

    kept_company = tx.keeps_rule(
      "a move isn't deleted while other people are in it",
      moves_outlast_their_people(before, after),
    )
    proved require kept_company

    kept_tidy =
      tx.keeps_rule("a deleted move leaves nothing behind", deleted_moves_are_gone(before, after))
    proved require kept_tidy

    kept_requests = tx.keeps_rule(
      "nobody asks to join in someone else's name",
      people_ask_for_themselves(before, after, user_id),
    )
    proved require kept_requests

    kept_household = tx.keeps_rule(
      "the organizer lets in those who ask, and only they or the organizer can end that",
      organizer_lets_people_in(before, after, user_id),
    )
    proved require kept_household

    kept_organizer =
      tx.keeps_rule("a move's organizer is in its household", organizers_are_members(before, after))
    proved require kept_organizer

    kept_boxes = tx.keeps_rule(
      "only the organizer adds, renames or removes a box",
      organizer_lists_boxes(before, after, user_id),
    )
    proved require kept_boxes

    kept_numbers = tx.keeps_rule(
      "a box's number never changes, and is never used again",
      numbers_are_used_once(before, after),
    )
    proved require kept_numbers

    kept_outsiders = tx.keeps_rule(
      "only its household changes a box or a thing",
      outsiders_change_nothing(before, after, user_id),
    )
    proved require kept_outsiders

    kept_dates = tx.keeps_rule(
      "nobody changes another person's dates",
      others_dates_stay(before, after, user_id),
    )
    proved require kept_dates

    kept_places = tx.keeps_rule(
      "every thing is in one of its household's boxes",
      things_have_boxes(before, after),
    )
    proved require kept_places

    kept_shut = tx.keeps_rule(
      "nothing goes into or out of a sealed box",
      sealed_boxes_stay_shut(before, after),
    )
    proved require kept_shut

    kept_labels = tx.keeps_rule(
      "nothing in a sealed box is renamed",
      sealed_things_keep_their_names(before, after),
    )
    proved require kept_labels

    kept_names = tx.keeps_rule(
      "nobody renames a thing that has another person's dates",
      others_things_keep_their_names(before, after, user_id),
    )
    proved require kept_names

    kept_things = tx.keeps_rule(
      "only the organizer or someone who needs a thing moves it",
      things_are_moved_by_their_people(before, after, user_id),
    )
    proved require kept_things

    kept_needs = tx.keeps_rule(
      "nothing is sealed away while someone needs it",
      seals_wait_for_needs(before, after, tx.now) and needs_end_by_seals(before, after, user_id),
    )
    proved require kept_needs

    kept_waiting = tx.keeps_rule(
      "no box is sealed while someone in the household could shift a last day in it past today",
      seals_wait_for_shifts(before, after),
    )
    proved require kept_waiting

    kept_seals = tx.keeps_rule(
      "only the organizer or its sealer reopens a box",
      seals_are_respected(before, after, user_id),
    )
    proved require kept_seals

    kept_sizes = tx.keeps_rule(
      "only the organizer resizes a box, and only they or someone who needs a thing resizes that",
      sizes_are_set_by_their_people(before, after, user_id),
    )
    proved require kept_sizes

    kept_packing =
      tx.keeps_rule("no size changes in a sealed box", sealed_sizes_stay(before, after))
    proved require kept_packing

    kept_space =
      tx.keeps_rule("no box holds more than it has space for", boxes_have_space(before, after))
    proved require kept_space

    // Only the tests that break a rule on purpose skip the proof.
    if not tx.skips_proof {
      proved require if before.is_valid() { after.is_valid() }
      proof space_rule_is_enough(before, after)
      proved require if before.is_valid() and before.overfills_no_box() { after.overfills_no_box() }
    }
  }
}

// The rules judge every household's rows. They may open them all, since they show nobody anything.
fn opened<T>(row: Private<T>) -> read T {
  from row

  row.read(private_rows.read_as(row.owner)) else panic("a row's owner can read it")
}
