// The rules on a member's entry, and the request in it.
part of state

fn entry_rules(before: State, after: State, edit tx: Tx) {
  State { seats, entries, assignments, .. } = after

  only_own_entry = entries.all_changes(before.entries, (place, _, _) => place.1 == tx.user_id)
  kept_only_own_entry = tx.keeps_rule("only a member can change their own entry", only_own_entry)
  proved require kept_only_own_entry

  no_request_at_desk = seats.all_changes(
    before.seats,
    (place, _, _) => not after.has_seat_and_request(place),
  ) and entries.all_changes(before.entries, (place, _, _) => not after.has_seat_and_request(place))
  kept_no_request_at_desk =
    tx.keeps_rule("nobody at an exchange's desk has a request in it", no_request_at_desk)
  proved require kept_no_request_at_desk

  fixed_while_assigned = entries.all_changes(before.entries, (place, old_entry, new_entry) => {
    old_entry?.request == new_entry?.request or not assignments.has(place)
  })

  kept_fixed_while_assigned =
    tx.keeps_rule("a request doesn't change while it has a writer", fixed_while_assigned)
  proved require kept_fixed_while_assigned
}

fn State.has_seat_and_request(self, place: Place) -> Bool {
  @seats.has(place) and @entries.get(place)?.request is not none
}
