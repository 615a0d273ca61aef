// The rules on an exchange, its desk and its opening day. Deadlines hold up opening day too, by the
// rules on assignments and on calls.
part of state

fn exchange_rules(before: State, after: State, edit tx: Tx) {
  State { exchanges, seats, .. } = after

  seats_only_taken = seats.all_changes(before.seats, (place, old_seat, _) => {
    old_seat is none and place.1 == tx.user_id and is_from_moderator(tx)
  })

  kept_seats_only_taken =
    tx.keeps_rule("only a moderator joins a desk, and nobody leaves one", seats_only_taken)
  proved require kept_seats_only_taken

  changed_by_desk =
    exchanges.all_changes(before.exchanges, (id, _, _) => after.is_from_desk(tx, id))
  kept_changed_by_desk =
    tx.keeps_rule("only those at its desk can change an exchange", changed_by_desk)
  proved require kept_changed_by_desk

  stays_open = exchanges.all_old_rows(before.exchanges, exchange => tx.now < exchange.opens_at)
  kept_stays_open = tx.keeps_rule("an exchange that has opened stays open", stays_open)
  proved require kept_stays_open

  // Or every story would be unsealed at once, and for good.
  opens_in_future = exchanges.all_new_values(before.exchanges, it => it.opens_at, at => at > tx.now)
  kept_opens_in_future = tx.keeps_rule("a new opening day is still to come", opens_in_future)
  proved require kept_opens_in_future
}
