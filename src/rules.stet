// The rules that every change has to follow, whichever mutation makes it. If one is broken, nothing
// is saved. Each `proved require` has the prover show that no mutation can break that rule.
part of state

pub State is saved_state.Stored {
  keeps_members = true
  keeps_jobs = true
  staff_role = Role.moderator.rank()  // The lowest rank for an export that takes `Staff`.

  fn rules(before: State, after: State, edit tx: Tx) {
    // A new table won't compile until it's listed here, as a reminder to give it rules.
    State { names, exchanges, seats, entries } = after
    is_moderator = tx.role >= Role.moderator.rank()

    only_own_name = names.all_changes(before.names, (member_id, _, _) => member_id == tx.user_id)
    tx.guard_rule("only a moderator can set someone else's name", only_own_name or is_moderator)

    own_seats = seats.all_changes(before.seats, (place, old_seat, _) => {
      old_seat is none and place.1 == tx.user_id and is_moderator
    })

    kept_seats = tx.keeps_rule("only a moderator joins a desk, and nobody leaves one", own_seats)
    proved require kept_seats

    from_desk = exchanges.all_changes(before.exchanges, (id, _, _) => seats.has((id, tx.user_id)))
    kept_exchanges = tx.keeps_rule("only those at its desk can change an exchange", from_desk)
    proved require kept_exchanges

    stays_open = exchanges.all_old_rows(before.exchanges, exchange => tx.now < exchange.opens_at)
    kept_open = tx.keeps_rule("an exchange that has opened stays open", stays_open)
    proved require kept_open

    own_entries = entries.all_changes(before.entries, (place, _, _) => place.1 == tx.user_id)
    kept_entries = tx.keeps_rule("only a member can change their own entry", own_entries)
    proved require kept_entries

    are_apart = seats.all_changes(before.seats, (place, _, _) => not after.is_spoiled(place))
      and entries.all_changes(before.entries, (place, _, _) => not after.is_spoiled(place))
    kept_apart = tx.keeps_rule("nobody at an exchange's desk has a request in it", are_apart)
    proved require kept_apart
  }
}

fn State.is_spoiled(self, place: Place) -> Bool {
  @seats.has(place) and @entries.get(place)?.request is not none
}
