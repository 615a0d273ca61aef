// The rules on posting and closing a call for volunteers. Taking one is in assignments.stet.
part of state

fn call_rules(before: State, after: State, edit tx: Tx) {
  State { departed, exchanges, entries, assignments, latest_calls, stories, .. } = after

  only_desk_posts = latest_calls.all_changes(before.latest_calls, (place, previous, next) => {
    call = next else return true
    previous?.id == call.id
      or (after.is_from_desk(tx, place.0)
        and call.is_open(tx.now)
        and previous?.is_open(tx.now) != true)
  })

  kept_only_desk_posts =
    tx.keeps_rule("only the desk posts a call, and one at a time", only_desk_posts)
  proved require kept_only_desk_posts

  only_closes = latest_calls.all_changes(before.latest_calls, (_, previous, next) => {
    (some(was), some(call)) = (previous, next) else return true
    was.id != call.id or (was.closed_at is none and call == Call { ..was, closed_at: tx.now })
  })

  kept_only_closes = tx.keeps_rule("a call only changes by closing, for good", only_closes)
  proved require kept_only_closes

  due_by_opening = latest_calls.all_changes(
    before.latest_calls,
    (place, _, _) => after.is_call_due_by_opening(place, tx.now),
  )
    and exchanges.all_changes(before.exchanges, (id, previous, _) => {
      previous is none
        or latest_calls.keys_in(:under(id)).all(it => after.is_call_due_by_opening(it, tx.now))
    })

  kept_due_by_opening =
    tx.keeps_rule("no open call is due after a coming opening day", due_by_opening)
  proved require kept_due_by_opening

  only_for_uncovered = latest_calls.all_changes(
    before.latest_calls,
    (place, _, _) => after.is_call_needed(place, tx.now),
  )
    and assignments.all_changes(
      before.assignments,
      (place, _, _) => not after.is_covered_and_called(place, tx.now),
    )
    and stories.all_changes(
      before.stories,
      (place, _, _) => not after.is_covered_and_called(place, tx.now),
    )
  kept_only_for_uncovered =
    tx.keeps_rule("only an uncovered request has an open call", only_for_uncovered)
  proved require kept_only_for_uncovered

  closes_with_request = entries.all_changes(before.entries, (place, old_entry, new_entry) => {
    old_entry?.request == new_entry?.request or not after.has_open_call(place, tx.now)
  })

  kept_closes_with_request =
    tx.keeps_rule("a call closes when its request changes", closes_with_request)
  proved require kept_closes_with_request

  closes_on_leaving = departed.all_changes(before.departed, (_, _, _) => {
    latest_calls.keys_in(:all).all(place => {
      not (after.has_open_call(place, tx.now)
        and (departed.has(place.1) or after.is_covered(place, tx.now)))
    })
  })

  kept_closes_on_leaving =
    tx.keeps_rule("leaving or coming back closes the calls that it settles", closes_on_leaving)
  proved require kept_closes_on_leaving

  closed_for_cause = latest_calls.all_changes(before.latest_calls, (place, _, _) => {
    after.is_from_desk(tx, place.0)
      or before.request_at(place) != after.request_at(place)
      or departed.has(place.1)
      or after.is_covered(place, tx.now)
  })

  kept_closed_for_cause =
    tx.keeps_rule("only the desk closes a call that's still needed", closed_for_cause)
  proved require kept_closed_for_cause
}

fn State.is_call_due_by_opening(self, place: Place, now: Moment) -> Bool {
  call = @latest_calls.get(place) else return true
  if not call.is_open(now) { return true }
  exchange = @exchanges.get(place.0) else return false
  call.due <= exchange.opens_at or exchange.opens_at <= now
}

fn State.is_call_needed(self, place: Place, now: Moment) -> Bool {
  not @has_open_call(place, now)
    or (@request_at(place) is not none
      and not @departed.has(place.1)
      and not @is_covered(place, now))
}

fn State.is_covered_and_called(self, place: Place, now: Moment) -> Bool {
  @has_open_call(place, now) and @is_covered(place, now)
}
