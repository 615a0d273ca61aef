// The rules on who may be given a request, by whom, and until when. What an assignment leaves when
// it ends is in handovers.stet.
part of state

// Who may change an assignment.
fn assigner_rules(before: State, after: State, edit tx: Tx) {
  State { assignments, .. } = after

  only_desk_assigns = assignments.all_changes(before.assignments, (place, previous, next) => {
    after.is_from_desk(tx, place.0)
      or (next is none and previous?.writer_id == tx.user_id)
      or (next is none and before.may_send_back(tx.user_id, place, tx.now))
      or has_taken_call(before, after, tx, place)
  })

  kept_only_desk_assigns = tx.keeps_rule(
    "only the desk assigns, though others may hand or send back, or take a call",
    only_desk_assigns,
  )
  proved require kept_only_desk_assigns

  all_from_desk = assignments.all_changes(before.assignments, (place, _, next) => {
    next is none or after.is_from_desk(tx, place.0)
  })

  volunteer_has_room = all_from_desk
    or assignments.all_changes(before.assignments, (place, _, next) => {
      next is none
        or (not before.readiness(tx.user_id, place.0, tx.now).is_overdue
          and after.readiness(tx.user_id, place.0, tx.now).unfinished
              + after.hand_backs(tx.user_id, place.0)
            <= 2)
    })

  kept_volunteer_has_room = tx.keeps_rule(
    "a volunteer isn't overdue, and has two unfinished or handed back at most",
    volunteer_has_room,
  )
  proved require kept_volunteer_has_room
}

// Who may be a request's writer. An invariant in stories.stet keeps out one who was sent back.
fn writer_rules(before: State, after: State, edit tx: Tx) {
  State { departed, assignments, stories, .. } = after

  writer_is_willing = assignments.all_changes(before.assignments, (place, previous, next) => {
    assignment = next else return true
    previous?.id == assignment.id or after.is_willing(assignment.writer_id, place)
  })

  kept_writer_is_willing =
    tx.keeps_rule("nobody is given their own request or an unticked topic", writer_is_willing)
  proved require kept_writer_is_willing

  neither_has_left = assignments.all_changes(before.assignments, (place, previous, next) => {
    assignment = next else return true
    previous?.id == assignment.id
      or not (departed.has(assignment.writer_id) or departed.has(place.1))
  })

  kept_neither_has_left =
    tx.keeps_rule("nobody who has left is assigned, or given a writer", neither_has_left)
  proved require kept_neither_has_left

  not_handed_back = assignments.all_changes(before.assignments, (place, previous, next) => {
    assignment = next else return true
    previous?.id == assignment.id or not after.was_handed_back(place, assignment.writer_id)
  })

  kept_not_handed_back =
    tx.keeps_rule("nobody is given a request that they've handed back", not_handed_back)
  proved require kept_not_handed_back

  fixed_while_delivered =
    assignments.all_changes(before.assignments, (place, _, _) => not stories.has(place))
  kept_fixed_while_delivered =
    tx.keeps_rule("a story's writer isn't replaced while it stays", fixed_while_delivered)
  proved require kept_fixed_while_delivered
}

fn deadline_rules(before: State, after: State, edit tx: Tx) {
  State { exchanges, assignments, .. } = after

  // This could be broken by setting a deadline, or by moving opening day. A new exchange has no
  // assignments, since `is_due_by_opening` refuses any that lacks its exchange.
  due_by_opening = assignments.all_changes(
    before.assignments,
    (place, _, _) => after.is_due_by_opening(place, tx.now),
  )
    and exchanges.all_changes(before.exchanges, (id, previous, _) => {
      previous is none
        or assignments.keys_in(:under(id)).all(it => after.is_due_by_opening(it, tx.now))
    })

  kept_due_by_opening =
    tx.keeps_rule("no unfinished story is due after a coming opening day", due_by_opening)
  proved require kept_due_by_opening

  due_in_future = assignments.all_new_values(
    before.assignments,
    it => (it.id, it.due),
    ((_, due)) => due > tx.now,
  )
  kept_due_in_future = tx.keeps_rule("a new deadline is still to come", due_in_future)
  proved require kept_due_in_future
}

// Taking a call closes it, so it can't be taken again. The rules on every new assignment see to
// the taker's ticks, and keep out the recipient and those who handed back or were sent back.
fn has_taken_call(before: State, after: State, tx: Tx, place: Place) -> Bool {
  call = before.latest_calls.get(place) else return false
  taken = after.assignments.get(place) else return false
  call.is_open(tx.now)
    and after.latest_calls.get(place) == Call { ..call, closed_at: tx.now }
    and taken.writer_id == tx.user_id
    and taken.due == call.due
    and before.assignments.get(place)?.writer_id != tx.user_id
}

fn State.is_willing(self, writer_id: Str, place: Place) -> Bool {
  (exchange_id, recipient_id) = place
  request = @entries.get(place)?.request else return false
  entry = @entries.get((exchange_id, writer_id)) else return false
  writer_id != recipient_id and entry.willing.has(request.topic)
}

fn State.is_due_by_opening(self, place: Place, now: Moment) -> Bool {
  assignment = @assignments.get(place) else return true
  exchange = @exchanges.get(place.0) else return false
  assignment.due <= exchange.opens_at or exchange.opens_at <= now or @stories.has(place)
}
