// Lemmas, mostly for secrecy.stet: a walk finds the same rows in two states that look alike.
part of state

// If two states agree on the rows that a test picks, they list and count them alike.
proof fn same_assignments(a: State, b: State, picks: fn((Place, Assignment)) -> Bool) {
  spec in_a = a.assignments.entries()
  spec in_b = b.assignments.entries()

  require every row in a.assignments.entries() {
    if picks(row) { identical(b.assignments.row(row.0), some(row.1)) }
  }

  require every row in b.assignments.entries() {
    if picks(row) { identical(a.assignments.row(row.0), some(row.1)) }
  }

  claim identical(in_a.filter(picks), in_b.filter(picks)) and in_a.count(picks) == in_b.count(picks)

  same_members_sorted(in_a.filter(picks), in_b.filter(picks), (x, y) => x.0 < y.0)
  filter_is(in_a, picks)
  filter_is(in_b, picks)
}

proof fn same_handovers(a: State, b: State, picks: fn((Text, Handover)) -> Bool) {
  spec in_a = a.handovers.entries()
  spec in_b = b.handovers.entries()

  require every row in a.handovers.entries() {
    if picks(row) { identical(b.handovers.row(row.0), some(row.1)) }
  }

  require every row in b.handovers.entries() {
    if picks(row) { identical(a.handovers.row(row.0), some(row.1)) }
  }

  claim identical(in_a.filter(picks), in_b.filter(picks)) and in_a.count(picks) == in_b.count(picks)

  same_members_sorted(in_a.filter(picks), in_b.filter(picks), (x, y) => x.0 < y.0)
  filter_is(in_a, picks)
  filter_is(in_b, picks)
}

pub proof fn same_own_rows(a: State, b: State, user: User, now: Moment) {
  require look_alike(a, b, user.id, now)
  claim if a.own_assignments(user) returns first {
    if b.own_assignments(user) returns second { identical(first, second) }
  }

  claim identical(a.own_handovers(user), b.own_handovers(user))

  same_assignments(a, b, row => row.1.writer_id == user.id)
  same_handovers(a, b, row => row.1.writer_id == user.id)
}

pub proof fn same_calls(a: State, b: State, user: User, exchange_id: Text, now: Moment) {
  require look_alike(a, b, user.id, now)
  claim identical(
    a.called_places(user.id, exchange_id, now),
    b.called_places(user.id, exchange_id, now),
  )

  prove every place: Place {
    sees_call(a, user.id, place, now) == sees_call(b, user.id, place, now)
  }

  same_members_sorted(
    a.called_places(user.id, exchange_id, now),
    b.called_places(user.id, exchange_id, now),
    (x, y) => x < y,
  )
}

proof fn same_readiness(a: State, b: State, user: User, exchange_id: Text, now: Moment) {
  require look_alike(a, b, user.id, now)
  claim identical(a.readiness(user.id, exchange_id, now), b.readiness(user.id, exchange_id, now))

  same_assignments(a, b, row => row.1.writer_id == user.id)
  same_handovers(a, b, row => is_hand_back(exchange_id, user.id, row.1))
  count_same(
    a.assigned_to(user.id),
    ((place, _)) => place.0 == exchange_id and not a.stories.has(place),
    ((place, _)) => place.0 == exchange_id and not b.stories.has(place),
  )
}

pub proof fn same_shown_calls(a: State, b: State, user: User, exchange_id: Text, now: Moment) {
  require look_alike(a, b, user.id, now)
  claim if a.shown_calls(user, exchange_id, now) returns first {
    if b.shown_calls(user, exchange_id, now) returns second { identical(first, second) }
  }

  same_calls(a, b, user, exchange_id, now)
  same_readiness(a, b, user, exchange_id, now)
  prove every place in a.called_places(user.id, exchange_id, now) {
    identical(a.call_row(place), b.call_row(place))
  }
}

pub proof fn same_taking(a: State, b: State, user: User, id: Text, now: Moment) {
  require look_alike(a, b, user.id, now)
  claim if a.visible_call(user.id, id, now) returns first {
    if b.visible_call(user.id, id, now) returns second { identical(first, second) }
  }

  claim if a.visible_call(user.id, id, now) returns some((place, _)) {
    a.has_story(place) == b.has_story(place)
      and sees_call(b, user.id, place, now)
      and identical(a.readiness(user.id, place.0, now), b.readiness(user.id, place.0, now))
  }

  prove every place: Place {
    sees_call(a, user.id, place, now) == sees_call(b, user.id, place, now)
  }

  if a.visible_call(user.id, id, now) is some((place, _)) {
    same_readiness(a, b, user, place.0, now)
  }
}

// Whether two states have the same rows, as far as this exchange's desk is concerned.
pub spec fn desks_look_alike(a: State, b: State, exchange_id: Text) -> Bool {
  identical(a.entries, b.entries)
    and identical(a.names, b.names)
    and identical(a.accounts, b.accounts)
    and identical(a.departed, b.departed)
    and (every place: Place {
      if place.0 == exchange_id {
        identical(a.assignments.row(place), b.assignments.row(place))
          and identical(a.latest_calls.row(place), b.latest_calls.row(place))
          and a.has_story(place) == b.has_story(place)
      }
    })
    and every id: Text {
      if a.handovers.row(id)?.place.0 == exchange_id
          or b.handovers.row(id)?.place.0 == exchange_id {
        identical(a.handovers.row(id), b.handovers.row(id))
      }
    }
}

pub proof fn same_desk_rows(a: State, b: State, desk: Desk, id: Text) {
  require desks_look_alike(a, b, desk.exchange_id)
  claim identical(a.case_file(desk, id), b.case_file(desk, id))
  claim identical(a.workload(desk, id), b.workload(desk, id))

  same_handovers(a, b, row => row.1.place == (desk.exchange_id, id))
  same_assignments(
    a,
    b,
    ((place, it)) => place.0 == desk.exchange_id and it.writer_id == id and a.has_story(place),
  )
  same_assignments(
    a,
    b,
    ((place, it)) => place.0 == desk.exchange_id and it.writer_id == id and not a.has_story(place),
  )
  same_handovers(a, b, ((_, it)) => it.place.0 == desk.exchange_id and it.writer_id == id)
  count_same(
    b.assignments.entries(),
    ((place, it)) => place.0 == desk.exchange_id and it.writer_id == id and a.has_story(place),
    ((place, it)) => place.0 == desk.exchange_id and it.writer_id == id and b.has_story(place),
  )
  count_same(
    b.assignments.entries(),
    ((place, it)) => place.0 == desk.exchange_id and it.writer_id == id and not a.has_story(place),
    ((place, it)) => place.0 == desk.exchange_id and it.writer_id == id and not b.has_story(place),
  )
  prove a.unfinished_count(desk.exchange_id, id) == b.unfinished_count(desk.exchange_id, id)
  prove a.delivered_count(desk.exchange_id, id) == b.delivered_count(desk.exchange_id, id)
  prove a.dropped_count(desk.exchange_id, id) == b.dropped_count(desk.exchange_id, id)
}

pub proof fn same_deadlines(a: State, b: State, exchange_id: Text) {
  require desks_look_alike(a, b, exchange_id)
  claim every moment: Moment {
    if a.first_due_after(exchange_id, moment) returns first {
      if b.first_due_after(exchange_id, moment) returns second { identical(first, second) }
    }
  } by {
    same_deadline(a, b, exchange_id, moment)
  }

  claim every moment: Moment {
    a.has_call_due_after(exchange_id, moment) == b.has_call_due_after(exchange_id, moment)
  }
}

proof fn same_deadline(a: State, b: State, exchange_id: Text, moment: Moment) {
  require desks_look_alike(a, b, exchange_id)
  claim if a.first_due_after(exchange_id, moment) returns first {
    if b.first_due_after(exchange_id, moment) returns second { identical(first, second) }
  }

  places = a.assignments.keys_in(:under(exchange_id))
  others = b.assignments.keys_in(:under(exchange_id))
  prove every place in places {
    place.0 == exchange_id and b.assignments.row(place) is not none
  }

  prove every place in others {
    place.0 == exchange_id and a.assignments.row(place) is not none
  }

  same_members_sorted(places, others, (x, y) => x < y)
  prove every place: Place {
    if place.0 == exchange_id {
      a.is_due_after(place, moment) == b.is_due_after(place, moment)
    }
  }

  filter_same(places, it => a.is_due_after(it, moment), it => b.is_due_after(it, moment))
}

// A change to one request's writer adds one unfinished story at most.
proof fn one_more_at_most(a: State, b: State, changed: Place, writer_id: Text) {
  require identical(a.stories, b.stories)
  require every place: Place {
    place == changed or identical(a.assignments.row(place), b.assignments.row(place))
  }

  claim b.unfinished_count(changed.0, writer_id) <= a.unfinished_count(changed.0, writer_id) + 1

  same_assignments(a, b, row => row.0 != changed and is_unfinished(a, changed.0, writer_id, row))
  count_without(a, changed, row => is_unfinished(a, changed.0, writer_id, row))
  count_without(b, changed, row => is_unfinished(a, changed.0, writer_id, row))
  count_same(
    b.assignments.entries(),
    row => is_unfinished(a, changed.0, writer_id, row),
    row => is_unfinished(b, changed.0, writer_id, row),
  )
}

spec fn is_unfinished(
  db: State,
  exchange_id: Text,
  writer_id: Text,
  row: (Place, Assignment),
) -> Bool {
  row.0.0 == exchange_id and row.1.writer_id == writer_id and not db.has_story(row.0)
}

proof fn count_without(db: State, left_out: Place, picks: fn((Place, Assignment)) -> Bool) {
  spec rows = db.assignments.entries()
  claim 0 <= rows.count(picks) - rows.count(row => row.0 != left_out and picks(row)) <= 1

  if rows.find_where(row => row.0 == left_out) is some(at) {
    count_differs_at(rows, at, picks, row => row.0 != left_out and picks(row))
  } else {
    count_same(rows, picks, row => row.0 != left_out and picks(row))
  }
}
