// Lemmas for secrecy.stet: a board depends only on the rows that its own desk may know.
part of board

pub proof fn same_case(a: State, b: State, desk: Desk, id: Text, now: Moment) {
  require state.desks_look_alike(a, b, desk.exchange_id)
  claim if case_of(a, desk, id, now) returns first {
    if case_of(b, desk, id, now) returns second { identical(first, second) }
  }

  state.same_desk_rows(a, b, desk, id)
}

proof fn same_writer(a: State, b: State, desk: Desk, id: Text, entry: Entry) {
  require state.desks_look_alike(a, b, desk.exchange_id)
  claim if writer_of(a, desk, id, entry) returns first {
    if writer_of(b, desk, id, entry) returns second { identical(first, second) }
  }

  state.same_desk_rows(a, b, desk, id)
}

pub proof fn same_roster(a: State, b: State, desk: Desk) {
  require state.desks_look_alike(a, b, desk.exchange_id)
  claim if roster(a, desk) returns first {
    if roster(b, desk) returns second { identical(first, second) }
  }

  prove identical(present_entries(a, desk), present_entries(b, desk))
  prove every (id, entry) in present_entries(a, desk) {
    if writer_of(a, desk, id, entry) returns first {
      if writer_of(b, desk, id, entry) returns second { identical(first, second) }
    }
  } by {
    same_writer(a, b, desk, id, entry)
  }
}

pub proof fn same_cases(a: State, b: State, desk: Desk, now: Moment) {
  require state.desks_look_alike(a, b, desk.exchange_id)
  claim if all_cases(a, desk, now) returns first {
    if all_cases(b, desk, now) returns second { identical(first, second) }
  }

  prove identical(present_entries(a, desk), present_entries(b, desk))
  prove every (id, _) in present_entries(a, desk) {
    if case_of(a, desk, id, now) returns first {
      if case_of(b, desk, id, now) returns second { identical(first, second) }
    }
  } by {
    same_case(a, b, desk, id, now)
  }
}

pub proof fn same_survey(a: State, b: State, desk: Desk, now: Moment) {
  require state.desks_look_alike(a, b, desk.exchange_id)
  claim if survey(a, desk, now) returns first {
    if survey(b, desk, now) returns second { identical(first, second) }
  }

  same_roster(a, b, desk)
  same_cases(a, b, desk, now)
}
