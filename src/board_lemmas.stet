// Lemmas for secrecy.stet: a board depends only on the rows that its own desk may know.
part of board

pub proof fn same_case(a: State, b: State, accounts: Members, desk: Desk, id: Text, now: Moment) {
  require state.desks_look_alike(a, b, desk.exchange_id)
  claim if case_of(a, accounts, desk, id, now) returns first {
    if case_of(b, accounts, desk, id, now) returns second { identical(first, second) }
  }

  state.same_desk_rows(a, b, desk, id)
}

proof fn same_writer(a: State, b: State, accounts: Members, desk: Desk, id: Text, entry: Entry) {
  require state.desks_look_alike(a, b, desk.exchange_id)
  claim if writer_of(a, accounts, desk, id, entry) returns first {
    if writer_of(b, accounts, desk, id, entry) returns second { identical(first, second) }
  }

  state.same_desk_rows(a, b, desk, id)
}

pub proof fn same_roster(a: State, b: State, accounts: Members, desk: Desk) {
  require state.desks_look_alike(a, b, desk.exchange_id)
  claim if roster(a, accounts, desk) returns first {
    if roster(b, accounts, desk) returns second { identical(first, second) }
  }

  prove identical(present_entries(a, desk), present_entries(b, desk))
  prove every (id, entry) in present_entries(a, desk) {
    if writer_of(a, accounts, desk, id, entry) returns first {
      if writer_of(b, accounts, desk, id, entry) returns second { identical(first, second) }
    }
  } by {
    same_writer(a, b, accounts, desk, id, entry)
  }
}

pub proof fn same_cases(a: State, b: State, accounts: Members, desk: Desk, now: Moment) {
  require state.desks_look_alike(a, b, desk.exchange_id)
  claim if all_cases(a, accounts, desk, now) returns first {
    if all_cases(b, accounts, desk, now) returns second { identical(first, second) }
  }

  prove identical(present_entries(a, desk), present_entries(b, desk))
  prove every (id, _) in present_entries(a, desk) {
    if case_of(a, accounts, desk, id, now) returns first {
      if case_of(b, accounts, desk, id, now) returns second { identical(first, second) }
    }
  } by {
    same_case(a, b, accounts, desk, id, now)
  }
}

pub proof fn same_survey(a: State, b: State, accounts: Members, desk: Desk, now: Moment) {
  require state.desks_look_alike(a, b, desk.exchange_id)
  claim if survey(a, accounts, desk, now) returns first {
    if survey(b, accounts, desk, now) returns second { identical(first, second) }
  }

  same_roster(a, b, accounts, desk)
  same_cases(a, b, accounts, desk, now)
}
