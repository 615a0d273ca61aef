// What an exchange's moderators do: look over its requests, assign writers, set deadlines and call
// for volunteers.
import calls { Seen }
import server/backend { Now, Tx, User }
import ./board { Board, Case, Slot }
import ./board_spec {
  is_full_ranking, is_roster, has_true_shortlist, has_true_standing, lists_everyone,
}
import ./rescue { Writer }
import ./state { Desk, State }

export query survey(user: User, db: State, now: Now, exchange_id: Text) -> Board {
  // Nobody who will be left without a story is missing from the desk, or shown as covered.
  claim if succeeds {
    lists_everyone(db, exchange_id, result.cases)
      and every case in result.cases { has_true_standing(db, exchange_id, now, case) }
  }

  claim if succeeds {
    every case in result.cases { has_true_shortlist(db, exchange_id, case) }
  }

  claim if succeeds { is_roster(db, exchange_id, result.writers) }

  board.survey(db, db.desk(user, exchange_id), now)
}

// Everyone who could take this request, with the best choice first.
export query suggestions(
  user: User,
  db: State,
  now: Now,
  exchange_id: Text,
  recipient_id: Text,
) -> List<Writer> {
  claim if succeeds { is_full_ranking(db, (exchange_id, recipient_id), result) }

  desk = db.desk(user, exchange_id)
  board.substitutes(find_case(db, desk, recipient_id, now), board.roster(db, desk))
}

// Gives a request its first writer, or a substitute.
export mutation assign(
  user: User,
  edit db: State,
  edit tx: Tx,
  exchange_id: Text,
  seen: Seen<Slot>,
  writer_id: Text,
  due: Moment,
) {
  desk = db.desk(user, exchange_id)
  case = unchanged_case(db, desk, seen, tx.now)
  db.assign(edit tx, desk, case.slot.recipient_id, writer_id, due)
}

export mutation move_deadline(
  user: User,
  edit db: State,
  edit tx: Tx,
  exchange_id: Text,
  seen: Seen<Slot>,
  due: Moment,
) {
  desk = db.desk(user, exchange_id)
  case = unchanged_case(db, desk, seen, tx.now)
  db.move_deadline(edit tx, desk, case.slot.recipient_id, due)
}

export mutation call_for(
  user: User,
  edit db: State,
  edit tx: Tx,
  exchange_id: Text,
  seen: Seen<Slot>,
  due: Moment,
) {
  desk = db.desk(user, exchange_id)
  case = unchanged_case(db, desk, seen, tx.now)
  db.post_calls(edit tx, desk, [case.slot.recipient_id], due)
}

// `seen` is the board's `uncalled`.
export mutation call_for_all(
  user: User,
  edit db: State,
  edit tx: Tx,
  exchange_id: Text,
  seen: Seen<List<Slot>>,
  due: Moment,
) {
  desk = db.desk(user, exchange_id)
  slots = board.uncalled(board.all_cases(db, desk, tx.now))
  seen.check_unchanged(slots)
  db.post_calls(edit tx, desk, slots.map(it => it.recipient_id), due)
}

// A call never changes while it's open, so its id says all that the moderator saw.
export mutation withdraw_call(
  user: User,
  edit db: State,
  edit tx: Tx,
  exchange_id: Text,
  id: Text,
) {
  db.withdraw_call(tx, db.desk(user, exchange_id), id)
}

fn unchanged_case(db: State, desk: Desk, seen: Seen<Slot>, now: Moment) -> Case {
  case = find_case(db, desk, seen.value.recipient_id, now)
  seen.check_unchanged(case.slot)
  case
}

fn find_case(db: State, desk: Desk, recipient_id: Str, now: Moment) -> Case {
  board.case_of(db, desk, recipient_id, now)
    else fail calls.not_found("That request has been withdrawn.")
}
