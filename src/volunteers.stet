// The desk's calls for volunteers, as members see and take them.
import calls
import server/backend { Now, Tx, User }
import ./call_spec { lists_calls, may_take, sees_call }
import ./rows { Place }
import ./state { ShownCall, State }

// The soonest deadline comes first. Ties go by what's shown, so the order gives nothing away.
export query open_calls(user: User, db: State, now: Now, exchange_id: Text) -> List<ShownCall> {
  claim if succeeds { lists_calls(db, user.id, exchange_id, now, result) }
  claim if succeeds {
    every i in 1..result.size { order_of(result[i - 1]) <= order_of(result[i]) }
  }

  db.shown_calls(user, exchange_id, now)
    .sorted_by(it => (it.due, it.topic[..], it.wishes[..], it.id[..]))
}

spec fn order_of(it: ShownCall) -> (Moment, Text, Text, Text) {
  (it.due, it.topic, it.wishes, it.id)
}

// A call never changes while it's open, so its id says all that the member saw.
export mutation take_call(edit db: State, edit tx: Tx, id: Text) {
  spec member_id = (old tx).user_id
  spec now = (old tx).now

  // They may take it, it's theirs with its own deadline, and it can't be taken again.
  claim if succeeds {
    every place: Place {
      if (old db).call_row(place) is some(call) and call.id == id {
        may_take(old db, member_id, place, now)
          and db.assignment_row(place)?.writer_id == member_id
          and db.assignment_row(place)?.due == call.due
          and db.call_row(place)?.closed_at == now
      }
    }
  }

  // Nobody ends up over the limit this way, even if they sit at the desk.
  claim if succeeds {
    every place: Place {
      if (old db).call_row(place)?.id == id {
        db.unfinished_count(place.0, member_id) + db.hand_back_count(place.0, member_id) <= 2
      }
    }
  }

  // A call that's closed, hidden or unknown gets the same refusal.
  claim if not any place: Place {
    (old db).call_row(place)?.id == id and sees_call(old db, member_id, place, now)
  } {
    fails calls.CallError(refusal) and refusal == state.call_has_closed()
  }

  db.take_call(edit tx, id)
}
