// Who may see and take a call for volunteers, in terms of the saved rows. Claims use these, and
// they share no helper with the code that they judge.
import ./board_spec { is_passed_over }
import ./rows { Call, Place }
import ./state { ShownCall, State }

pub spec fn sees_call(db: State, member_id: Text, place: Place, now: Moment) -> Bool {
  db.call_row(place) is some(call)
    and call.closed_at is none
    and now < call.due
    and member_id != place.1
    and not is_passed_over(db, place, member_id)
}

pub spec fn may_take(db: State, member_id: Text, place: Place, now: Moment) -> Bool {
  sees_call(db, member_id, place, now)
    and db.entry_row(place)?.request is some(request)
    and db.entry_row((place.0, member_id)) is some(entry)
    and entry.willing.has(request.topic)
    and not has_overdue(db, place.0, member_id, now)
    and db.unfinished_count(place.0, member_id) + db.hand_back_count(place.0, member_id) < 2
}

pub spec fn has_overdue(db: State, exchange_id: Text, member_id: Text, now: Moment) -> Bool {
  any place: Place {
    db.assignment_row(place) is some(it)
      and place.0 == exchange_id
      and it.writer_id == member_id
      and it.due <= now
      and not db.has_story(place)
  }
}

// These are just the calls that the member may see.
pub spec fn lists_calls(
  db: State,
  member_id: Text,
  exchange_id: Text,
  now: Moment,
  shown: [ShownCall],
) -> Bool {
  (every it in shown {
    any place: Place {
      place.0 == exchange_id
        and sees_call(db, member_id, place, now)
        and shows_call(db, member_id, place, now, it)
    }
  })
    and every place: Place {
      if place.0 == exchange_id and sees_call(db, member_id, place, now) {
        any it in shown { db.call_row(place)?.id == it.id }
      }
    }
}

// It has that request's call, topic and wishes, and nothing is in the way just if they may take it.
pub spec fn shows_call(
  db: State,
  member_id: Text,
  place: Place,
  now: Moment,
  shown: ShownCall,
) -> Bool {
  db.call_row(place) is some(call)
    and db.entry_row(place)?.request is some(request)
    and is_topic_name(db, place.0, request.topic, shown.topic)
    and shown == ShownCall {
      id: call.id,
      topic: shown.topic,
      wishes: request.wishes,
      due: call.due,
      obstacles: shown.obstacles,
    }
    and shown.obstacles.is_empty() == may_take(db, member_id, place, now)
}

pub spec fn is_topic_name(db: State, exchange_id: Text, id: Text, name: Text) -> Bool {
  db.exchanges.row(exchange_id) is some(exchange)
    and ((any it in exchange.topics.listed { it.id == id and it.name == name })
      or any it in exchange.topics.removed { it.id == id and it.name == name })
}
