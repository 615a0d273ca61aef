// The desk's calls for volunteers, as members see and take them.
import server/backend { Now, Tx, User }
import ../share/obstacles { Obstacle }
import ./state { State }

// It has nothing that says whose request it is, or who had it.
pub data Notice { key id: Text, topic: Text, wishes: Text, due: Moment, obstacles: List<Obstacle> }

// The soonest deadline comes first. Ties go by what's shown, so the order gives nothing away.
export query open_calls(user: User, db: State, now: Now, exchange_id: Text) -> List<Notice> {
  readiness = db.own_readiness(user, exchange_id, now)
  notices = db.open_calls(user, exchange_id, now).map(((call, request)) => Notice {
    id: call.id,
    topic: request.topic,
    wishes: request.wishes,
    due: call.due,
    obstacles: readiness.obstacles(request.topic),
  })

  notices.sorted_by(it => (it.due, it.topic[..], it.wishes[..], it.id[..]))
}

// A call never changes while it's open, so its id says all that the member saw.
export mutation take_call(edit db: State, edit tx: Tx, id: Text) { db.take_call(edit tx, id) }
