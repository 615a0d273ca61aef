// What a recipient is told about the story that they asked for.
import calls
import server/backend { Now, User }
import ./account { name_of }
import ./rows { Exchange }
import ./state { State }

// Before opening day a request that has a writer is `sealed`, whether or not it has been delivered.
pub type GiftStatus = not_asked | waiting | sealed | late | ready

pub data Gift { title: Text, body: Text, writer: Text }

pub fn status(
  user: User,
  db: State,
  now: Moment,
  exchange_id: Str,
  exchange: Exchange,
) -> GiftStatus {
  // The page only links to a story that's `ready`.
  claim if db.exchanges.row(exchange_id) == exchange
      and db.own_entry(user, exchange_id)?.request is not none {
    (result is :ready) == (db.story_for(user, exchange_id, now) is not none)
  }

  if db.own_entry(user, exchange_id)?.request is none { return :not_asked }
  if exchange.has_opened(now) {
    if db.story_for(user, exchange_id, now) is none { :late } else { :ready }
  } else {
    if db.has_writer(user, exchange_id) { :sealed } else { :waiting }
  }
}

export query open(user: User, db: State, now: Now, exchange_id: Text) -> Gift {
  claim succeeds == (db.story_for(user, exchange_id, now) is not none)

  // It's the user's own story, under its writer's name, and opening day has come.
  claim if succeeds {
    db.story_for(user, exchange_id, now) is some((saved, by))
      and result == Gift { title: saved.title, body: saved.body, writer: name_of(db, by) }
  }

  (story, writer_id) = db.story_for(user, exchange_id, now)
    else fail calls.not_found("There's no story for you to open yet.")
  Gift { title: story.title, body: story.body, writer: name_of(db, writer_id) }
}
