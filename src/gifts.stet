// What a recipient is told about the story that they asked for.
import calls { Seen }
import server/backend { Now, Tx, User }
import ./account { name_of }
import ./rows { Exchange }
import ./state { State }

// Before opening day a request that has a writer is `sealed`, whether or not it has been delivered.
pub type GiftStatus = not_asked | waiting | sealed | late | sent_back | ready

pub data Gift { assignment_id: Text, title: Text, body: Text, writer: Text }

// All that sending a story back depends on. Its writer may change their name meanwhile.
pub data Version { assignment_id: Text, title: Text, body: Text }

pub fn status(
  user: User,
  db: State,
  now: Moment,
  exchange_id: Str,
  exchange: Exchange,
) -> GiftStatus {
  // The page only links to a story that's `ready`.
  claim if db.exchanges.row(exchange_id) == exchange
      and db.own_entry(user, exchange_id)?.request is not none {
    (result is :ready) == (db.story_for(user, exchange_id, now) is not none)
  }

  if db.own_entry(user, exchange_id)?.request is none { return :not_asked }
  if exchange.has_opened(now) {
    if db.story_for(user, exchange_id, now) is not none { return :ready }
    if db.has_sent_back(user, exchange_id, now) { :sent_back } else { :late }
  } else {
    if db.has_writer(user, exchange_id) { :sealed } else { :waiting }
  }
}

export query open(user: User, db: State, now: Now, exchange_id: Text) -> Gift {
  claim succeeds == (db.story_for(user, exchange_id, now) is not none)

  // It's the user's own story, under its writer's name, and opening day has come.
  claim if succeeds {
    db.story_for(user, exchange_id, now) is some((saved, by))
      and result == Gift {
        assignment_id: by.id,
        title: saved.title,
        body: saved.body,
        writer: name_of(db, by.writer_id),
      }
  }

  (story, assignment) = db.story_for(user, exchange_id, now) else {
    if not db.has_sent_back(user, exchange_id, now) { fail state.no_story_yet() }
    fail calls.not_found("You sent your story back, and your request is with the moderators.")
  }

  writer = name_of(db, assignment.writer_id)
  Gift { assignment_id: assignment.id, title: story.title, body: story.body, writer }
}

// Only its recipient can judge a story, so they're the one who asks for a rescue.
export mutation send_back(
  user: User,
  edit db: State,
  edit tx: Tx,
  exchange_id: Text,
  seen: Seen<Version>,
) {
  spec place = (exchange_id, user.id)
  spec is_reading = (old db).story_for(user, exchange_id, (old tx).now) is some((saved, by))
    and seen.value == Version { assignment_id: by.id, title: saved.title, body: saved.body }

  // Nobody is stuck with a story that they can open, and nobody loses one that they haven't seen.
  claim succeeds == is_reading
  claim if succeeds { not db.has_story(place) and db.assignment_row(place) is none }

  Gift { assignment_id, title, body, .. } = open(user, db, tx.now, exchange_id)
  seen.check_unchanged(Version { assignment_id, title, body })
  db.send_back(user, edit tx, exchange_id)
}
