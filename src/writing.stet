// A writer's own assignments, and the stories that they deliver.
import calls { Edit }
import server/backend { Now, Tx, User }
import ../share/texts { Prose, Title }
import ./account { name_of }
import ./rows { HandoverReason, Place, Story }
import ./state { State }

// The most pressing come first. A hand-back is `closed` once a later story of the same writer's has
// been sent back by its recipient.
pub type Stage =
  | overdue
  | to_write
  | delivered
  | sent_back
  | replaced
  | handed_back
  | offered_again
  | closed

pub data Brief {
  topic: Text,
  wishes: Text,
  guidelines: Text,
  due: Moment,
  has_recipient_left: Bool,
}

// An assignment as its writer sees it. Once it has ended, they no longer get its `brief`.
pub data ShownAssignment {
  key id: Text,
  exchange_id: Text,
  exchange_title: Text,
  recipient: Text,
  stage: Stage,
  brief: Brief? = none,
}

pub data Manuscript { title: Title, body: Prose }

// The caller's assignments in every exchange, with the most pressing first.
export query mine(user: User, db: State, now: Now) -> List<ShownAssignment> {
  active = db.own_assignments(user).map(own => {
    due = own.assignment.due
    stage: Stage = if own.is_delivered {
      :delivered
    } else if due <= now {
      :overdue
    } else {
      :to_write
    }

    exchange = db.exchange(own.place.0)
    brief = Brief {
      topic: exchange.topic_name(own.request.topic),
      wishes: own.request.wishes,
      guidelines: exchange.guidelines,
      due,
      has_recipient_left: db.departed.has(own.place.1),
    }

    ShownAssignment { ..without_brief(db, own.assignment.id, own.place, stage), brief }
  })

  handovers = db.own_handovers(user)
  sent_back = handovers.filter(row => row.1.reason is :sent_back).map(row => row.1.place)
  ended = handovers.map(((id, it)) => {
    without_brief(db, id, it.place, stage_after(it.reason, sent_back.has(it.place)))
  })

  (active + ended).sorted_by(it => (Int(it.stage), it.brief?.due else now))
}

export query one(user: User, db: State, now: Now, id: Text) -> ShownAssignment {
  mine(user, db, now).first_where(it => it.id == id) else fail state.no_such_assignment()
}

// This is none until the story has been delivered, and stays if it's sent back.
export query manuscript(user: User, db: State, id: Text) -> Manuscript? {
  story = db.story_by(user, id) else try db.returned_story_by(user, id)
  Manuscript { title: story.title, body: story.body }
}

// Delivers a story, or revises one.
export mutation deliver(
  user: User,
  edit db: State,
  edit tx: Tx,
  id: Text,
  change: Edit<Manuscript?>,
) -> Manuscript? {
  // What the writer is told has been saved is what their recipient will get.
  claim if succeeds {
    result is some(saved) and any place: Place {
      db.is_active(place, tx.user_id, id)
        and db.holds_story(place, Story { title: saved.title, body: saved.body })
    }
  }

  // That's the text that they sent, and not an earlier one.
  claim if succeeds {
    change.over(manuscript(user, old db, id)) returns typed and result == typed
  }

  sent = change.over(manuscript(user, db, id)) else fail calls.invalid("Paste in your story first.")
  db.deliver(tx, id, Story { title: sent.title, body: sent.body })
  sent
}

// For a writer who can't finish. The request is uncovered at once, with no wait for its deadline.
export mutation hand_back(edit db: State, edit tx: Tx, id: Text) { db.hand_back(tx, id) }

export mutation offer_again(edit db: State, edit tx: Tx, id: Text) { db.offer_again(tx, id) }

table stage_after(reason: HandoverReason, was_sent_back: Bool) -> Stage {
  :sent_back     | _     => :sent_back
  :replaced      | _     => :replaced
  :handed_back   | false => :handed_back
  :offered_again | false => :offered_again
  _              | true  => :closed
}

fn without_brief(db: State, id: Str, place: Place, stage: Stage) -> ShownAssignment {
  (exchange_id, recipient_id) = place
  exchange_title = db.exchange(exchange_id).title
  ShownAssignment { id, exchange_id, exchange_title, recipient: name_of(db, recipient_id), stage }
}
