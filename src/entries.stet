// A member's entry: the story that they ask for, and the topics that they're willing to write.
import calls { Edit, Seen }
import server/backend { Tx, User }
import ../share/texts { Note, TopicId }
import ./rows { Exchange }
import ./state { State }

// These are what a member fills in. The saved rows have types of their own, so that a field that's
// added to one of those can't be set from a browser.
pub data Request { topic: TopicId, wishes: Note }
pub data Entry { request: Request? = none, willing: List<TopicId> = [] }

// This is blank for someone who hasn't entered.
export query mine(user: User, db: State, exchange_id: Text) -> Entry {
  saved = db.own_entry(user, exchange_id) else return Entry {}
  request = saved.request.map(it => Request { topic: it.topic, wishes: it.wishes })
  Entry { request, willing: saved.willing }
}

export mutation save(
  user: User,
  edit db: State,
  edit tx: Tx,
  exchange_id: Text,
  change: Edit<Entry>,
) -> Entry {
  entry = entry_to_save(change.over(mine(user, db, exchange_id)), db.exchange(exchange_id))
  db.set_entry(tx, exchange_id, entry)
  mine(user, db, exchange_id)
}

export mutation withdraw(
  user: User,
  edit db: State,
  edit tx: Tx,
  exchange_id: Text,
  seen: Seen<Entry>,
) {
  seen.check_unchanged(mine(user, db, exchange_id))
  if db.own_assignments(user).any(it => it.place.0 == exchange_id and not it.is_delivered) {
    fail calls.invalid("You have a story to write. Deliver it or hand it back before you withdraw.")
  }

  db.set_entry(tx, exchange_id, none)
}

// Refuses an entry with an unknown topic or no tick. The row has each tick once, in the order of
// the exchange's topics.
fn entry_to_save(entry: Entry, exchange: Exchange) -> rows.Entry {
  request = entry.request.map(it => rows.Request { topic: it.topic, wishes: it.wishes })
  sent = rows.Entry { request, willing: entry.willing }
  if sent.topics().first_where(topic => not exchange.topics.has(topic)) is some(unknown) {
    name = exchange.topics.name_of(unknown) else unknown
    fail calls.invalid("“{name}” isn't one of this exchange's topics.")
  }

  if sent.willing.is_empty() {
    fail calls.invalid("Tick at least one topic that you're willing to write.")
  }

  willing = exchange.topics.listed.map(it => it.id).filter(id => sent.willing.has(id))
  rows.Entry { request, willing }
}
