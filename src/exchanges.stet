// The circle's exchanges, which every member may see, and how a moderator sets one up.
import calls { Edit, Seen }
import unicode
import server/backend { Now, Staff, Tx, User }
import ../share/texts { Note, Title, TopicId, TopicName }
import ../share/topic { Topic, typed_name }
import ../share/topic_changes { TopicChanges }
import ./account
import ./gifts { GiftStatus }
import ./rows { Exchange }
import ./state { Desk, DeskAccess, State }
import ./topics { Topics, has_just_changes }

// What a moderator fills in. `topics` are names.
pub data Setup { title: Title, guidelines: Note, topics: List<Text>, opens_at: Moment }

// What a moderator edits in Settings. As it's saved, it has no changes to the topics, so nobody
// else's change to them clashes with it.
pub data Settings {
  title: Title,
  guidelines: Note,
  topics: TopicChanges = TopicChanges {},
  opens_at: Moment,
}

// What a moderator saw of a topic when they began to rename it. Unlike a saved topic, it has to
// give its revision, and may have any name, since a wrong one is just out of date.
pub data TopicVersion { id: TopicId, name: Text, revision: Int }

// An exchange, and how things stand in it for the caller.
pub data Overview {
  key id: Text,
  setup: Setup,
  topics: List<Topic>,
  has_opened: Bool,
  moderators: List<Text>,  // those who can run it today, who may be nobody
  desk: DeskAccess,
  gift: GiftStatus,
  has_writer: Bool,
  open_calls: Int,  // those that the caller may see
}

// Those that open soonest come first, and then those that have opened, from the latest.
export query list(user: User, db: State, now: Now) -> List<Overview> {
  all = db.exchanges.all().to_list().map(((id, exchange)) => overview(user, db, now, id, exchange))
  by_date = all.sorted_by(it => it.setup.opens_at)
  by_date.filter(it => not it.has_opened) + by_date.filter(it => it.has_opened).reversed()
}

export query one(user: User, db: State, now: Now, id: Text) -> Overview {
  overview(user, db, now, id, db.exchange(id))
}

pub fn overview(user: User, db: State, now: Moment, id: Str, exchange: Exchange) -> Overview {
  Overview {
    id,
    setup: setup_of(exchange),
    topics: exchange.topics.listed,
    has_opened: exchange.has_opened(now),
    moderators: db.runner_ids(id).map(it => account.name_of(db, it)),
    desk: db.desk_access(user, id),
    gift: gifts.status(user, db, now, id, exchange),
    has_writer: db.has_writer(user, id),
    open_calls: db.open_call_count(user, id, now),
  }
}

// Whoever starts an exchange runs it. Returns its id.
export mutation start(_: Staff, edit db: State, edit tx: Tx, setup: Setup) -> Text {
  id = tx.new_id()
  Setup { title, guidelines, topics: names, opens_at } = setup
  check_opening_day(opens_at, tx.now)
  db.exchanges.insert(id, Exchange { title, guidelines, topics: topics.named(names), opens_at })
  db.take_seat(tx, id)
  id
}

export mutation update(
  user: User,
  edit db: State,
  now: Now,
  id: Text,
  change: Edit<Settings>,
) -> Settings {
  claim db.differs_only_in_exchange(old db, id)

  claim if succeeds {
    (old db).exchanges.row(id) is some(was)
      and db.exchanges.row(id) is some(saved)
      and change.over(settings_of(was)) returns typed
      and if was.topics.are_distinct() { has_just_changes(was.topics, saved.topics, typed.topics) }
  }

  desk = unopened_desk(user, db, now, id)
  Settings { title, guidelines, topics: changes, opens_at } =
    change.over(settings_of(desk.exchange))
  check_opening_day(opens_at, now)
  changed = Exchange { title, guidelines, topics: desk.exchange.topics.changed(changes), opens_at }
  check_topics_in_use(db, desk, changed)
  db.set_exchange(desk, changed)
  settings_of(changed)
}

export mutation rename_topic(
  user: User,
  edit db: State,
  now: Now,
  id: Text,
  seen: Seen<TopicVersion>,
  name: Text,
) {
  // Every request, tick, assignment, call and story is as it was, and so is every other exchange.
  claim db.differs_only_in_exchange(old db, id)

  claim if succeeds {
    (old db).exchanges.row(id) is some(was)
      and db.exchanges.row(id) is some(saved)
      and is_renaming(was, saved, seen.value, unicode.trim(name))
  }

  desk = unopened_desk(user, db, now, id)
  listed = desk.exchange.topics.listed
  topic = listed.first_where(it => it.id == seen.value.id)
    else fail calls.not_found("That topic has been removed.")
  seen.check_unchanged(
    TopicVersion { id: topic.id, name: topic.name, revision: topic.revision },
    message: "That topic has been changed since you began, and is now “{topic.name}”.",
  )

  new_name = TopicName.of(typed_name(name))
    else fail calls.invalid("Give the topic 1 to 40 characters.", field: "name")
  new_key = unicode.name_key(new_name)
  if listed.first_where(it => it.id != topic.id and unicode.name_key(it.name) == new_key)
      is some(other) {
    fail calls.invalid("Another topic is called “{other.name}” already.", field: "name")
  }

  renamed = desk.exchange.topics.renamed(topic.id, new_name)
  db.set_exchange(desk, Exchange { ..desk.exchange, topics: renamed })
}

export mutation join_desk(_: Staff, edit db: State, edit tx: Tx, id: Text) {
  _ = db.exchange(id)
  db.take_seat(tx, id)
}

// The topic that was seen, if it was still as it was seen, has this name, and a later revision if
// that's new. Each topic has the id and the place that it had, and nothing else has changed.
spec fn is_renaming(was: Exchange, saved: Exchange, seen: TopicVersion, name: Str) -> Bool {
  (before, after) = (was.topics.listed, saved.topics.listed)
  saved == Exchange { ..was, topics: Topics { ..was.topics, listed: after } }
    and (any it in before {
      it.id == seen.id and it.name == seen.name and it.revision == seen.revision
    })
    and after.size == before.size
    and every i, it in before {
      if it.id == seen.id and it.name != name {
        after[i].id == it.id and after[i].name == name and after[i].revision > it.revision
      } else {
        after[i] == it
      }
    }
}

fn unopened_desk(user: User, db: State, now: Moment, id: Str) -> Desk {
  desk = db.desk(user, id)
  if desk.exchange.has_opened(now) {
    fail calls.invalid("This exchange has opened, so it can't be changed.")
  }

  desk
}

fn setup_of(exchange: Exchange) -> Setup {
  Exchange { title, guidelines, topics, opens_at } = exchange
  Setup { title, guidelines, topics: topics.listed.map(it => Text(it.name)), opens_at }
}

fn settings_of(exchange: Exchange) -> Settings {
  Exchange { title, guidelines, opens_at, .. } = exchange
  Settings { title, guidelines, opens_at }
}

fn check_opening_day(opens_at: Moment, now: Moment) {
  if opens_at <= now {
    fail calls.invalid("Choose an opening day that's still to come.", field: "opens_at")
  }
}

fn check_topics_in_use(db: State, desk: Desk, changed: Exchange) {
  claim if succeeds {
    every id: Text {
      if db.entry_row((desk.exchange_id, id)) is some(entry) {
        (if entry.request is some(request) { changed.topics.has(request.topic) })
          and every topic in entry.willing { changed.topics.has(topic) }
      }
    }
  }

  for topic in db.all_entries(desk).flat_map(((_, entry)) => entry.topics()) {
    if not changed.topics.has(topic) {
      name = desk.exchange.topic_name(topic)
      fail calls.invalid("Someone has chosen “{name}”, so it has to stay.", field: "topics")
    }
  }
}
