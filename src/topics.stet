// An exchange's topics. Requests, ticks and handovers hold a topic's id, and its name is only here.
import calls
import unicode
import server/store
import ../share/texts { TopicId, TopicName }
import ../share/topic { Topic, typed_name }
import ../share/topic_changes { Choice, TopicChanges }

const max_topics = 40

// A handover can outlast its topic, so those that were `removed` keep their ids. The latest is
// first.
pub data Topics { listed: List<Topic> = [], removed: List<Topic> = [] }

// Earlier releases saved just the names, and used them as ids.
pub Topics is store.Row {
  version = 2
  fn upgrade(take names: List<TopicName>) -> Topics {
    Topics { listed: names.map(name => Topic { id: name, name }) }
  }
}

pub spec fn Topics.are_distinct(self) -> Bool {
  @listed.all_distinct(it => unicode.name_key(it.name))
    and (@listed + @removed).all_distinct(it => it.id)
}

pub fn Topics.has(self, id: Str) -> Bool { @listed.any(it => it.id == id) }

// Returns none if this exchange has never had that topic.
pub fn Topics.name_of(self, id: Str) -> Text? {
  if @listed.first_where(it => it.id == id) is some(topic) { return topic.name }
  @removed.first_where(it => it.id == id)?.name
}

// A new exchange's topics.
pub fn named(typed: [Text]) -> Topics {
  claim if succeeds { result.are_distinct() }

  Topics {}.listing(typed.map(it => Choice.new(typed_name(it))))
}

// The topics once Settings are saved.
pub fn Topics.changed(self, changes: TopicChanges) -> Topics {
  claim if succeeds and @are_distinct() {
    result.are_distinct() and has_just_changes(self, result, changes)
  }

  @listing(changes.outcome(@listed))
}

// Each topic that wasn't removed is as it was, with its name. Each name that was added is listed,
// and nothing else is.
pub spec fn has_just_changes(was: Topics, saved: Topics, changes: TopicChanges) -> Bool {
  (every it in was.listed { changes.removed.has(it.id) or saved.listed.has(it) })
    and (every choice in changes.chosen {
      if choice is :new(name) {
        any it in saved.listed { it.name == unicode.trim(name) }
      }
    })
    and every it in saved.listed {
      (was.listed.has(it) and not changes.removed.has(it.id))
        or any choice in changes.chosen { choice is :new(name) and it.name == unicode.trim(name) }
    }
}

pub fn Topics.renamed(self, id: Str, name: TopicName) -> Topics {
  listed = @listed.map(it => {
    if it.id == id and it.name != name {
      Topic { ..it, name, revision: it.revision + 1 }
    } else {
      it
    }
  })

  Topics { ..self, listed }
}

// Lists just these, in this order. An existing topic is found by its id and kept as it is, so this
// can't undo a rename. A new name brings back a topic that had it when it was removed.
fn Topics.listing(self, choices: [Choice]) -> Topics {
  claim if succeeds {
    result.listed.size == choices.size and every i, it in result.listed {
      match choices[i] {
        :existing(id) => it.id == id and @listed.has(it)
        :new(name) => it.name == name
      }
    }
  }

  claim if succeeds and @are_distinct() { result.are_distinct() }

  check_names(choices.map(it => it.name(@listed) else panic("a chosen topic is listed")))
  var known = @listed + @removed, listed = List<Topic>()
  for choice in choices {
    invariant every it in listed { known.has(it) }
    invariant if @are_distinct() { known.all_distinct(it => it.id) }

    match choice {
      :existing(id) =>
        listed.push(@listed.first_where(it => it.id == id) else panic("it has a name"))
      :new(name) => if @removed.first_where(it => it.name == name) is some(topic) {
        listed.push(topic)
      } else {
        added = new_topic(name, known)
        known.push(added)
        listed.push(added)
      }
    }
  }

  dropped = @listed.map(it => Topic { ..it, revision: it.revision + 1 }) + @removed
  prove if @are_distinct() { dropped.all_distinct(it => it.id) }
  Topics { listed, removed: dropped.filter(it => not listed.any(kept => kept.id == it.id)) }
}

fn check_names(names: [Text]) {
  claim if succeeds { names.all_distinct(it => unicode.name_key(it)) }

  if names.is_empty() or names.size > max_topics {
    fail calls.invalid("List from 1 to {max_topics} topics.", field: "topics")
  }

  var keys = Set<Text>()
  for name in names {
    if not keys.add(unicode.name_key(name)) {
      fail calls.invalid("“{name}” is listed twice.", field: "topics")
    }
  }
}

// The id is the name if that's free, since a handover from an earlier release may hold the name of
// a topic that was removed then.
fn new_topic(wanted: Str, taken: [Topic]) -> Topic {
  claim if succeeds {
    result.name == wanted and every it in taken { it.id != result.id }
  }

  name = TopicName.of(wanted)
    else fail calls.invalid("Give each topic 1 to 40 characters.", field: "topics")
  var id: TopicId = name
  while taken.any(it => it.id == id) { id = "{id}+" }
  Topic { id, name }
}
