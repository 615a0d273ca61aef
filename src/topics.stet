// An exchange's topics. Requests, ticks and handovers hold a topic's id, and its name is only here.
import unicode
import server/store
import ../share/texts { TopicId, TopicName }
import ../share/topic { Topic }

// A handover can outlast its topic, so those that were `removed` keep their ids. The latest is
// first.
pub data Topics { listed: List<Topic> = [], removed: List<Topic> = [] }

// Earlier releases saved just the names, and used them as ids.
pub Topics is store.Row {
  version = 2
  fn upgrade(take names: List<TopicName>) -> Topics {
    Topics { listed: names.map(name => Topic { id: name, name }) }
  }
}

pub spec fn Topics.are_distinct(self) -> Bool {
  @listed.all_distinct(it => unicode.name_key(it.name))
    and (@listed + @removed).all_distinct(it => it.id)
}

pub fn Topics.has(self, id: Str) -> Bool { @listed.any(it => it.id == id) }

// Returns none if this exchange has never had that topic.
pub fn Topics.name_of(self, id: Str) -> Text? {
  if @listed.first_where(it => it.id == id) is some(topic) { return topic.name }
  @removed.first_where(it => it.id == id)?.name
}

// Lists just these names, in this order. One that a topic has, or had when it was removed, means
// that topic, and any other makes a new one.
pub fn Topics.relisted(self, names: [TopicName]) -> Topics {
  claim result.listed.map(it => it.name) == names
  claim if @are_distinct() {
    every it in @listed {
      every kept in result.listed {
        if kept.name == it.name { kept == it }
      }
    }
  }

  claim if @are_distinct() and names.all_distinct(it => unicode.name_key(it)) {
    result.are_distinct()
  }

  var known = @listed + @removed, listed = List<Topic>()
  for name in names {
    invariant every it in listed { known.has(it) }
    invariant if @are_distinct() { known.all_distinct(it => it.id) }

    if known.first_where(it => it.name == name) is some(topic) {
      listed.push(topic)
    } else {
      added = Topic { id: unused_id(name, known), name }
      known.push(added)
      listed.push(added)
    }
  }

  prove if @are_distinct() and names.all_distinct(it => unicode.name_key(it)) {
    listed.all_distinct(it => it.id)
  }

  dropped = @listed.map(it => Topic { ..it, revision: it.revision + 1 }) + @removed
  prove if @are_distinct() { dropped.all_distinct(it => it.id) }
  Topics { listed, removed: dropped.filter(it => not listed.any(kept => kept.id == it.id)) }
}

pub fn Topics.renamed(self, id: Str, name: TopicName) -> Topics {
  listed = @listed.map(it => {
    if it.id == id and it.name != name {
      Topic { ..it, name, revision: it.revision + 1 }
    } else {
      it
    }
  })

  Topics { ..self, listed }
}

// The id is the name if that's free, since a handover from an earlier release may hold the name of
// a topic that was removed then.
fn unused_id(name: TopicName, taken: [Topic]) -> TopicId {
  claim every it in taken { it.id != result }

  var id: TopicId = name
  while taken.any(it => it.id == id) { id = "{id}+" }
  id
}
