// The rules on an exchange's topics, and on the entries that choose them.
part of state

fn topic_rules(before: State, after: State, edit tx: Tx) {
  State { exchanges, entries, .. } = after

  stay_distinct = exchanges.all_changes(before.exchanges, (_, previous, next) => {
    exchange = next else return true
    are_distinct(exchange.topics) or (previous is some(was) and not are_distinct(was.topics))
  })

  kept_stay_distinct = tx.keeps_rule("no two topics come to share a name or an id", stay_distinct)
  proved require kept_stay_distinct

  only_listed_chosen = entries.all_changes(before.entries, (place, _, next) => {
    entry = next else return true
    entry.topics().all(topic => after.lists_topic(place.0, topic))
  })

  kept_only_listed_chosen =
    tx.keeps_rule("an entry only has its exchange's topics", only_listed_chosen)
  proved require kept_only_listed_chosen

  chosen_stay_listed = exchanges.all_changes(before.exchanges, (id, previous, _) => {
    was = previous else return true
    was.topics.listed.all(it => after.lists_topic(id, it.id) or not after.is_chosen(id, it.id))
  })

  kept_chosen_stay_listed =
    tx.keeps_rule("a topic stays while it's asked for or ticked", chosen_stay_listed)
  proved require kept_chosen_stay_listed
}

fn are_distinct(topics: Topics) -> Bool {
  claim result == topics.are_distinct()

  all_differ(topics.listed.map(it => unicode.name_key(it.name)))
    and all_differ((topics.listed + topics.removed).map(it => Text(it.id)))
}

fn all_differ(texts: [Text]) -> Bool {
  claim result == texts.all_distinct(it => it)

  var found = Set<Text>()
  for text in texts {
    if not found.add(text) { return false }
  }

  true
}

fn State.lists_topic(self, exchange_id: Str, topic: Str) -> Bool {
  @exchanges.get(exchange_id) is some(it) and it.topics.has(topic)
}

fn State.is_chosen(self, exchange_id: Str, topic: TopicId) -> Bool {
  claim result == any place: Place {
    place.0 == exchange_id
      and @entry_row(place) is some(it)
      and (it.request?.topic == topic or it.willing.has(topic))
  }

  @entries.keys_in(:under(exchange_id)).any(place => {
    @entries.get(place) is some(it) and (it.request?.topic == topic or it.willing.has(topic))
  })
}
