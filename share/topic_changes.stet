// What a moderator has done to an exchange's topics in Settings. The page shows the outcome, and
// the server saves it, each from the topics as they are by then.
import unicode
import ./texts { TopicId }
import ./topic { Topic, typed_name }

// A topic that's there already goes by its id, so that a rename can't be undone by naming it.
pub type Choice = existing(TopicId) | new(Text)

// `chosen` is the list as they left it, or is empty if they haven't touched it.
pub data TopicChanges { chosen: List<Choice> = [], removed: List<TopicId> = [] }

// The list once these changes are made. A name that they added counts once, and if a topic has that
// name by now, it means that topic.
pub fn TopicChanges.outcome(self, listed: [Topic]) -> List<Choice> {
  claim every it in listed { @removed.has(it.id) or result.has(:existing(it.id)) }
  claim every choice in @chosen {
    if choice is :new(typed) { result.has(choice_of(unicode.trim(typed), listed)) }
  }

  claim every it in result {
    (any topic in listed { it == :existing(topic.id) and not @removed.has(topic.id) })
      or any choice in @chosen {
        choice is :new(typed) and it == choice_of(unicode.trim(typed), listed)
      }
  }

  choices = @choices(listed)
  prove every it in listed { @removed.has(it.id) or choices.has(:existing(it.id)) }
  prove every choice in @chosen {
    if choice is :new(typed) { choices.has(:new(Text(unicode.trim(typed)))) }
  }

  without_repeats(choices.map(it => if it is :new(name) { choice_of(name, listed) } else { it }))
}

pub fn TopicChanges.names(self, listed: [Topic]) -> List<Text> {
  claim if listed.all_distinct(it => it.id) {
    every name: Text {
      result.has(name)
        == ((any it in listed { it.name == name and not @removed.has(it.id) })
          or any choice in @chosen { choice is :new(typed) and unicode.trim(typed) == name })
    }
  }

  @outcome(listed).filter_map(it => it.name(listed))
}

// The changes once the moderator has edited the list of `names` to read like this.
pub fn TopicChanges.edited(self, listed: [Topic], names: [Text]) -> TopicChanges {
  so_far = @choices(listed)
  chosen = names.flat_map(name => {
    same = so_far.filter(it => it.name(listed) == name)
    if same.is_empty() { [choice_of(name, listed)] } else { same }
  })

  known = @removed + listed.map(it => it.id).filter(id => not @removed.has(id))
  TopicChanges { chosen, removed: known.filter(id => not chosen.has(:existing(id))) }
}

// Any topics that someone else has added come last.
fn TopicChanges.choices(self, listed: [Topic]) -> List<Choice> {
  claim every choice: Choice {
    result.has(choice) == match choice {
      :existing(id) => not @removed.has(id) and any it in listed { it.id == id }
      :new(name) => any it in @chosen { it is :new(typed) and unicode.trim(typed) == name }
    }
  }

  kept = listed.filter(it => not @removed.has(it.id)).map(it => Choice.existing(it.id))
  chosen = @chosen.map(it => if it is :new(typed) { Choice.new(typed_name(typed)) } else { it })
  chosen.filter(it => it is :new(_) or kept.has(it)) + kept.filter(it => not @chosen.has(it))
}

fn choice_of(name: Str, listed: [Topic]) -> Choice {
  claim match result {
    :existing(id) => any it in listed { it.id == id and it.name == name }
    :new(added) => added == name
  }

  if listed.first_where(it => it.name == name) is some(topic) {
    :existing(topic.id)
  } else {
    :new(name)
  }
}

pub fn Choice.name(self, listed: [Topic]) -> Text? {
  claim if listed.all_distinct(it => it.id) {
    every it in listed {
      if self == :existing(it.id) { result == it.name }
    }
  }

  match self {
    :existing(id) => listed.first_where(it => it.id == id)?.name
    :new(name) => name
  }
}

fn without_repeats(choices: [Choice]) -> List<Choice> {
  claim every choice: Choice { result.has(choice) == choices.has(choice) }

  var firsts = List<Choice>(), found = Set<Choice>()
  for done, choice in choices {
    invariant every other: Choice {
      found.has(other) == choices[..done].has(other) and firsts.has(other) == found.has(other)
    }

    if found.add(choice) { firsts.push(choice) }
  }

  firsts
}
