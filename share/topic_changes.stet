// What a moderator has done to an exchange's topics in Settings. The page shows the outcome, and
// the server saves it, each from the topics as they are by then.
import unicode
import ./texts { TopicId }
import ./topic { Topic }

// A topic that's there already goes by its id, so that a rename can't be undone by naming it.
pub type Choice = existing(TopicId) | new(Text)

// `chosen` is the list as they left it, or is empty if they haven't touched it.
pub data TopicChanges { chosen: List<Choice> = [], removed: List<TopicId> = [] }

// The topics' names once these changes are made. A name that they added counts once, even if a
// topic has taken it since.
pub fn TopicChanges.names(self, listed: [Topic]) -> List<Text> {
  claim if listed.all_distinct(it => it.id) {
    every name: Text {
      result.has(name)
        == ((any it in listed { it.name == name and not @removed.has(it.id) })
          or any choice in @chosen { choice is :new(typed) and unicode.trim(typed) == name })
    }
  }

  choices = @choices(listed)
  prove every it in listed { @removed.has(it.id) or choices.has(:existing(it.id)) }
  without_repeats(choices.filter_map(it => it.name(listed)))
}

// The changes once the moderator has edited the list of `names` to read like this.
pub fn TopicChanges.edited(self, listed: [Topic], names: [Text]) -> TopicChanges {
  so_far = @choices(listed)
  chosen = names.flat_map(name => {
    same = so_far.filter(it => it.name(listed) == name)
    if same.is_empty() { [choice_of(name, listed)] } else { same }
  })

  known = @removed + listed.map(it => it.id).filter(id => not @removed.has(id))
  TopicChanges { chosen, removed: known.filter(id => not chosen.has(:existing(id))) }
}

// Any topics that someone else has added come last.
fn TopicChanges.choices(self, listed: [Topic]) -> List<Choice> {
  claim every choice: Choice {
    result.has(choice) == match choice {
      :existing(id) => not @removed.has(id) and any it in listed { it.id == id }
      :new(_) => @chosen.has(choice)
    }
  }

  kept = listed.filter(it => not @removed.has(it.id)).map(it => Choice.existing(it.id))
  @chosen.filter(it => it is :new(_) or kept.has(it)) + kept.filter(it => not @chosen.has(it))
}

fn choice_of(name: Str, listed: [Topic]) -> Choice {
  if listed.first_where(it => it.name == name) is some(topic) {
    :existing(topic.id)
  } else {
    :new(name)
  }
}

fn Choice.name(self, listed: [Topic]) -> Text? {
  claim if listed.all_distinct(it => it.id) {
    every it in listed {
      if self == :existing(it.id) { result == it.name }
    }
  }

  match self {
    :existing(id) => listed.first_where(it => it.id == id)?.name
    :new(name) => Text(unicode.trim(name))
  }
}

fn without_repeats(names: [Text]) -> List<Text> {
  claim every name: Text { result.has(name) == names.has(name) }

  var firsts = List<Text>(), found = Set<Text>()
  for done, name in names {
    invariant every other: Text {
      found.has(other) == names[..done].has(other) and firsts.has(other) == found.has(other)
    }

    if found.add(name) { firsts.push(name) }
  }

  firsts
}
