// Pairs writers with requests, one each. Taking the first willing writer for each request could use
// up the only one who ticked a rarer topic, so this moves earlier choices aside where that helps.
import ./rescue { Need, Writer }

// Returns the position of the need that each writer takes, if any. It covers as many as can be.
pub fn pair_up(writers: [Writer], needs: [Need]) -> List<Int?> {
  var by_topic = Map<Text, List<Int>>()
  for i, writer in writers {
    for topic in writer.willing { by_topic.get_or_insert(topic, []).push(i) }
  }

  var taken: List<Int?> = List.filled(writers.size, none)
  for need in 0..needs.size {
    var search = Search { waiting: by_topic, is_asked: List.filled(writers.size, false) }
    _ = find_writer(writers, needs, need, edit taken, edit search)
  }

  taken
}

// Who has been asked in the search for one request's writer. `waiting` has the rest under each
// topic that they've ticked, so that a search reads each tick about once.
type Search { waiting: Map<Text, List<Int>>, is_asked: List<Bool> }

// Returns those who could take the need, apart from any who have been asked already.
fn Search.ask(edit self, writers: [Writer], need: Need) -> List<Int> {
  edit waiting = @waiting.get(need.topic) else return []
  asked = waiting.filter(i => not @is_asked[i] and writers[i].can_take(need))
  for i in asked { @is_asked[i] = true }
  waiting.retain(i => not @is_asked[i])
  asked
}

// Gives the need to a writer who is free, or else to one whose own need can be passed on.
// allow(may-not-terminate): it only goes deeper for a writer whom it has just asked, and nobody is
// asked twice.
fn find_writer(
  writers: [Writer],
  needs: [Need],
  need: Int,
  edit taken: List<Int?>,
  edit search: Search,
) -> Bool {
  asked = search.ask(writers, needs[need])
  if asked.first_where(i => taken[i] is none) is some(free) {
    taken[free] = need
    return true
  }

  for i in asked {
    held = copy taken[i] else panic("none of them is free")
    if find_writer(writers, needs, held, edit taken, edit search) {
      taken[i] = need
      return true
    }
  }

  false
}
