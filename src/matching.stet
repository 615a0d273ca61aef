// Pairs writers with requests, one each. Taking the first willing writer for each request could use
// up the only one who ticked a rarer topic, so this moves earlier choices aside where that helps.
import ./rescue { Need, Writer }

// Returns the position of the need that each writer takes, if any. It covers as many as can be.
pub fn pair_up(writers: [Writer], needs: [Need]) -> List<Int?> {
  var taken: List<Int?> = List.filled(writers.size, none)
  for need in 0..needs.size {
    var asked = Set<Int>()
    _ = find_writer(writers, needs, need, edit taken, edit asked)
  }

  taken
}

// Gives the need to a writer who is free, or whose own need can be passed on to someone else.
// allow(may-not-terminate): each call first adds a writer to `asked`, and nobody is asked twice.
fn find_writer(
  writers: [Writer],
  needs: [Need],
  need: Int,
  edit taken: List<Int?>,
  edit asked: Set<Int>,
) -> Bool {
  for i, writer in writers {
    if asked.has(i) or not writer.can_take(needs[need]) { continue }
    _ = asked.add(i)
    if copy taken[i] is some(held)
        and not find_writer(writers, needs, held, edit taken, edit asked) {
      continue
    }

    taken[i] = need
    return true
  }

  false
}
