import tasks

type Genre = ghosts | heists | romance
data Member { wants: Genre, writes: List<Genre> }
type SmallCircle = List<Member> where it.size <= 6

fn writers_and_needs(circle: [Member]) -> (List<Writer>, List<Need>) {
  var writers = List<Writer>(), needs = List<Need>()
  for i, member in circle {
    willing = Genre.all.filter(it => member.writes.has(it)).map(it => Text(it.name))
    writers.push(Writer { id: "{i}", name: "", willing })
    needs.push(Need { recipient_id: "{i}", topic: member.wants.name })
  }

  (writers, needs)
}

// Tries every way of giving out the needs.
fn most_covered(writers: [Writer], needs: [Need]) -> Int {
  need = needs.first() else return 0
  var most = most_covered(writers, needs[1..])
  for writer in writers {
    if writer.id != need.recipient_id and writer.willing.has(need.topic) {
      most = max(most, 1 + most_covered(writers.filter(it => it.id != writer.id), needs[1..]))
    }
  }

  most
}

test "it covers as many requests as any pairing could, each with one willing writer" (
  circle: SmallCircle,
) {
  (writers, needs) = writers_and_needs(circle)
  var covered = Set<Int>()
  for writer, taken in pair_up(writers, needs) {
    need = taken else continue
    expect covered.add(need) and need != writer and circle[writer].writes.has(circle[need].wants)
  }

  expect covered.size == most_covered(writers, needs)
}

test "a large circle is matched in seconds, even if half of its requests are left over" {
  set_time_limit(2m)
  writers = List.filled_by(3_000, i => {
    Writer { id: "{i}", name: "", willing: if i % 2 == 0 { ["Ghosts"] } else { ["Heists"] } }
  })

  needs = writers.map(it => Need { recipient_id: it.id, topic: "Ghosts" })
  taken = tasks.isolated(limits: tasks.Limits { cpu: :total(10s) }, () => pair_up(writers, needs))
  expect taken.count(it => it is not none) == 1_500
}

test "a thousand members are matched quickly, whatever they ask for and tick" (kinds: SmallCircle) {
  set_time_limit(2m)
  (writers, needs) = writers_and_needs(kinds.flat_map(it => List.filled(1_000 / kinds.size, it)))
  _ = tasks.isolated(limits: tasks.Limits { cpu: :total(1s) }, () => pair_up(writers, needs))
}
