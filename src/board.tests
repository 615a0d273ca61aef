import tasks

test "a desk's shortlists take no more memory when many writers are willing" {
  writers = List.filled_by(500, i => Writer { id: "{i}", name: "", willing: ["Ghosts"] })
  cases = writers.map(it => Case {
    slot: Slot { recipient_id: it.id, topic: "Ghosts", assignment_id: none, due: none },
    recipient: "",
    topic_name: "Ghosts",
    wishes: "",
    standing: :unassigned,
    writer_id: none,
    writer: none,
    former_writers: [],
  })

  listed = tasks.isolated(limits: tasks.Limits { memory: 4 << 20 }, () => {
    cases.map(it => with_shortlist(it, writers))
  })

  expect listed.all(it => it.shortlist.size == 3 and it.willing_count == 499)
}
