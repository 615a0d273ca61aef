fn ghost_writer(id: Str) -> Writer { Writer { id, name: id, willing: ["Ghosts"] } }

test "a request is overdue from the very moment of its deadline, unless it's delivered" {
  due = Moment.epoch() + 24h
  progress = Progress { due, is_delivered: false, has_writer_left: false }
  expect standing(progress, :sent_back, due - 1ms) is :writing
  expect standing(progress, none, due) is :overdue
  expect standing(Progress { ..progress, has_writer_left: true }, none, due - 1h) is :writer_left
  expect standing(Progress { due, is_delivered: true, has_writer_left: true }, none, due)
    is :delivered
  expect standing(none, none, due) is :unassigned and standing(none, :sent_back, due) is :sent_back
  expect standing(none, each(:handed_back, :offered_again), due) is :handed_back
}

test "the least busy come first, and ties go to the reliable and then to the rested" {
  writers = [
    Writer { ..ghost_writer("busy"), unfinished: 1 },
    Writer { ..ghost_writer("flaky"), dropped: 3 },
    Writer { ..ghost_writer("prolific"), delivered: 5 },
    ghost_writer("rested"),
  ]

  expect suggest(writers, Need { recipient_id: "ann", topic: "Ghosts" }).map(it => it.id)
    == ["rested", "prolific", "flaky", "busy"]
}

test "the recipient, the unwilling and the passed over are left out, even if nobody else is left" {
  writers = [
    ghost_writer("ann"),
    ghost_writer("bo"),
    Writer { ..ghost_writer("cy"), willing: ["Heists"] },
  ]
  need = Need { recipient_id: "ann", topic: "Ghosts", passed_over: ["bo"] }
  expect suggest(writers, need).is_empty() and suggest([], need).is_empty()
}
