// Spec functions, in which claims speak of the private tables. They never run, and share no helper
// with the code that they judge.
part of state

pub spec fn State.is_active(self, place: Place, writer_id: Str, assignment_id: Str) -> Bool {
  @assignments.row(place) is some(it) and it.id == assignment_id and it.writer_id == writer_id
}

// Whether this is the story that's saved for that request, in its recipient's name.
pub spec fn State.holds_story(self, place: Place, story: Story) -> Bool {
  @stories.row(place) == Private(place.1, story)
}

pub spec fn State.differs_only_in_exchange(self, other: State, id: Text) -> Bool {
  identical(self, State { ..other, exchanges: @exchanges })
    and @exchanges.differs_only_at(other.exchanges, id)
}

pub spec fn State.entry_row(self, place: Place) -> Entry? { @entries.row(place) }
pub spec fn State.assignment_row(self, place: Place) -> Assignment? { @assignments.row(place) }
pub spec fn State.handover_row(self, id: Text) -> Handover? { @handovers.row(id) }
pub spec fn State.call_row(self, place: Place) -> Call? { @latest_calls.row(place) }
pub spec fn State.has_story(self, place: Place) -> Bool { @stories.row(place) is not none }

pub spec fn State.unfinished_count(self, exchange_id: Str, writer_id: Str) -> Int {
  @assignments.entries().count(((place, it)) => {
    place.0 == exchange_id and it.writer_id == writer_id and not @has_story(place)
  })
}

pub spec fn State.delivered_count(self, exchange_id: Str, writer_id: Str) -> Int {
  @assignments.entries().count(((place, it)) => {
    place.0 == exchange_id and it.writer_id == writer_id and @has_story(place)
  })
}

pub spec fn State.dropped_count(self, exchange_id: Str, writer_id: Str) -> Int {
  @handovers.entries().count(((_, it)) => it.place.0 == exchange_id and it.writer_id == writer_id)
}

pub spec fn State.hand_back_count(self, exchange_id: Str, writer_id: Str) -> Int {
  @handovers.entries().count(row => is_hand_back(exchange_id, writer_id, row.1))
}

// It's still one once its writer has offered again.
spec fn is_hand_back(exchange_id: Str, writer_id: Str, it: Handover) -> Bool {
  it.place.0 == exchange_id
    and it.writer_id == writer_id
    and it.reason is not :replaced | :sent_back
}
