// How the rest of this module finds rows. These don't ask who wants to know, so none is public.
part of state

// ## Walks by index, each with a claim that says which rows it finds

fn State.assigned_to(self, writer_id: Str) -> List<(Place, Assignment)> {
  claim identical(result, @assignments.entries().filter(row => row.1.writer_id == writer_id))

  found = @assignments.all_with_key(it => it.writer, writer_id).to_list()
  spec wanted = @assignments.entries().filter(row => row.1.writer_id == writer_id)
  proof same_members_sorted(found, wanted, (a, b) => a.0 < b.0)
  found
}

fn State.dropped_by(self, writer_id: Str) -> List<(Text, Handover)> {
  claim identical(result, @handovers.entries().filter(row => row.1.writer_id == writer_id))

  found = @handovers.all_with_key(it => it.writer, writer_id).to_list()
  spec wanted = @handovers.entries().filter(row => row.1.writer_id == writer_id)
  proof same_members_sorted(found, wanted, (a, b) => a.0 < b.0)
  found
}

fn State.handovers_at(self, place: Place) -> List<(Text, Handover)> {
  claim identical(result, @handovers.entries().filter(row => row.1.place == place))

  found = @handovers.all_with_key(it => it.place, place).to_list()
  spec wanted = @handovers.entries().filter(row => row.1.place == place)
  proof same_members_sorted(found, wanted, (a, b) => a.0 < b.0)
  found
}

// ## Facts about one request

fn State.request_at(self, place: Place) -> Request? { @entries.get(place)?.request }

fn State.is_covered(self, place: Place, now: Moment) -> Bool {
  claim result == (@has_story(place) or board_spec.is_covered(self, place, now))

  @stories.has(place)
    or (@assignments.get(place) is some(it) and now < it.due and not @departed.has(it.writer_id))
}

fn State.has_open_call(self, place: Place, now: Moment) -> Bool {
  @latest_calls.get(place) is some(it) and it.is_open(now)
}

fn State.called_request(self, place: Place) -> Request {
  @request_at(place) else panic("a request stays while it has an open call")
}

// The handovers of the request that's there now, from the oldest, and not those of another topic
// that it once had. A story that was sent back counts whatever the topic.
fn State.request_handovers(self, place: Place) -> List<Handover> {
  claim every id: Text {
    board_spec.was_handed_back(self, place, id)
      == any it in result { it.writer_id == id and it.reason is :handed_back }
  }

  claim every id: Text {
    board_spec.was_sent_back(self, place, id)
      == any it in result { it.writer_id == id and it.reason is :sent_back }
  }

  topic = @request_at(place)?.topic
  @handovers_at(place).map(row => row.1).filter(it => {
    it.topic is none or it.topic == topic or it.reason is :sent_back
  })
}

fn State.was_handed_back(self, place: Place, writer_id: Str) -> Bool {
  claim result == board_spec.was_handed_back(self, place, writer_id)

  @request_handovers(place).any(it => it.writer_id == writer_id and it.reason is :handed_back)
}

fn State.was_sent_back(self, place: Place, writer_id: Str) -> Bool {
  claim result == board_spec.was_sent_back(self, place, writer_id)

  @handovers_at(place).any(((_, it)) => it.writer_id == writer_id and it.reason is :sent_back)
}
