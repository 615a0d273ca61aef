// What each user may know, for the proofs in secrecy.stet. It's written from NOTES.md, and doesn't
// call access.stet, or a mistake there would change the rule along with the code.
part of state

// Whether two states differ only in what this user may not know.
pub spec fn look_alike(a: State, b: State, user_id: Text, now: Moment) -> Bool {
  identical(b, State {
    ..a,
    assignments: b.assignments,
    handovers: b.handovers,
    latest_calls: b.latest_calls,
    stories: b.stories,
    returned_stories: b.returned_stories,
  })
    and (every place: Place { requests_look_alike(a, b, user_id, now, place) })
    and (every place: Place { calls_look_alike(a, b, user_id, now, place) })
    and (every id: Text {
      if a.knows_handover(user_id, now, id) or b.knows_handover(user_id, now, id) {
        identical(a.handovers.row(id), b.handovers.row(id))
      }
    })
    and every id: Text {
      if a.knows_returned_story(user_id, id) {
        identical(a.returned_stories.row(id), b.returned_stories.row(id))
      }
    }
}

// A writer knows their assignment and their story, and so does its recipient from opening day. The
// desk knows the assignment, and whether there's a story. Until opening day, a recipient only knows
// whether they have a writer. Nobody else knows anything.
spec fn requests_look_alike(a: State, b: State, user_id: Text, now: Moment, place: Place) -> Bool {
  (in_a, in_b) = (a.assignments.row(place), b.assignments.row(place))
  is_writer = in_a?.writer_id == user_id or in_b?.writer_id == user_id
  is_recipient = place.1 == user_id
  has_opened = a.exchanges.row(place.0) is some(exchange) and exchange.opens_at <= now
  if is_writer or (is_recipient and has_opened) {
    identical(in_a, in_b) and identical(a.stories.row(place), b.stories.row(place))
  } else if a.seats.row((place.0, user_id)) is not none {
    identical(in_a, in_b) and a.has_story(place) == b.has_story(place)
  } else {
    not is_recipient or (in_a is none) == (in_b is none)
  }
}

// The desk knows every call, and a recipient knows nothing of their own. Anyone else may know an
// open call, and so that its story hasn't come. Hiding it from some of them keeps no secret, since
// a writer can hand back and offer again.
spec fn calls_look_alike(a: State, b: State, user_id: Text, now: Moment, place: Place) -> Bool {
  (in_a, in_b) = (a.latest_calls.row(place), b.latest_calls.row(place))
  is_open = (in_a is some(it) and it.closed_at is none and now < it.due)
    or (in_b is some(it) and it.closed_at is none and now < it.due)
  if a.seats.row((place.0, user_id)) is not none or (is_open and place.1 != user_id) {
    identical(in_a, in_b) and a.has_story(place) == b.has_story(place)
  } else {
    true
  }
}

// A recipient only knows of those that they brought about, by sending a story back.
spec fn State.knows_handover(self, user_id: Text, now: Moment, id: Text) -> Bool {
  it = @handovers.row(id) else return false
  has_opened = @exchanges.row(it.place.0) is some(exchange) and exchange.opens_at <= now
  it.writer_id == user_id
    or @seats.row((it.place.0, user_id)) is not none
    or (it.reason is :sent_back and it.place.1 == user_id and has_opened)
}

// Once a story has been sent back, only its writer knows what's in it.
spec fn State.knows_returned_story(self, user_id: Text, id: Text) -> Bool {
  @handovers.row(id) is some(it) and it.reason is :sent_back and it.writer_id == user_id
}
