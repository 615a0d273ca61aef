// Who may see and do what. The tables that could spoil a surprise are private to this module, so
// queries and mutations get their rows from these functions, and don't test the caller themselves.
part of state

// ## The desk

// Shows that the caller runs this exchange. Only this module can make one, so nothing that takes a
// Desk can be reached without the check.
pub check Desk { pub readonly exchange_id: Text, pub readonly exchange: Exchange }

pub fn State.desk(self, user: User, exchange_id: Str) -> Desk {
  // Only a moderator who has a seat there is let in.
  claim if succeeds {
    user.role >= Role.moderator.rank() and @seats.has((result.exchange_id, user.id))
  }

  exchange = @exchange(exchange_id)
  if @desk_access(user, exchange_id) is not :seated {
    fail calls.forbidden("Only the moderators who run this exchange can do that.")
  }

  Desk { exchange_id, exchange }
}

// Every member may see every exchange.
pub fn State.exchange(self, id: Str) -> Exchange {
  @exchanges.get(id) else fail calls.not_found("There's no such exchange.")
}

// Where someone stands with an exchange's desk. A seat is `retired` once its holder has been
// demoted.
pub type DeskAccess = outside | may_join | seated | retired

pub fn State.desk_access(self, user: User, exchange_id: Str) -> DeskAccess {
  is_moderator = user.role >= Role.moderator.rank()
  if @seats.has((exchange_id, user.id)) {
    return if is_moderator { :seated } else { :retired }
  }

  if is_moderator and @request_at((exchange_id, user.id)) is none { :may_join } else { :outside }
}

// The ids of those who can run an exchange today. A seat outlasts its holder's role and account.
pub fn State.runner_ids(self, exchange_id: Str) -> List<Text> {
  @seats.all().under(exchange_id).keys().map(place => place.1).filter(id => {
    @accounts.get(id) is some(it) and it.role >= Role.moderator.rank() and not @departed.has(id)
  })
}

// How the desk names someone. It adds their address if another account has the same name, or if the
// name could pass for one that has had an address added.
pub fn State.desk_name(self, _: Desk, id: Str) -> Text {
  name = @names.get(id) else ""
  is_shared = @names.count_by(it => it.key, unicode.name_key(name)) > 1
  if not (is_shared or (name.has('(') and name.has('@'))) { return name }
  account = @accounts.get(id) else panic("everyone at a desk has an account")
  "{name} ({account.email})"
}

// Everyone's entries, each with its member's id.
pub fn State.all_entries(self, desk: Desk) -> List<(Text, Entry)> {
  claim every (id, entry) in result { identical(@entry_row((desk.exchange_id, id)), some(entry)) }
  claim every id: Text {
    if @entry_row((desk.exchange_id, id)) is not none {
      any it in result { it.0 == id }
    }
  }

  claim result.all_distinct(it => it.0)

  @entries.all().under(desk.exchange_id).to_list().map(((place, entry)) => (place.1, entry))
}

// What the desk may know about one request. That doesn't include its story.
pub data CaseFile {
  request: Request,
  assignment: Assignment?,
  is_delivered: Bool,
  handovers: List<Handover>,
  call: Call?,
}

pub fn State.case_file(self, desk: Desk, recipient_id: Str) -> CaseFile? {
  spec at = (desk.exchange_id, Text(recipient_id))
  claim identical(result?.request, @entry_row(at)?.request)
  claim if result is some(file) {
    identical(file.assignment, @assignment_row(at)) and file.is_delivered == @has_story(at)
  }

  claim if result is some(file) {
    every id: Text {
      board_spec.was_handed_back(self, at, id)
        == any it in file.handovers { it.writer_id == id and it.reason is :handed_back }
    }
  }

  claim if result is some(file) {
    every id: Text {
      board_spec.was_sent_back(self, at, id)
        == any it in file.handovers { it.writer_id == id and it.reason is :sent_back }
    }
  }

  place: Place = (desk.exchange_id, recipient_id)
  CaseFile {
    request: try @request_at(place),
    assignment: @assignments.get(place),
    is_delivered: @stories.has(place),
    handovers: @request_handovers(place),
    call: @latest_calls.get(place),
  }
}

// ## A member's own rows

pub fn State.own_entry(self, user: User, exchange_id: Str) -> Entry? {
  @entries.get((exchange_id, user.id))
}

// ## What a recipient sees

pub fn State.has_writer(self, user: User, exchange_id: Str) -> Bool {
  @assignments.has((exchange_id, user.id))
}

pub fn State.has_sent_back(self, user: User, exchange_id: Str, now: Moment) -> Bool {
  spec place = (Text(exchange_id), user.id)
  claim result
    == (@exchanges.row(exchange_id) is some(it) and it.opens_at <= now and any id: Text {
      @handovers.row(id) is some(ended) and ended.place == place and ended.reason is :sent_back
    })

  exchange = @exchanges.get(exchange_id) else return false
  exchange.has_opened(now)
    and @handovers_at((exchange_id, user.id)).any(((_, it)) => it.reason is :sent_back)
}

// Returns the story that was written for the user, and the assignment that it came from.
pub fn State.story_for(self, user: User, exchange_id: Str, now: Moment) -> (Story, Assignment)? {
  // Neither is given out before opening day.
  claim if result is not none {
    @exchanges.row(exchange_id) is some(it) and it.opens_at <= now
  }

  // It's the story that was saved for this user in this exchange, with that request's writer.
  claim if result is some((given, assignment)) {
    @holds_story((exchange_id, user.id), given)
      and @assignments.row((exchange_id, user.id)) == assignment
  }

  // From opening day, a delivered story is never held back.
  claim if @exchanges.row(exchange_id) is some(it)
      and it.opens_at <= now
      and @stories.row((exchange_id, user.id))?.owner == user.id
      and @assignments.row((exchange_id, user.id)) is not none {
    result is not none
  }

  exchange = try @exchanges.get(exchange_id)
  if not exchange.has_opened(now) { return none }
  place: Place = (exchange_id, user.id)
  stored = try @stories.get(place)
  story = try stored.read(private_rows.read_as(user.id))
  (story, try @assignments.get(place))
}

// ## What a writer sees

// What a writer may know about an assignment that's theirs and is active.
pub data AssignmentFile {
  place: Place,
  assignment: Assignment,
  request: Request,
  is_delivered: Bool,
}

pub fn State.own_assignments(self, user: User) -> List<AssignmentFile> {
  @assigned_to(user.id).map(((place, assignment)) => AssignmentFile {
    place,
    assignment,
    request: @request_at(place) else panic("a request stays while it has a writer"),
    is_delivered: @stories.has(place),
  })
}

// Each comes with the id of the assignment that ended.
pub fn State.own_handovers(self, user: User) -> List<(Text, Handover)> { @dropped_by(user.id) }

pub fn State.story_by(self, user: User, assignment_id: Str) -> Story? {
  // It's the story of the assignment that was named, which is active and is the user's.
  claim if result is some(given) {
    any written: Place {
      @is_active(written, user.id, assignment_id) and @holds_story(written, given)
    }
  }

  // A writer can always read back what they delivered.
  claim every written: Place {
    if @is_active(written, user.id, assignment_id) and @stories.row(written)?.owner == written.1 {
      result is not none
    }
  }

  place = try @active_place(user.id, assignment_id)
  stored = try @stories.get(place)
  copy stored.read(private_rows.read_as(place.1))
}

pub fn State.returned_story_by(self, user: User, assignment_id: Str) -> Story? {
  // It's the story that was sent back from the assignment that was named, which was the user's.
  claim if result is some(given) {
    @handovers.row(assignment_id) is some(it)
      and it.writer_id == user.id
      and @returned_stories.row(assignment_id) == Private(it.place.1, given)
  }

  // Its writer can always read it.
  claim if @handovers.row(assignment_id) is some(it)
      and it.writer_id == user.id
      and it.reason is :sent_back
      and @returned_stories.row(assignment_id)?.owner == it.place.1 {
    result is not none
  }

  handover = try @handovers.get(assignment_id)
  if handover.writer_id != user.id or handover.reason is not :sent_back { return none }
  stored = try @returned_stories.get(assignment_id)
  copy stored.read(private_rows.read_as(handover.place.1))
}

// Returns whom this assignment is for, but only while it's active and is this writer's.
fn State.active_place(self, writer_id: Str, assignment_id: Str) -> Place? {
  claim if result is some(found) { @is_active(found, writer_id, assignment_id) }
  claim every other: Place {
    if @is_active(other, writer_id, assignment_id) { result == other }
  }

  (place, assignment) = try @assignments.find(it => it.id, assignment_id)
  if assignment.writer_id == writer_id { place } else { none }
}

// ## What a volunteer sees

// An open call as a member sees it. It has nothing that says whose request it is, or who had it.
pub data ShownCall {
  key id: Text,
  topic: Text,
  wishes: Text,
  due: Moment,
  obstacles: List<Obstacle>,
}

pub fn State.shown_calls(self, user: User, exchange_id: Str, now: Moment) -> List<ShownCall> {
  claim lists_calls(self, user.id, exchange_id, now, result)

  readiness = @readiness(user.id, exchange_id, now)
  places = @called_places(user.id, exchange_id, now)
  shown = places.map(place => @shown_call(place, readiness))
  prove every i, place in places { shows_call(self, user.id, place, now, shown[i]) }
  shown
}

fn State.shown_call(self, place: Place, readiness: Readiness) -> ShownCall {
  call = @latest_calls.get(place) else panic("it was just found")
  exchange = @exchanges.get(place.0) else panic("a call is in an exchange")
  Request { topic, wishes } = @called_request(place)
  ShownCall {
    id: call.id,
    topic: exchange.topic_name(topic),
    wishes,
    due: call.due,
    obstacles: readiness.obstacles(topic),
  }
}

pub fn State.open_call_count(self, user: User, exchange_id: Str, now: Moment) -> Int {
  @called_places(user.id, exchange_id, now).size
}

fn State.called_places(self, member_id: Str, exchange_id: Str, now: Moment) -> List<Place> {
  claim every place: Place {
    result.has(place) == (place.0 == exchange_id and sees_call(self, member_id, place, now))
  }

  claim result.strictly_sorted((x, y) => x < y)

  @latest_calls.keys_in(:under(exchange_id)).filter(place => @may_see_call(member_id, place, now))
}

fn State.visible_call(self, member_id: Str, id: Str, now: Moment) -> (Place, Call)? {
  claim if result is some((found, call)) {
    identical(@call_row(found), some(call))
      and call.id == id
      and sees_call(self, member_id, found, now)
  }

  claim every other: Place {
    if @call_row(other)?.id == id {
      if sees_call(self, member_id, other, now) { result?.0 == other } else { result is none }
    }
  }

  (place, call) = try @latest_calls.find(it => it.id, id)
  if @may_see_call(member_id, place, now) { (place, call) } else { none }
}

fn State.may_see_call(self, member_id: Str, place: Place, now: Moment) -> Bool {
  claim result == sees_call(self, member_id, place, now)

  member_id != place.1
    and @has_open_call(place, now)
    and @assignments.get(place)?.writer_id != member_id
    and not @was_handed_back(place, member_id)
    and not @was_sent_back(place, member_id)
}
