// The only ways to change the private tables. Each refuses what the rules forbid, in words that a
// person would understand.
part of state

// ## Accounts

// Call this in each change that adds or removes an account, or changes its address or role.
pub fn State.copy_account(edit self, originals: Members, id: Str) {
  if account_in(originals, id) is some(it) { @accounts.put(id, it) } else { @accounts.remove(id) }
}

// For the accounts that were saved by a release that didn't copy them.
pub fn State.copy_missing_accounts(edit self, originals: Members) {
  for id in @names.all().keys() {
    if @accounts.get(id) != account_in(originals, id) { @copy_account(originals, id) }
  }
}

// Leaving ends the need for a member's story, and coming back may cover those that they're writing.
pub fn State.set_departed(edit self, tx: Tx, id: Str, has_left: Bool) {
  claim every place: Place { not @has_settled_call(place, tx.now) }

  if has_left { @departed.put(id, tx.now) } else { @departed.remove(id) }
  places = @latest_calls.keys_in(:all)
  for done, place in places {
    invariant every i in 0..done { not @has_settled_call(places[i], tx.now) }
    invariant every other: Place { @call_row(other) is none or places.has(other) }

    if @has_settled_call(place, tx.now) { @close_call(place, tx.now) }
  }
}

fn State.has_settled_call(self, place: Place, now: Moment) -> Bool {
  @has_open_call(place, now) and (@departed.has(place.1) or @is_covered(place, now))
}

fn account_in(originals: Members, id: Str) -> Account? {
  originals.get(id).map(it => Account { email: it.name, role: it.role })
}

// ## Entries

// Saves the caller's entry, or removes it if that's none.
pub fn State.set_entry(edit self, tx: Tx, exchange_id: Str, take entry: Entry?) {
  place: Place = (exchange_id, tx.user_id)
  request = entry?.request
  if request is not none and @seats.has(place) {
    fail calls.invalid("You've seen this exchange's desk, so you can't ask for a story in it.")
  }

  if request != @request_at(place) {
    if @assignments.has(place) {
      fail calls.invalid("Your request has a writer now, so it can't be changed or withdrawn.")
    }

    if request is not none and @exchange(exchange_id).has_opened(tx.now) {
      fail calls.invalid("This exchange has opened, so it isn't taking requests.")
    }

    // Another topic makes a new request, for which no call has gone unanswered.
    if request?.topic == @request_at(place)?.topic {
      @close_call(place, tx.now)
    } else {
      @latest_calls.remove(place)
    }
  }

  if entry is some(kept) { @entries.put(place, kept) } else { @entries.remove(place) }
}

// ## The desk

pub fn State.take_seat(edit self, tx: Tx, exchange_id: Str) {
  place: Place = (exchange_id, tx.user_id)
  if @request_at(place) is not none {
    fail calls.forbidden("You've asked for a story here, and the desk would spoil the surprise.")
  }

  if not @seats.has(place) { @seats.insert(place, Seat { taken_at: tx.now }) }
}

// If a story could be due after opening day, its recipient would count as covered then, and have
// nothing to read. That goes for one who has left too, since they may be enabled again.
pub fn State.set_exchange(edit self, desk: Desk, take changed: Exchange) {
  if @first_due_after(desk.exchange_id, changed.opens_at) is some((_, recipient_id)) {
    name = @desk_name(desk, recipient_id)
    message = if @departed.has(recipient_id) {
      "The story for {name}, who has left the circle, is due after that. "
        + "Enable them while you move its deadline."
    } else {
      "The story for {name} is due after that. Move its deadline first."
    }

    fail calls.invalid(message, field: "opens_at")
  }

  if @has_call_due_after(desk.exchange_id, changed.opens_at) {
    fail calls.invalid(
      "A call for volunteers is due after that. Withdraw it first.",
      field: "opens_at",
    )
  }

  @exchanges.put(desk.exchange_id, changed)
}

// A new opening day is still to come, so a call that's due after it hasn't run out of time.
fn State.has_call_due_after(self, exchange_id: Str, moment: Moment) -> Bool {
  claim result == any place: Place {
    place.0 == exchange_id and @call_row(place)?.is_open(moment) == true
  }

  @latest_calls.keys_in(:under(exchange_id))
    .any(place => { @latest_calls.get(place) is some(it) and it.is_open(moment) })
}

fn State.first_due_after(self, exchange_id: Str, moment: Moment) -> Place? {
  @assignments.keys_in(:under(exchange_id)).filter(place => @is_due_after(place, moment)).first()
}

fn State.is_due_after(self, place: Place, moment: Moment) -> Bool {
  @assignments.get(place) is some(it) and it.due > moment and not @stories.has(place)
}

// Gives a request its first writer, or a substitute.
pub fn State.assign(
  edit self,
  edit tx: Tx,
  desk: Desk,
  recipient_id: Str,
  writer_id: Str,
  due: Moment,
) {
  @set_writer(edit tx, (desk.exchange_id, recipient_id), writer_id, due)
}

// The same, for a change that assigns many at once. The rules only see where a change ends, so it
// mustn't replace a writer whom it has just assigned.
pub fn State.assign_first_writer(
  edit self,
  edit tx: Tx,
  desk: Desk,
  recipient_id: Str,
  writer_id: Str,
  due: Moment,
) {
  if @assignments.has((desk.exchange_id, recipient_id)) {
    fail calls.invalid("That request has a writer already.")
  }

  @assign(edit tx, desk, recipient_id, writer_id, due)
}

// Makes this the request's only writer, in place of any that it had. It's private, since its caller
// has to have a Desk or an open call.
fn State.set_writer(edit self, edit tx: Tx, place: Place, writer_id: Str, due: Moment) {
  @check_writer(place, writer_id, due, tx.now)
  if @assignments.get(place) is some(replaced) {
    letters.post_assignment_letter(edit tx, replaced.writer_id, replaced.id, :replaced)
    @end_assignment(replaced.id, :replaced)
  }

  id = tx.new_id()
  if @handovers.has(id) { panic("a new id has never been used") }
  @assignments.insert(place, Assignment { id, writer_id, due })
  @close_call(place, tx.now)
  letters.post_assignment_letter(edit tx, writer_id, id, :assigned)
}

fn State.check_writer(self, place: Place, writer_id: Str, due: Moment, now: Moment) {
  (exchange_id, recipient_id) = place
  if @assignments.get(place)?.writer_id == writer_id {
    fail calls.invalid("That writer has this request already.")
  }

  request = @request_at(place) else fail calls.not_found("That request has been withdrawn.")
  @check_undelivered(place)
  if @departed.has(writer_id) or @departed.has(recipient_id) {
    fail calls.invalid("One of those two has left the circle.")
  }

  if writer_id == recipient_id { fail calls.invalid("Nobody can write their own story.") }
  exchange = @exchange(exchange_id)
  if not (@entries.get((exchange_id, writer_id)) is some(entry)
      and entry.willing.has(request.topic)) {
    fail calls.invalid("That writer hasn't ticked “{exchange.topic_name(request.topic)}”.")
  }

  if @was_handed_back(place, writer_id) { fail calls.invalid("That writer has handed it back.") }
  if @was_sent_back(place, writer_id) { fail calls.invalid("That writer's story was sent back.") }
  check_deadline(exchange, due, now)
}

pub fn State.move_deadline(edit self, edit tx: Tx, desk: Desk, recipient_id: Str, due: Moment) {
  spec at = (desk.exchange_id, Text(recipient_id))

  // The assignment gets just the deadline that was asked for.
  claim if succeeds {
    (old self).assignment_row(at) is some(was) and @assignment_row(at) == Assignment { ..was, due }
  }

  // If it has that one already, nothing changes, and no letter is added to `tx`.
  claim if (old self).assignment_row(at)?.due == due {
    identical(self, old self) and identical(tx, old tx)
  }

  place: Place = (desk.exchange_id, recipient_id)
  assignment = @assignments.get(place) else fail calls.invalid("That request has no writer.")
  @check_undelivered(place)
  check_deadline(desk.exchange, due, tx.now)
  if due == assignment.due { return }
  @assignments.put(place, Assignment { ..assignment, due })
  if @is_covered(place, tx.now) { @close_call(place, tx.now) }
  letters.post_assignment_letter(edit tx, assignment.writer_id, assignment.id, :deadline_moved)
}

// A rescue may go on after opening day, and its deadline is then later.
fn check_deadline(exchange: Exchange, due: Moment, now: Moment) {
  if due <= now {
    fail calls.invalid("Choose a deadline that's still to come.", field: "due")
  }

  if due > exchange.opens_at and not exchange.has_opened(now) {
    fail calls.invalid("Choose a deadline no later than opening day.", field: "due")
  }
}

fn State.end_assignment(edit self, id: Str, reason: HandoverReason) {
  (place, ended) = @assignments.find(it => it.id, id) else panic("only an active one is ended")
  @assignments.remove(place)
  topic = @request_at(place)?.topic
  @handovers.insert(id, Handover { place, writer_id: ended.writer_id, reason, topic })
}

fn State.check_undelivered(self, place: Place) {
  if @stories.has(place) { fail calls.invalid("That story has been delivered already.") }
}

// ## Calls for volunteers

// Posts a call for each of these requests, and mails each member who could take any of them, once.
pub fn State.post_calls(edit self, edit tx: Tx, desk: Desk, recipient_ids: [Text], due: Moment) {
  for id in recipient_ids {
    // A call that this has posted is open, so it can't be posted over.
    invariant every place: Place {
      identical(@call_row(place), (old self).call_row(place))
        or @call_row(place)?.is_open(tx.now) == true
    }

    @post_call(tx, desk, id, due)
  }

  for id in @able_to_take(desk.exchange_id, recipient_ids, tx.now) {
    letters.post_call_letter(edit tx, id, desk.exchange_id)
  }
}

fn State.able_to_take(self, exchange_id: Text, recipient_ids: [Text], now: Moment) -> List<Text> {
  claim result.all_distinct(it => it)
  claim every id: Text {
    result.has(id)
      == (@departed.row(id) is none
        and any it in recipient_ids { may_take(self, id, (exchange_id, it), now) })
  }

  topics = recipient_ids.map(id => @called_request((exchange_id, id)).topic)
  members = @entries.keys_in(:under(exchange_id)).map(place => place.1)
  prove members.all_distinct(it => it)
  prove every id: Text {
    members.has(id) == (@entry_row((exchange_id, id)) is not none)
  }

  members.filter(
    id => not @departed.has(id) and @may_take_any(id, exchange_id, recipient_ids, topics, now)
  )
}

// `topics` are those recipients', which are looked up once for the whole circle.
fn State.may_take_any(
  self,
  member_id: Str,
  exchange_id: Str,
  recipient_ids: [Text],
  topics: [TopicId],
  now: Moment,
) -> Bool {
  require topics.size == recipient_ids.size
  claim if every i, id in recipient_ids {
    @entry_row((exchange_id, id))?.request?.topic == topics[i]
  } {
    result == any id in recipient_ids { may_take(self, member_id, (exchange_id, id), now) }
  }

  readiness = @readiness(member_id, exchange_id, now)
  for i, id in recipient_ids {
    if readiness.obstacles(topics[i]).is_empty()
        and @may_see_call(member_id, (exchange_id, id), now) {
      return true
    }
  }

  false
}

fn State.post_call(edit self, tx: Tx, desk: Desk, recipient_id: Str, due: Moment) {
  place: Place = (desk.exchange_id, recipient_id)
  if @request_at(place) is none { fail calls.not_found("That request has been withdrawn.") }
  if @departed.has(recipient_id) { fail calls.invalid("That member has left the circle.") }
  if @is_covered(place, tx.now) { fail calls.invalid("That request is covered already.") }
  last = @latest_calls.get(place)
  if last?.is_open(tx.now) == true { fail calls.invalid("That request has an open call already.") }
  check_deadline(desk.exchange, due, tx.now)

  // The ids from `tx.new_id` count up. Their order would hint at whose each call is, and a gap
  // would show a recipient that there's one for them.
  id = codec.hex(Random.bytes(16))
  if last?.id == id { panic("a new id has never been used") }
  @latest_calls.put(place, Call { id, due })
}

pub fn State.withdraw_call(edit self, tx: Tx, desk: Desk, id: Str) {
  (place, call) = @latest_calls.find(it => it.id, id) else fail call_has_closed()
  if place.0 != desk.exchange_id or not call.is_open(tx.now) { fail call_has_closed() }
  @close_call(place, tx.now)
}

pub fn State.take_call(edit self, edit tx: Tx, id: Str) {
  member_id = copy tx.user_id
  (place, call) = @visible_call(member_id, id, tx.now) else fail call_has_closed()
  obstacles = @readiness(member_id, place.0, tx.now).obstacles(@called_request(place).topic)
  if not obstacles.is_empty() {
    fail calls.invalid(obstacles.map(it => it.message).join(" "))
  }

  spec before = self
  @set_writer(edit tx, place, member_id, call.due)
  proof one_more_at_most(before, self, place, member_id)
  proof same_handovers(before, self, row => is_hand_back(place.0, member_id, row.1))
}

fn State.close_call(edit self, place: Place, now: Moment) {
  if @latest_calls.get(place) is some(call) and call.closed_at is none {
    @latest_calls.put(place, Call { ..call, closed_at: now })
  }
}

pub fn call_has_closed() -> calls.CallError { calls.not_found("That call has closed") }

// ## Recipients

// Ends the assignment behind the story that the user can open, and moves the story to its writer.
pub fn State.send_back(edit self, user: User, edit tx: Tx, exchange_id: Str) {
  (_, ended) = @story_for(user, exchange_id, tx.now) else fail no_story_yet()
  place: Place = (exchange_id, user.id)
  @returned_stories.insert(ended.id, @stories.get(place) else panic("it was just read"))
  @stories.remove(place)
  @end_assignment(ended.id, :sent_back)
  letters.post_assignment_letter(edit tx, ended.writer_id, ended.id, :sent_back)
}

pub fn no_story_yet() -> calls.CallError {
  calls.not_found("There's no story for you to open yet.")
}

// ## Writers

pub fn State.deliver(edit self, tx: Tx, assignment_id: Str, take story: Story) {
  // A story is accepted from an assignment only while that's active, and is the caller's.
  claim succeeds == any active: Place { (old self).is_active(active, tx.user_id, assignment_id) }

  // It's saved for that assignment's recipient, and no other row changes but that request's call.
  claim every active: Place {
    if (old self).is_active(active, tx.user_id, assignment_id) {
      @holds_story(active, old story)
        and @stories.differs_only_at(old @stories, active)
        and @latest_calls.differs_only_at(old @latest_calls, active)
    }
  }

  claim identical(self, State { ..old self, stories: @stories, latest_calls: @latest_calls })

  place = @place_to_write(tx.user_id, assignment_id)
  @stories.put(place, Private(place.1, story))
  @close_call(place, tx.now)
}

pub fn State.hand_back(edit self, tx: Tx, assignment_id: Str) {
  place = @place_to_write(tx.user_id, assignment_id)
  @check_undelivered(place)
  @end_assignment(assignment_id, :handed_back)
}

pub fn State.offer_again(edit self, tx: Tx, assignment_id: Str) {
  var handover = @handovers.get(assignment_id) else fail no_such_assignment()
  if handover.writer_id != tx.user_id { fail no_such_assignment() }
  if @was_sent_back(handover.place, tx.user_id) { fail story_was_sent_back() }
  if handover.reason is :handed_back { handover.reason = :offered_again }
  @handovers.put(assignment_id, handover)
}

pub fn no_such_assignment() -> calls.CallError { calls.not_found("You have no such assignment.") }

fn story_was_sent_back() -> calls.CallError {
  calls.invalid("Your story was sent back, so this request is for another writer now.")
}

fn State.place_to_write(self, writer_id: Str, assignment_id: Str) -> Place {
  if @active_place(writer_id, assignment_id) is some(place) { return place }
  if @handovers.get(assignment_id) is some(handover) and handover.writer_id == writer_id {
    if handover.reason is :sent_back { fail story_was_sent_back() }
    fail calls.invalid("This assignment has ended, and its request is for another writer now.")
  }

  fail no_such_assignment()
}
