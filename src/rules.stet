// The rules that every change has to follow, whichever mutation makes it. If one is broken, nothing
// is saved. Each `proved require` has the prover show that no mutation can break that rule.
part of state

pub State is saved_state.Stored {
  keeps_members = true
  keeps_jobs = true
  staff_role = Role.moderator.rank()  // The lowest rank for an export that takes `Staff`.

  fn rules(before: State, after: State, edit tx: Tx) {
    // A new table won't compile until it's listed here, as a reminder to give it rules.
    State {
      names,
      departed,
      exchanges,
      seats,
      entries,
      accounts,
      assignments,
      handovers,
      latest_calls,
      stories,
      returned_stories,
    } = after

    is_moderator = tx.role >= Role.moderator.rank()

    only_own_name = names.all_changes(before.names, (member_id, _, _) => member_id == tx.user_id)
    tx.guard_rule("only a moderator can set someone else's name", only_own_name or is_moderator)

    by_moderator = departed.all_changes(before.departed, (_, _, _) => is_moderator)
    tx.guard_rule("only a moderator can say who has left", by_moderator)

    // Every account has a name, so this also finds one that's added or removed and isn't copied.
    are_copied = accounts.all_changes(before.accounts, (id, _, _) => after.has_copied(tx, id))
      and names.all_changes(before.names, (id, _, _) => after.has_copied(tx, id))
    tx.guard_rule("an account's address and role are truly copied", are_copied)

    own_seats = seats.all_changes(before.seats, (place, old_seat, _) => {
      old_seat is none and place.1 == tx.user_id and is_moderator
    })

    kept_seats = tx.keeps_rule("only a moderator joins a desk, and nobody leaves one", own_seats)
    proved require kept_seats

    from_desk = exchanges.all_changes(
      before.exchanges,
      (id, _, _) => is_moderator and seats.has((id, tx.user_id)),
    )
    kept_exchanges = tx.keeps_rule("only those at its desk can change an exchange", from_desk)
    proved require kept_exchanges

    stays_open = exchanges.all_old_rows(before.exchanges, exchange => tx.now < exchange.opens_at)
    kept_open = tx.keeps_rule("an exchange that has opened stays open", stays_open)
    proved require kept_open

    // Or every story would be unsealed at once, and for good.
    opens_later = exchanges.all_new_values(before.exchanges, it => it.opens_at, at => at > tx.now)
    kept_later = tx.keeps_rule("a new opening day is still to come", opens_later)
    proved require kept_later

    own_entries = entries.all_changes(before.entries, (place, _, _) => place.1 == tx.user_id)
    kept_entries = tx.keeps_rule("only a member can change their own entry", own_entries)
    proved require kept_entries

    are_apart = seats.all_changes(before.seats, (place, _, _) => not after.is_spoiled(place))
      and entries.all_changes(before.entries, (place, _, _) => not after.is_spoiled(place))
    kept_apart = tx.keeps_rule("nobody at an exchange's desk has a request in it", are_apart)
    proved require kept_apart

    are_fixed = entries.all_changes(before.entries, (place, old_entry, new_entry) => {
      old_entry?.request == new_entry?.request or not assignments.has(place)
    })

    kept_fixed = tx.keeps_rule("a request doesn't change while it has a writer", are_fixed)
    proved require kept_fixed

    by_desk = assignments.all_changes(before.assignments, (place, previous, next) => {
      (is_moderator and seats.has((place.0, tx.user_id)))
        or (next is none and previous?.writer_id == tx.user_id)
        or (next is none and before.may_send_back(tx.user_id, place, tx.now))
        or has_taken_call(before, after, tx, place)
    })

    kept_by_desk = tx.keeps_rule(
      "only the desk assigns, though others may hand or send back, or take a call",
      by_desk,
    )
    proved require kept_by_desk

    are_drafted = assignments.all_changes(before.assignments, (place, _, next) => {
      next is none or (is_moderator and seats.has((place.0, tx.user_id)))
    })

    have_room = are_drafted or assignments.all_changes(before.assignments, (place, _, next) => {
      next is none
        or (not before.readiness(tx.user_id, place.0, tx.now).is_overdue
          and after.readiness(tx.user_id, place.0, tx.now).unfinished
              + after.hand_backs(tx.user_id, place.0)
            <= 2)
    })

    kept_room = tx.keeps_rule(
      "a volunteer isn't overdue, and has two unfinished or handed back at most",
      have_room,
    )
    proved require kept_room

    are_willing = assignments.all_changes(before.assignments, (place, previous, next) => {
      assignment = next else return true
      previous?.id == assignment.id or after.is_willing(assignment.writer_id, place)
    })

    kept_willing =
      tx.keeps_rule("nobody is given their own request or an unticked topic", are_willing)
    proved require kept_willing

    are_present = assignments.all_changes(before.assignments, (place, previous, next) => {
      assignment = next else return true
      previous?.id == assignment.id
        or not (departed.has(assignment.writer_id) or departed.has(place.1))
    })

    kept_present = tx.keeps_rule("nobody who has left is assigned, or given a writer", are_present)
    proved require kept_present

    by_writer = stories.all_changes(before.stories, (place, _, story) => {
      story is none or before.assignments.get(place)?.writer_id == tx.user_id
    })

    kept_stories = tx.keeps_rule("only the active writer delivers", by_writer)
    proved require kept_stories

    by_recipient = stories.all_changes(before.stories, (place, _, story) => {
      story is not none or before.may_send_back(tx.user_id, place, tx.now)
    })

    kept_gifts = tx.keeps_rule("only its recipient removes a story, from opening day", by_recipient)
    proved require kept_gifts

    are_returned = stories.all_changes(before.stories, (place, previous, next) => {
      if next is not none { return true }
      ended = before.assignments.get(place) else return false
      not assignments.has(place) and returned_stories.get(ended.id) == previous
    })

    kept_returned =
      tx.keeps_rule("a story that's sent back ends its assignment, and is kept", are_returned)
    proved require kept_returned

    are_originals = returned_stories.all_changes(before.returned_stories, (id, previous, next) => {
      handover = handovers.get(id) else return false
      previous is none
        and handover.reason is :sent_back
        and before.assignments.get(handover.place)?.id == id
        and before.stories.get(handover.place) == next
    })

    kept_originals = tx.keeps_rule("a returned story stays as its writer left it", are_originals)
    proved require kept_originals

    are_settled =
      assignments.all_changes(before.assignments, (place, _, _) => not stories.has(place))
    kept_settled = tx.keeps_rule("a story's writer isn't replaced while it stays", are_settled)
    proved require kept_settled

    // This could be broken by setting a deadline, or by moving opening day. A new exchange has no
    // assignments, since `is_in_time` refuses any that lacks its exchange.
    set_in_time =
      assignments.all_changes(before.assignments, (place, _, _) => after.is_in_time(place, tx.now))
    left_in_time = exchanges.all_changes(before.exchanges, (id, previous, _) => {
      previous is none or assignments.keys_in(:under(id)).all(it => after.is_in_time(it, tx.now))
    })

    kept_in_time = tx.keeps_rule(
      "no unfinished story is due after a coming opening day",
      set_in_time and left_in_time,
    )
    proved require kept_in_time

    are_to_come = assignments.all_new_values(
      before.assignments,
      it => (it.id, it.due),
      ((_, due)) => due > tx.now,
    )
    kept_to_come = tx.keeps_rule("a new deadline is still to come", are_to_come)
    proved require kept_to_come

    // An assignment can't end unrecorded, or pass to another writer under the same id.
    are_recorded = assignments.all_changes(before.assignments, (place, previous, next) => {
      was = previous else return true
      if next is some(it) and it.id == was.id { return it.writer_id == was.writer_id }
      reason: HandoverReason = if before.stories.has(place) {
        :sent_back
      } else if next is none {
        :handed_back
      } else {
        :replaced
      }

      topic = before.entries.get(place)?.request?.topic
      handovers.get(was.id) == Handover { place, writer_id: was.writer_id, reason, topic }
    })

    kept_recorded = tx.keeps_rule("an assignment that ends leaves a handover", are_recorded)
    proved require kept_recorded

    are_real = handovers.all_changes(before.handovers, (id, previous, next) => {
      (none, some(added)) = (previous, next) else return true
      ended = before.assignments.get(added.place) else return false
      ended.id == id and match added.reason {
        :replaced => true
        :handed_back | :offered_again => added.writer_id == tx.user_id
        :sent_back => before.may_send_back(tx.user_id, added.place, tx.now)
      }
    })

    kept_real = tx.keeps_rule("no handover is made up, and only its writer hands back", are_real)
    proved require kept_real

    are_lasting = handovers.all_changes(before.handovers, (_, previous, next) => {
      was = previous else return true
      was.reason is :handed_back
        and was.writer_id == tx.user_id
        and next == Handover { ..was, reason: :offered_again }
    })

    kept_lasting = tx.keeps_rule("a handover stays, though its writer may offer again", are_lasting)
    proved require kept_lasting

    are_spared = assignments.all_changes(before.assignments, (place, previous, next) => {
      assignment = next else return true
      previous?.id == assignment.id or not after.was_handed_back(place, assignment.writer_id)
    })

    kept_spared = tx.keeps_rule("nobody is given a request that they've handed back", are_spared)
    proved require kept_spared

    // This follows from the last of the invariants, and says what that is for.
    are_welcome = stories.all_changes(before.stories, (place, _, story) => {
      story is none or not before.was_sent_back(place, tx.user_id)
    })

    tx.guard_rule("nobody delivers to a recipient who sent their story back", are_welcome)
    if not tx.skips_proof {
      proved require if before.has_no_barred_writer() { are_welcome }
    }

    are_posted = latest_calls.all_changes(before.latest_calls, (place, previous, next) => {
      call = next else return true
      previous?.id == call.id
        or (is_moderator
          and seats.has((place.0, tx.user_id))
          and call.is_open(tx.now)
          and previous?.is_open(tx.now) != true)
    })

    kept_posted = tx.keeps_rule("only the desk posts a call, and one at a time", are_posted)
    proved require kept_posted

    only_close = latest_calls.all_changes(before.latest_calls, (_, previous, next) => {
      (some(was), some(call)) = (previous, next) else return true
      was.id != call.id or (was.closed_at is none and call == Call { ..was, closed_at: tx.now })
    })

    kept_closed = tx.keeps_rule("a call only changes by closing, for good", only_close)
    proved require kept_closed

    called_in_time = latest_calls.all_changes(
      before.latest_calls,
      (place, _, _) => after.is_call_in_time(place, tx.now),
    )
      and exchanges.all_changes(before.exchanges, (id, previous, _) => {
        previous is none
          or latest_calls.keys_in(:under(id)).all(it => after.is_call_in_time(it, tx.now))
      })

    kept_called = tx.keeps_rule("no open call is due after a coming opening day", called_in_time)
    proved require kept_called

    are_uncovered = latest_calls.all_changes(
      before.latest_calls,
      (place, _, _) => after.is_call_needed(place, tx.now),
    )
      and assignments.all_changes(
        before.assignments,
        (place, _, _) => not after.is_covered_and_called(place, tx.now),
      )
      and stories.all_changes(
        before.stories,
        (place, _, _) => not after.is_covered_and_called(place, tx.now),
      )
    kept_uncovered = tx.keeps_rule("only an uncovered request has an open call", are_uncovered)
    proved require kept_uncovered

    are_current = entries.all_changes(before.entries, (place, old_entry, new_entry) => {
      old_entry?.request == new_entry?.request or not after.has_open_call(place, tx.now)
    })

    kept_current = tx.keeps_rule("a call closes when its request changes", are_current)
    proved require kept_current

    are_awaited = departed.all_changes(before.departed, (_, _, _) => {
      latest_calls.keys_in(:all).all(place => {
        not (after.has_open_call(place, tx.now)
          and (departed.has(place.1) or after.is_covered(place, tx.now)))
      })
    })

    kept_awaited =
      tx.keeps_rule("leaving or coming back closes the calls that it settles", are_awaited)
    proved require kept_awaited

    have_cause = latest_calls.all_changes(before.latest_calls, (place, _, _) => {
      (is_moderator and seats.has((place.0, tx.user_id)))
        or before.request_at(place) != after.request_at(place)
        or departed.has(place.1)
        or after.is_covered(place, tx.now)
    })

    kept_cause = tx.keeps_rule("only the desk closes a call that's still needed", have_cause)
    proved require kept_cause

    stay_distinct = exchanges.all_changes(before.exchanges, (_, previous, next) => {
      exchange = next else return true
      are_distinct(exchange.topics) or (previous is some(was) and not are_distinct(was.topics))
    })

    kept_distinct = tx.keeps_rule("no two topics come to share a name or an id", stay_distinct)
    proved require kept_distinct

    are_listed = entries.all_changes(before.entries, (place, _, next) => {
      entry = next else return true
      entry.topics().all(topic => after.lists_topic(place.0, topic))
    })

    kept_listed = tx.keeps_rule("an entry only has its exchange's topics", are_listed)
    proved require kept_listed

    stay_listed = exchanges.all_changes(before.exchanges, (id, previous, _) => {
      was = previous else return true
      was.topics.listed.all(it => after.lists_topic(id, it.id) or not after.is_chosen(id, it.id))
    })

    kept_chosen = tx.keeps_rule("a topic stays while it's asked for or ticked", stay_listed)
    proved require kept_chosen
  }

  // These are true of the rows whoever saved them, so a new release also tests the ones it finds.
  fn invariants(before: State, after: State, edit checks: saved_state.Checks) {
    State { assignments, handovers, stories, .. } = after

    // This is what stops an old screen, since every ended assignment has a handover for good.
    stay_ended = assignments.all_new_values(
      before.assignments,
      it => it.id,
      id => not handovers.has(id),
    )
      and handovers.all_changes(before.handovers, (id, previous, _) => {
        previous is not none or assignments.count_by(it => it.id, id) == 0
      })

    kept_ended = checks.keeps_rule("an assignment that has ended is never active again", stay_ended)
    proved require kept_ended

    // Without either, a story would count as delivered, and its recipient couldn't open it.
    are_addressed = stories.all_changes(before.stories, (place, _, _) => after.is_addressed(place))
      and assignments.all_changes(before.assignments, (place, _, _) => after.is_addressed(place))
    kept_addressed =
      checks.keeps_rule("a story belongs to its recipient, and has a writer", are_addressed)
    proved require kept_addressed

    stay_barred = assignments.all_changes(before.assignments, (place, previous, next) => {
      assignment = next else return true
      previous?.writer_id == assignment.writer_id
        or not after.was_sent_back(place, assignment.writer_id)
    })
      and handovers.all_changes(before.handovers, (_, _, next) => {
        added = next else return true
        added.reason is not :sent_back or assignments.get(added.place)?.writer_id != added.writer_id
      })

    kept_barred =
      checks.keeps_rule("nobody writes for a recipient who sent their story back", stay_barred)
    proved require kept_barred
    proved require if before.has_no_barred_writer() and checks.have_passed() {
      after.has_no_barred_writer()
    }
  }
}

spec fn State.has_no_barred_writer(self) -> Bool {
  every id: Text {
    if @handovers.row(id) is some(it) and it.reason is :sent_back {
      @assignments.row(it.place)?.writer_id != it.writer_id
    }
  }
}

pub proof fn new_state_has_no_barred_writer() { claim State {}.has_no_barred_writer() }

fn State.has_copied(self, tx: Tx, id: Str) -> Bool {
  @accounts.get(id) == account_in(tx.members, id)
}

fn State.may_send_back(self, user_id: Str, place: Place, now: Moment) -> Bool {
  exchange = @exchanges.get(place.0) else return false
  user_id == place.1 and exchange.opens_at <= now and @stories.has(place)
}

// Taking a call closes it, so it can't be taken again. The rules on every new assignment see to
// the taker's ticks, and keep out the recipient and those who handed back or were sent back.
fn has_taken_call(before: State, after: State, tx: Tx, place: Place) -> Bool {
  call = before.latest_calls.get(place) else return false
  taken = after.assignments.get(place) else return false
  call.is_open(tx.now)
    and after.latest_calls.get(place) == Call { ..call, closed_at: tx.now }
    and taken.writer_id == tx.user_id
    and taken.due == call.due
    and before.assignments.get(place)?.writer_id != tx.user_id
}

fn are_distinct(topics: Topics) -> Bool {
  claim result == topics.are_distinct()

  all_differ(topics.listed.map(it => unicode.name_key(it.name)))
    and all_differ((topics.listed + topics.removed).map(it => Text(it.id)))
}

fn all_differ(texts: [Text]) -> Bool {
  claim result == texts.all_distinct(it => it)

  var found = Set<Text>()
  for text in texts {
    if not found.add(text) { return false }
  }

  true
}

fn State.lists_topic(self, exchange_id: Str, topic: Str) -> Bool {
  @exchanges.get(exchange_id) is some(it) and it.topics.has(topic)
}

fn State.is_chosen(self, exchange_id: Str, topic: TopicId) -> Bool {
  claim result == any place: Place {
    place.0 == exchange_id
      and @entry_row(place) is some(it)
      and (it.request?.topic == topic or it.willing.has(topic))
  }

  @entries.keys_in(:under(exchange_id)).any(place => {
    @entries.get(place) is some(it) and (it.request?.topic == topic or it.willing.has(topic))
  })
}

fn State.is_spoiled(self, place: Place) -> Bool {
  @seats.has(place) and @entries.get(place)?.request is not none
}

fn State.is_willing(self, writer_id: Str, place: Place) -> Bool {
  (exchange_id, recipient_id) = place
  request = @entries.get(place)?.request else return false
  entry = @entries.get((exchange_id, writer_id)) else return false
  writer_id != recipient_id and entry.willing.has(request.topic)
}

fn State.is_in_time(self, place: Place, now: Moment) -> Bool {
  assignment = @assignments.get(place) else return true
  exchange = @exchanges.get(place.0) else return false
  assignment.due <= exchange.opens_at or exchange.opens_at <= now or @stories.has(place)
}

fn State.is_covered_and_called(self, place: Place, now: Moment) -> Bool {
  @has_open_call(place, now) and @is_covered(place, now)
}

fn State.is_call_needed(self, place: Place, now: Moment) -> Bool {
  not @has_open_call(place, now)
    or (@request_at(place) is not none
      and not @departed.has(place.1)
      and not @is_covered(place, now))
}

fn State.is_call_in_time(self, place: Place, now: Moment) -> Bool {
  call = @latest_calls.get(place) else return true
  if not call.is_open(now) { return true }
  exchange = @exchanges.get(place.0) else return false
  call.due <= exchange.opens_at or exchange.opens_at <= now
}

fn State.is_addressed(self, place: Place) -> Bool {
  story = @stories.get(place) else return true
  story.owner == place.1 and @assignments.has(place)
}
