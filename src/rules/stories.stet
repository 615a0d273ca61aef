// The rules on delivering a story, and on sending one back.
part of state

fn story_rules(before: State, after: State, edit tx: Tx) {
  State { assignments, handovers, stories, returned_stories, .. } = after

  only_writer_delivers = stories.all_changes(before.stories, (place, _, story) => {
    story is none or before.assignments.get(place)?.writer_id == tx.user_id
  })

  kept_only_writer_delivers = tx.keeps_rule("only the active writer delivers", only_writer_delivers)
  proved require kept_only_writer_delivers

  only_recipient_removes = stories.all_changes(before.stories, (place, _, story) => {
    story is not none or before.may_send_back(tx.user_id, place, tx.now)
  })

  kept_only_recipient_removes =
    tx.keeps_rule("only its recipient removes a story, from opening day", only_recipient_removes)
  proved require kept_only_recipient_removes

  returned_to_writer = stories.all_changes(before.stories, (place, previous, next) => {
    if next is not none { return true }
    ended = before.assignments.get(place) else return false
    not assignments.has(place) and returned_stories.get(ended.id) == previous
  })

  kept_returned_to_writer =
    tx.keeps_rule("a story that's sent back ends its assignment, and is kept", returned_to_writer)
  proved require kept_returned_to_writer

  returned_unchanged = returned_stories.all_changes(
    before.returned_stories,
    (id, previous, next) => {
      handover = handovers.get(id) else return false
      previous is none
        and handover.reason is :sent_back
        and before.assignments.get(handover.place)?.id == id
        and before.stories.get(handover.place) == next
    },
  )

  kept_returned_unchanged =
    tx.keeps_rule("a returned story stays as its writer left it", returned_unchanged)
  proved require kept_returned_unchanged

  // This follows from the last invariant below, and says what that is for.
  never_delivers_again = stories.all_changes(before.stories, (place, _, story) => {
    story is none or not before.was_sent_back(place, tx.user_id)
  })

  tx.guard_rule("nobody delivers to a recipient who sent their story back", never_delivers_again)

  // The tests that break rules on purpose skip the proof, which they would rightly fail. For the
  // other rules, `keeps_rule` allows for that.
  if not tx.skips_proof {
    proved require if before.has_no_sent_back_writer() { never_delivers_again }
  }
}

fn story_invariants(before: State, after: State, edit checks: saved_state.Checks) {
  State { assignments, handovers, stories, .. } = after

  // Without either, a story would count as delivered, and its recipient couldn't open it.
  has_owner_and_writer = stories.all_changes(
    before.stories,
    (place, _, _) => after.has_owner_and_writer(place),
  )
    and assignments.all_changes(
      before.assignments,
      (place, _, _) => after.has_owner_and_writer(place),
    )
  kept_has_owner_and_writer =
    checks.keeps_rule("a story belongs to its recipient, and has a writer", has_owner_and_writer)
  proved require kept_has_owner_and_writer

  never_writes_again = assignments.all_changes(before.assignments, (place, previous, next) => {
    assignment = next else return true
    previous?.writer_id == assignment.writer_id
      or not after.was_sent_back(place, assignment.writer_id)
  })
    and handovers.all_changes(before.handovers, (_, _, next) => {
      added = next else return true
      added.reason is not :sent_back or assignments.get(added.place)?.writer_id != added.writer_id
    })

  kept_never_writes_again =
    checks.keeps_rule("nobody writes for a recipient who sent their story back", never_writes_again)
  proved require kept_never_writes_again
}

// Nobody is writing for a recipient who has sent their story back.
spec fn State.has_no_sent_back_writer(self) -> Bool {
  every id: Text {
    if @handovers.row(id) is some(it) and it.reason is :sent_back {
      @assignments.row(it.place)?.writer_id != it.writer_id
    }
  }
}

pub proof fn new_state_has_no_sent_back_writer() { claim State {}.has_no_sent_back_writer() }

fn State.may_send_back(self, user_id: Str, place: Place, now: Moment) -> Bool {
  exchange = @exchanges.get(place.0) else return false
  user_id == place.1 and exchange.opens_at <= now and @stories.has(place)
}

fn State.has_owner_and_writer(self, place: Place) -> Bool {
  story = @stories.get(place) else return true
  story.owner == place.1 and @assignments.has(place)
}
