// The rules on the record that an assignment leaves when it ends.
part of state

fn handover_rules(before: State, after: State, edit tx: Tx) {
  State { assignments, handovers, .. } = after

  // An assignment can't end unrecorded, or pass to another writer under the same id.
  ending_is_recorded = assignments.all_changes(before.assignments, (place, previous, next) => {
    was = previous else return true
    if next is some(it) and it.id == was.id { return it.writer_id == was.writer_id }
    reason: HandoverReason = if before.stories.has(place) {
      :sent_back
    } else if next is none {
      :handed_back
    } else {
      :replaced
    }

    topic = before.entries.get(place)?.request?.topic
    handovers.get(was.id) == Handover { place, writer_id: was.writer_id, reason, topic }
  })

  kept_ending_is_recorded =
    tx.keeps_rule("an assignment that ends leaves a handover", ending_is_recorded)
  proved require kept_ending_is_recorded

  none_made_up = handovers.all_changes(before.handovers, (id, previous, next) => {
    (none, some(added)) = (previous, next) else return true
    ended = before.assignments.get(added.place) else return false
    ended.id == id and match added.reason {
      :replaced => true
      :handed_back | :offered_again => added.writer_id == tx.user_id
      :sent_back => before.may_send_back(tx.user_id, added.place, tx.now)
    }
  })

  kept_none_made_up =
    tx.keeps_rule("no handover is made up, and only its writer hands back", none_made_up)
  proved require kept_none_made_up

  record_stays = handovers.all_changes(before.handovers, (_, previous, next) => {
    was = previous else return true
    was.reason is :handed_back
      and was.writer_id == tx.user_id
      and next == Handover { ..was, reason: :offered_again }
  })

  kept_record_stays =
    tx.keeps_rule("a handover stays, though its writer may offer again", record_stays)
  proved require kept_record_stays
}

fn handover_invariants(before: State, after: State, edit checks: saved_state.Checks) {
  State { assignments, handovers, .. } = after

  // This is what stops an old screen, since every ended assignment has a handover for good.
  never_active_again = assignments.all_new_values(
    before.assignments,
    it => it.id,
    id => not handovers.has(id),
  )
    and handovers.all_changes(before.handovers, (id, previous, _) => {
      previous is not none or assignments.count_by(it => it.id, id) == 0
    })

  kept_never_active_again =
    checks.keeps_rule("an assignment that has ended is never active again", never_active_again)
  proved require kept_never_active_again
}
