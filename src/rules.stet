// The rules that every change has to follow, whichever mutation makes it. If one is broken, nothing
// is saved. Each subject has a file in rules/, where each `proved require` has the prover show that
// no mutation can break that rule.
part of state

pub State is saved_state.Stored {
  keeps_members = true
  keeps_jobs = true
  staff_role = Role.moderator.rank()  // The lowest rank for an export that takes `Staff`.

  fn rules(before: State, after: State, edit tx: Tx) {
    // A new table won't compile until it's listed here, as a reminder to give it rules.
    State {
      names: _,
      departed: _,
      exchanges: _,
      seats: _,
      entries: _,
      accounts: _,
      assignments: _,
      handovers: _,
      latest_calls: _,
      stories: _,
      returned_stories: _,
    } = after

    account_rules(before, after, edit tx)
    exchange_rules(before, after, edit tx)
    entry_rules(before, after, edit tx)
    assigner_rules(before, after, edit tx)
    writer_rules(before, after, edit tx)
    deadline_rules(before, after, edit tx)
    story_rules(before, after, edit tx)
    handover_rules(before, after, edit tx)
    call_rules(before, after, edit tx)
    topic_rules(before, after, edit tx)

    // A function only passes its helpers' `proved require` lines on to its callers, which here are
    // the changes, if it has such a line itself.
    proved require true
  }

  // These are true of the rows whoever saved them, so a new release also tests the ones it finds.
  fn invariants(before: State, after: State, edit checks: saved_state.Checks) {
    handover_invariants(before, after, edit checks)
    story_invariants(before, after, edit checks)
    proved require if before.has_no_sent_back_writer() and checks.have_passed() {
      after.has_no_sent_back_writer()
    }
  }
}

// Who is making a change. These don't call access.stet, so that a slip there breaks a rule.
fn is_from_moderator(tx: Tx) -> Bool { tx.role >= Role.moderator.rank() }

fn State.is_from_desk(self, tx: Tx, exchange_id: Str) -> Bool {
  is_from_moderator(tx) and @seats.has((exchange_id, tx.user_id))
}
