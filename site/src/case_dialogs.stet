// The two decisions that a moderator makes about a request.
import calls
import widgets/dialog { Dialog }
import widgets/toasts
import ../../src/board { Case }
import ../../src/desk
import ./assign_dialog { AssignDialog }
import ./deadline_field { DeadlineField }

pub type Question = writer(proposed_id: Text) | deadline

// Draw this for as long as the case is shown, and not just while it's `asking`. It then knows if
// the case has changed under the moderator's eyes.
pub view CaseDialogs(id: Text, opens_at: Moment, case: Case, edit asking: Question?) {
  live decision = calls.deciding_on(case.slot)

  match @asking {
    none => {}
    some(:writer(proposed_id)) => <AssignDialog
      id={id}
      opens_at={opens_at}
      case={case}
      proposed_id={proposed_id}
      on.choose={
        await Server.desk.assign(id, @decision.seen, value.writer_id, value.due)
        toasts.show("{case.recipient} has a writer.", kind: :success)
        @asking = none
      }
      on.close={@asking = none}
    />
    some(:deadline) => <DeadlineDialog
      opens_at={opens_at}
      case={case}
      on.choose={
        await Server.desk.move_deadline(id, @decision.seen, value)
        toasts.show("The deadline has been moved.", kind: :success)
        @asking = none
      }
      on.close={@asking = none}
    />
  }
}

view DeadlineDialog(opens_at: Moment, case: Case, on.choose: Moment, on.close) {
  fn choose(due: Moment) { await on.choose(due) }

  <Dialog aria-label="Move a deadline" on.close={on.close()}>
    // allow(unchecked-edit): its values are only suggestions, and the call checks what was seen.
    <form on.submit={await choose(form)}>
      <h2>"When should {case.writer else "the writer"} deliver to {case.recipient}?"</h2>
      <DeadlineField opens_at={opens_at}/>
      <footer>
        <button type="button" on.click={on.close()}>"Cancel"</button>
        <button class="primary">"Set the deadline"</button>
      </footer>
    </form>
  </Dialog>
}
