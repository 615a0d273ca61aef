// The decisions that a moderator makes about a request.
import calls
import widgets/toasts
import ../../src/board { Case }
import ../../src/desk
import ./assign_dialog { AssignDialog }
import ./deadline_field { DeadlineDialog }

pub type Question = writer(proposed_id: Text?) | deadline | call

// Draw this for as long as the case is shown, and not just while it's `asking`. It then knows if
// the case has changed under the moderator's eyes.
pub view CaseDialogs(id: Text, opens_at: Moment, case: Case, edit asking: Question?) {
  live decision = calls.deciding_on(case.slot)

  match @asking {
    none => {}
    some(:writer(proposed_id)) => <AssignDialog
      id={id}
      opens_at={opens_at}
      case={case}
      proposed_id={proposed_id}
      on.choose={
        await Server.desk.assign(id, @decision.seen, value.writer_id, value.due)
        toasts.show("{case.recipient} has a writer.", kind: :success)
        @asking = none
      }
      on.close={@asking = none}
    />
    some(:deadline) => <DeadlineDialog
      label="Move a deadline"
      title="When should {case.writer else "the writer"} deliver to {case.recipient}?"
      accept="Set the deadline"
      opens_at={opens_at}
      present={case.slot.due}
      on.choose={
        news = if case.slot.due == value {
          "The deadline stays as it was."
        } else {
          "The deadline has been moved."
        }
        await Server.desk.move_deadline(id, @decision.seen, value)
        toasts.show(news, kind: :success)
        @asking = none
      }
      on.close={@asking = none}
    />
    some(:call) => <DeadlineDialog
      label="Call for volunteers"
      title="Call for a volunteer to write for {case.recipient}"
      detail="Members will see the topic, the wishes and this deadline, but no names."
      accept="Post the call"
      opens_at={opens_at}
      on.choose={
        await Server.desk.call_for(id, @decision.seen, value)
        toasts.show("The call has been posted.", kind: :success)
        @asking = none
      }
      on.close={@asking = none}
    />
  }
}
