// Where a moderator gives a request its writer, or a substitute.
import widgets/dialog { Dialog }
import ../../src/board { Case }
import ../../src/desk
import ./deadline_field { DeadlineField }
import ./desk_parts { WriterSummary }

pub data Choice { writer_id: Text, due: Moment }

// `proposed_id` is the writer who is selected at first, if any is.
pub view AssignDialog(
  id: Text,
  opens_at: Moment,
  case: Case,
  proposed_id: Text?,
  on.choose: Choice,
  on.close,
) {
  live suggestions = Server.desk.suggestions(id, case.slot.recipient_id)

  <Dialog aria-label="Choose a writer" on.close={on.close()}>
    // allow(unchecked-edit): its values are only suggestions, and the call checks what was seen.
    <form on.submit={await on.choose(form)}>
      <h2>"A writer for {case.recipient}"</h2>
      if @suggestions is some(writers) {
        if writers.is_empty() { <NobodyWilling topic={case.topic_name}/> }
        <fieldset name="writer_id" class="candidates" aria-label="Willing writers">
          for writer in writers {
            <label>
              <input
                type="radio"
                name="writer_id"
                value={writer.id}
                checked={writer.id == proposed_id}
                required
              />
              <WriterSummary writer={writer}/>
            </label>
          }
        </fieldset>
      }
      <DeadlineField opens_at={opens_at}/>
      if case.writer is some(name) {
        <p class="alert warning">"This replaces {name}, who will no longer be able to deliver."</p>
      }
      <footer>
        <button type="button" on.click={on.close()}>"Cancel"</button>
        <button class="primary" disabled={@suggestions?.is_empty() else true}>
          "Assign this writer"
        </button>
      </footer>
    </form>
  </Dialog>
}

pub view NobodyWilling(topic: Str) {
  <p class="alert warning">
    "Nobody else is willing to write “{topic}”. Ask the circle whether someone would tick it."
  </p>
}
