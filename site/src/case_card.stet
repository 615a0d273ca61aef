// An uncovered request, beside the writers who could take it.
import locale
import ../../src/board { Case }
import ../../src/desk
import ./assign_dialog { NobodyWilling }
import ./case_dialogs { CaseDialogs, Question }
import ./desk_parts { StandingBadge, WriterSummary }
import ./parts { TopicBadge, Wishes }

pub view CaseCard(id: Text, opens_at: Moment, case: Case) {
  var asking: Question? = none

  <li class="card case">
    <div class="stack">
      <div class="row">
        <h3>{case.recipient}</h3>
        <TopicBadge topic={case.topic_name}/>
        <StandingBadge standing={case.standing}/>
      </div>
      <Wishes text={case.wishes}/>
      <History case={case}/>
      match case.call {
        some(:open(_, due)) => <p class="status primary call">
          "A call for volunteers is open until {locale.date_time(due)}."
        </p>
        some(:unanswered(due)) => <p class="status warning call">
          "The last call went unanswered, and closed on {locale.date_time(due)}."
        </p>
        none => {}
      }
      <div class="row">
        if case.standing is :overdue and case.writer is some(name) {
          <button class="small more-time" on.click={@asking = :deadline}>
            <span class="name">"Give {name} more time"</span>
          </button>
        }
        if case.call is some(:open(call_id, _)) {
          <button
            class="small"
            aria-label="Withdraw the call for {case.recipient}"
            on.click={await Server.desk.withdraw_call(id, call_id)}
          >
            "Withdraw the call"
          </button>
        } else {
          <button
            class="small"
            aria-label="Call for volunteers for {case.recipient}"
            on.click={@asking = :call}
          >
            "Call for volunteers"
          </button>
        }
      </div>
    </div>
    <Shortlist case={case} on.propose={@asking = :writer(value)}/>
    <CaseDialogs id={id} opens_at={opens_at} case={case} asking={edit @asking}/>
  </li>
}

view History(case: Case) {
  <p class="muted history">
    for i, former in case.former_writers key i {
      match former.reason {
        :replaced => "{former.name} was replaced. "
        :handed_back | :offered_again => "{former.name} handed it back. "
        :sent_back => "The story by {former.name} was sent back. "
      }
    }
    if case.writer is some(name) and case.slot.due is some(due) {
      if case.standing is :writer_left {
        "{name} has left the circle."
      } else {
        "{name} was due on {locale.date_time(due)}."
      }
    }
  </p>
}

view Shortlist(case: Case, on.propose: Text) {
  <div class="shortlist">
    if case.shortlist.first() is some(best) {
      <h4>"Willing writers, least busy first"</h4>
      <ol>
        for writer in case.shortlist {
          <li>
            <WriterSummary writer={writer}/>
            <button
              class="small"
              class.primary={writer.id == best.id}
              aria-label="Assign {writer.name} to {case.recipient}"
              on.click={on.propose(writer.id)}
            >
              "Assign"
            </button>
          </li>
        }
      </ol>
      if case.willing_count > case.shortlist.size {
        <button class="link" on.click={on.propose(best.id)}>
          "See all {case.willing_count} willing writers"
        </button>
      }
    } else {
      <NobodyWilling topic={case.topic_name}/>
    }
  </div>
}
