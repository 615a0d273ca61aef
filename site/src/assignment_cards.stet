// A writer's assignments, as they're listed on the first screen and in an exchange.
import locale
import ../../src/writing { ShownAssignment, Stage }
import ./parts { TopicBadge }

pub view AssignmentCards(title: Str, assignments: [ShownAssignment]) {
  if assignments.is_empty() { return }
  <div class="stack">
    <h2>{title}</h2>
    <ul class="tiles">
      for assignment in assignments { <li><AssignmentCard assignment={assignment}/></li> }
    </ul>
  </div>
}

view AssignmentCard(assignment: ShownAssignment) {
  <a class="card commission" href="/assignments/{assignment.id}">
    <div class="row">
      <h3>"For {assignment.recipient}"</h3><StageBadge stage={assignment.stage}/>
    </div>
    if assignment.brief is some(brief) {
      <p>
        <TopicBadge topic={brief.topic}/>
        <span class="muted">" in {assignment.exchange_title}"</span>
      </p>
      if assignment.stage is not :delivered { <p>"Due {locale.date_time(brief.due)}"</p> }
    } else {
      <p class="muted">"You don't need to write this one any more."</p>
    }
  </a>
}

pub view StageBadge(stage: Stage) {
  match stage {
    :overdue => <span class="badge end danger">"Overdue"</span>
    :to_write => <span class="badge end primary">"To write"</span>
    :delivered => <span class="badge end success">"Delivered"</span>
    :sent_back => <span class="badge end warning">"Sent back"</span>
    :replaced => <span class="badge end">"Reassigned"</span>
    :handed_back | :offered_again | :closed => <span class="badge end">"Handed back"</span>
  }
}
