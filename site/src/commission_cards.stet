// A writer's assignments, as they're listed on the first screen and in an exchange.
import locale
import ../../src/writing { Commission, Stage }
import ./parts { TopicBadge }

pub view CommissionCards(title: Str, commissions: [Commission]) {
  if commissions.is_empty() { return }
  <div class="stack">
    <h2>{title}</h2>
    <ul class="tiles">
      for commission in commissions { <li><CommissionCard commission={commission}/></li> }
    </ul>
  </div>
}

view CommissionCard(commission: Commission) {
  <a class="card commission" href="/assignments/{commission.id}">
    <div class="row">
      <h3>"For {commission.recipient}"</h3><StageBadge stage={commission.stage}/>
    </div>
    if commission.brief is some(brief) {
      <p>
        <TopicBadge topic={brief.topic}/>
        <span class="muted">" in {commission.exchange_title}"</span>
      </p>
      if commission.stage is not :delivered { <p>"Due {locale.date_time(brief.due)}"</p> }
    } else {
      <p class="muted">"You don't need to write this one any more."</p>
    }
  </a>
}

pub view StageBadge(stage: Stage) {
  match stage {
    :overdue => <span class="badge end danger">"Overdue"</span>
    :to_write => <span class="badge end primary">"To write"</span>
    :delivered => <span class="badge end success">"Delivered"</span>
    :sent_back => <span class="badge end warning">"Sent back"</span>
    :replaced => <span class="badge end">"Reassigned"</span>
    :handed_back | :offered_again | :closed => <span class="badge end">"Handed back"</span>
  }
}
