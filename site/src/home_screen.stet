// The first screen, which lists the circle's exchanges.
import icons { Icon }
import ../../src/exchanges { Overview }
import ../../src/writing
import ./assignment_cards { AssignmentCards }
import ./layout { Shell }
import ./parts { NobodyRunning, OpeningDay, TopicBadges }
import ../../src/account

view Home() at "/" in Shell {
  live overviews = await Server.exchanges.list()
  live assignments = await Server.writing.mine()
  live unfinished = @assignments.filter(it => it.stage is :overdue | :to_write)
  live is_moderator = await Server.account.is_moderator()

  <header>
    <hgroup><h1>"Exchanges"</h1><p>"Write a story for someone, and get one back."</p></hgroup>
    if @is_moderator {
      <a class="button primary" href="/new"><Icon name={icons.plus}/>"Start an exchange"</a>
    }
  </header>
  if @overviews.is_empty() {
    <p class="empty">"There are no exchanges yet. Once a moderator starts one, it will be here."</p>
  }
  <AssignmentCards title="Stories for you to write" assignments={@unfinished}/>
  <ExchangeCards title="Coming up" overviews={@overviews.filter(it => not it.has_opened)}/>
  <ExchangeCards title="Opened" overviews={@overviews.filter(it => it.has_opened)}/>
}

view ExchangeCards(title: Str, overviews: [Overview]) {
  if overviews.is_empty() { return }
  <div class="stack">
    <h2>{title}</h2>
    <ul class="tiles">
      for exchange in overviews { <li><ExchangeCard exchange={exchange}/></li> }
    </ul>
  </div>
}

view ExchangeCard(exchange: Overview) {
  <a
    class="card exchange-card"
    class.opened={exchange.has_opened}
    href={
      if exchange.desk is :seated {
        "/exchanges/{exchange.id}/desk"
      } else {
        "/exchanges/{exchange.id}"
      }
    }
  >
    <h3>{exchange.setup.title}</h3>
    <p class="muted"><OpeningDay exchange={exchange}/></p>
    if exchange.moderators.is_empty() { <p><NobodyRunning/></p> }
    <TopicBadges topics={exchange.setup.topics}/>
    if exchange.open_calls > 0 {
      <p>
        <span class="badge warning calls">
          {exchange.open_calls.with_noun("call for volunteers", "calls for volunteers")}
        </span>
      </p>
    }
    match exchange.gift {
      :not_asked => if exchange.desk is :seated {
        <p class="status primary">"You run this exchange"</p>
      } else {
        <p class="status">"You haven't asked for a story"</p>
      }
      :waiting => <p class="status">"Your request is waiting for a writer"</p>
      :sealed => <p class="status primary">"Your story is sealed until opening day"</p>
      :late => <p class="status warning">"Your story is running late"</p>
      :sent_back => <p class="status warning">"Your request is back with the moderators"</p>
      :ready => <p class="status success">"Your story is ready to read"</p>
    }
  </a>
}
