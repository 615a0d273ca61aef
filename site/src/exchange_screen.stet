// A member's own part in an exchange.
import calls
import widgets/dialog
import ../../src/entries { Entry }
import ../../src/exchanges { Overview }
import ./envelope { Envelope }
import ./exchange_layout { ExchangeLayout }
import ./parts { TopicBadge, TopicBadges, Wishes }

view YourPart(id: Text) at "/exchanges/{id}" in ExchangeLayout {
  live exchange = await Server.exchanges.one(id)
  live entry = await Server.entries.mine(id)

  if not @exchange.setup.guidelines.is_blank() {
    <p class="guidelines">{@exchange.setup.guidelines}</p>
  }
  if @entry.willing.is_empty() {
    <Invitation exchange={@exchange}/>
  } else {
    <EntryCard id={id} entry={@entry}/>
  }
}

view Invitation(exchange: Overview) {
  live may_ask = not exchange.has_opened and exchange.desk is :outside | :may_join

  <div class="banner">
    <Envelope is_open={true}/>
    <div class="stack">
      if @may_ask {
        <h2>"Ask for a story, and write one in return"</h2>
      } else {
        <h2>"Could you step in if a writer can't finish?"</h2>
      }
      <TopicBadges topics={exchange.setup.topics}/>
      <a class="button primary" href="/exchanges/{exchange.id}/entry">
        if @may_ask { "Take part" } else { "Offer to write" }
      </a>
    </div>
  </div>
}

view EntryCard(id: Str, entry: Entry) {
  live decision = calls.deciding_on(entry)

  <section class="card stack entry">
    <h2>"Your entry"</h2>
    if entry.request is some(request) {
      <p><span class="muted">"You asked for "</span><TopicBadge topic={request.topic}/></p>
      <Wishes text={request.wishes}/>
    } else {
      <p class="muted">"You haven't asked for a story, and are in reserve for rescues."</p>
    }
    <div class="hinted">
      <p class="muted">"You're willing to write"</p>
      <TopicBadges topics={entry.willing.map(topic => Text(topic))}/>
    </div>
    <div class="row">
      <a class="button" href="/exchanges/{id}/entry">"Change my entry"</a>
      <button
        class="ghost"
        on.click={
          if await dialog.confirm(
            "Withdraw from this exchange?",
            accept: "Withdraw my entry",
            is_destructive: true,
          ) {
            await Server.entries.withdraw(id, @decision.seen)
          }
        }
      >
        "Withdraw"
      </button>
    </div>
  </section>
}
