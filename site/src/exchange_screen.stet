// A member's own part in an exchange.
import calls
import widgets/dialog
import ../../share/topic { Topic }
import ../../src/entries { Entry }
import ../../src/exchanges
import ../../src/volunteers
import ../../src/writing
import ./call_cards { CallCards }
import ./assignment_cards { AssignmentCards }
import ./exchange_layout { ExchangeLayout }
import ./gift_banner { GiftBanner }
import ./parts { TopicBadge, TopicBadges, Wishes, topic_names }

view YourPart(id: Text) at "/exchanges/{id}" in ExchangeLayout {
  live exchange = await Server.exchanges.one(id)
  live entry = await Server.entries.mine(id)
  live assignments = await Server.writing.mine()
  live open_calls = await Server.volunteers.open_calls(id)
  live has_entered = not @entry.willing.is_empty()

  if not @exchange.setup.guidelines.is_blank() {
    <p class="guidelines">{@exchange.setup.guidelines}</p>
  }
  <GiftBanner exchange={@exchange} has_entered={@has_entered}/>
  <AssignmentCards
    title="Your assignments"
    assignments={@assignments.filter(it => it.exchange_id == id)}
  />
  <CallCards exchange_id={id} open_calls={@open_calls}/>
  if @has_entered {
    <EntryCard
      id={id}
      entry={@entry}
      topics={@exchange.topics}
      may_withdraw={not @exchange.has_writer}
    />
  }
}

view EntryCard(id: Str, entry: Entry, topics: [Topic], may_withdraw: Bool) {
  live decision = calls.deciding_on(entry)

  <section class="card stack entry">
    <h2>"Your entry"</h2>
    if entry.request is some(request) {
      if topics.first_where(it => it.id == request.topic) is some(topic) {
        <p><span class="muted">"You asked for "</span><TopicBadge topic={topic.name}/></p>
      }
      <Wishes text={request.wishes}/>
    } else {
      <p class="muted">"You haven't asked for a story, and are in reserve for rescues."</p>
    }
    <div class="hinted">
      <p class="muted">"You're willing to write"</p>
      <TopicBadges topics={topic_names(topics, entry.willing.map(topic => Text(topic)))}/>
    </div>
    <div class="row">
      <a class="button" href="/exchanges/{id}/entry">"Change my entry"</a>
      if may_withdraw {
        <button
          class="ghost"
          on.click={
            if await dialog.confirm(
              "Withdraw from this exchange?",
              accept: "Withdraw my entry",
              is_destructive: true,
            ) {
              await Server.entries.withdraw(id, @decision.seen)
            }
          }
        >
          "Withdraw"
        </button>
      }
    </div>
  </section>
}
