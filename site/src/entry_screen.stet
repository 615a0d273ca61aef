// Where a member asks for a story, and ticks what they'd write.
import editing { Draft }
import router
import ../../share/topic { Topic }
import ../../src/entries { Entry }
import ../../src/exchanges
import ./exchange_layout { ExchangeLayout }

view EntryScreen(id: Text) at "/exchanges/{id}/entry" in ExchangeLayout {
  live exchange = await Server.exchanges.one(id)
  live entry = await Server.entries.mine(id)
  live lock = why_locked(@exchange)

  // Most people want a story, so a newcomer's form starts with that switched on.
  var draft = Draft.of(@entry).preset((edit new) => {
    if @entry.willing.is_empty() and @lock is none { new.request.switch(true) }
  })

  // A draft keeps what was entered in a field that has since gone. The server would refuse that,
  // and the member would have no way to take it back.
  task drop_what_is_not_shown {
    restart on @lock, @exchange.topics

    topics = @exchange.topics.map(it => Text(it.id))
    @draft.willing.retain(tick => topics.has(tick.text()))
    if @lock is not none {
      @draft.request.set(@entry.request)
    } else if @draft.request.value() is some(request) and not topics.has(request.topic) {
      editing.enter(edit @draft.request.topic, "")
    }
  }

  <form
    class="card setup"
    edits={edit @draft}
    key={id}
    on.submit={
      await Server.entries.save(id, form)
      router.push("/exchanges/{id}")
    }
  >
    <h2>"What would you like to read?"</h2>
    if @lock is some(reason) {
      <p class="muted">{reason}</p>
    } else {
      <RequestFields entry={edit @draft} topics={@exchange.topics}/>
    }
    <h2 id="willing">"What are you willing to write?"</h2>
    <div class="hinted">
      <div class="ticks" role="group" aria-labelledby="willing">
        for topic in @exchange.topics {
          <label>
            <input type="checkbox" value={topic.id} checked={edit @draft.willing}/>{topic.name}
          </label>
        }
      </div>
      <small>"You'll only be given topics that you tick. More ticks make a rescue easier."</small>
    </div>
    <footer>
      <button type="button" on.click={router.push("/exchanges/{id}")}>"Cancel"</button>
      <button class="primary">"Save my entry"</button>
    </footer>
  </form>
}

// Returns why the request can't be changed, or none if it can.
fn why_locked(exchange: exchanges.Overview) -> Text? {
  if exchange.desk is :seated | :retired {
    return "You've seen this exchange's desk, so you can't ask for a story in it."
  }

  if exchange.has_writer {
    return "Your request has a writer now, so it can't be changed."
  }

  if exchange.has_opened {
    return "This exchange has opened, so it isn't taking requests."
  }

  none
}

view RequestFields(edit entry: Draft<Entry>, topics: [Topic]) {
  <label>
    <input type="checkbox" role="switch" checked={edit @entry.request}/>
    "I'd like a story"
  </label>
  if @entry.request.is_on() {
    <div>
      <label>
        "Topic"
        <select value={edit @entry.request.topic} required>
          <option value="">"Choose one"</option>
          for topic in topics { <option value={topic.id}>{topic.name}</option> }
        </select>
      </label>
    </div>
    <div class="hinted">
      <label>
        "A note for your writer"
        <textarea
          rows="4"
          placeholder="What you love, and what you'd rather not read"
          value={edit @entry.request.wishes}
        ></textarea>
      </label>
      <small>
        "If the moderators call for a volunteer, other members will see your topic and this note, without your name."
      </small>
    </div>
  } else {
    <p class="muted">"You'll be in reserve, to step in if someone's writer can't finish."</p>
  }
}
