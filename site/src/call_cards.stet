// An exchange's open calls for volunteers, as a member sees them.
import locale
import widgets/dialog { Dialog }
import widgets/toasts
import ../../src/state { ShownCall }
import ../../src/volunteers
import ./parts { TopicBadge, Wishes }

pub view CallCards(exchange_id: Str, open_calls: [ShownCall]) {
  var chosen: ShownCall? = none

  // This outlasts its card, so someone whose call closes while they confirm is told so.
  if @chosen is some(call) {
    latest = open_calls.first_where(it => it.id == call.id) else call  // Its topic may be renamed.
    <TakeDialog call={latest} on.close={@chosen = none}/>
  }
  if open_calls.is_empty() { return }
  <div class="stack">
    <h2>"Calls for volunteers"</h2>
    <p class="muted">"These requests need a writer. The first to take one writes it."</p>
    <ul class="tiles">
      for call in open_calls {
        <CallCard exchange_id={exchange_id} call={call} on.choose={@chosen = call}/>
      }
    </ul>
  </div>
}

view CallCard(exchange_id: Str, call: ShownCall, on.choose) {
  <li class="card notice">
    <div class="row">
      <TopicBadge topic={call.topic}/>
      <span class="end">"Due {locale.date_time(call.due)}"</span>
    </div>
    <Wishes text={call.wishes}/>
    <div class="answer">
      for obstacle in call.obstacles {
        <p class="muted">
          {obstacle.message}
          if obstacle is :unticked {
            " " <a href="/exchanges/{exchange_id}/entry">"Change your ticks"</a>
          }
        </p>
      }
      if call.obstacles.is_empty() {
        <button on.click={on.choose()}>"Take this call"</button>
      }
    </div>
  </li>
}

view TakeDialog(call: ShownCall, on.close) {
  <Dialog aria-label="Take a call" on.close={on.close()}>
    <form
      on.submit={
        await Server.volunteers.take_call(call.id)
        toasts.show("It's yours. You'll find it under your assignments.", kind: :success)
        await on.close()
      }
    >
      <h2>"Write this story on “{call.topic}”?"</h2>
      <Wishes text={call.wishes}/>
      <p>"You'll be its writer at once, and it will be due on {locale.date_time(call.due)}."</p>
      <footer>
        <button type="button" on.click={on.close()}>"Cancel"</button>
        <button class="primary">"Take the call"</button>
      </footer>
    </form>
  </Dialog>
}
