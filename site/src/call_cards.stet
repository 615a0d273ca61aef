// An exchange's open calls for volunteers, as a member sees them.
import locale
import widgets/dialog { Dialog }
import widgets/toasts
import ../../src/state { Notice }
import ../../src/volunteers
import ./parts { TopicBadge, Wishes }

pub view CallCards(exchange_id: Str, notices: [Notice]) {
  var chosen: Notice? = none

  // This outlasts its card, so someone whose call closes while they confirm is told so.
  if @chosen is some(notice) {
    latest = notices.first_where(it => it.id == notice.id) else notice  // Its topic may be renamed.
    <TakeDialog notice={latest} on.close={@chosen = none}/>
  }
  if notices.is_empty() { return }
  <div class="stack">
    <h2>"Calls for volunteers"</h2>
    <p class="muted">"These requests need a writer. The first to take one writes it."</p>
    <ul class="tiles">
      for notice in notices {
        <CallCard exchange_id={exchange_id} notice={notice} on.choose={@chosen = notice}/>
      }
    </ul>
  </div>
}

view CallCard(exchange_id: Str, notice: Notice, on.choose) {
  <li class="card notice">
    <div class="row">
      <TopicBadge topic={notice.topic}/>
      <span class="end">"Due {locale.date_time(notice.due)}"</span>
    </div>
    <Wishes text={notice.wishes}/>
    <div class="answer">
      for obstacle in notice.obstacles {
        <p class="muted">
          {obstacle.message}
          if obstacle is :unticked {
            " " <a href="/exchanges/{exchange_id}/entry">"Change your ticks"</a>
          }
        </p>
      }
      if notice.obstacles.is_empty() {
        <button on.click={on.choose()}>"Take this call"</button>
      }
    </div>
  </li>
}

view TakeDialog(notice: Notice, on.close) {
  <Dialog aria-label="Take a call" on.close={on.close()}>
    <form
      on.submit={
        await Server.volunteers.take_call(notice.id)
        toasts.show("It's yours. You'll find it under your assignments.", kind: :success)
        await on.close()
      }
    >
      <h2>"Write this story on “{notice.topic}”?"</h2>
      <Wishes text={notice.wishes}/>
      <p>"You'll be its writer at once, and it will be due on {locale.date_time(notice.due)}."</p>
      <footer>
        <button type="button" on.click={on.close()}>"Cancel"</button>
        <button class="primary">"Take the call"</button>
      </footer>
    </form>
  </Dialog>
}
