// Shows a moderator the proposed first round, to accept or to shuffle.
import calls
import widgets/dialog { Dialog }
import ../../src/first_round { Pair }
import ./deadline_field { DeadlineField }
import ./parts { TopicBadge }

pub view MatchDialog(id: Text, opens_at: Moment, waiting: Int, on.close) {
  var shuffle = Random.below(1 << 50)
  live proposal = Server.first_round.proposal(id, @shuffle)
  live decision = calls.deciding_on(@proposal else List<Pair>())

  // The last pairs stay until a shuffle's come. Otherwise the dialog would shrink, and a second
  // click could land outside it and close it.
  live shown = calls.keep_previous(@proposal)
  live pairs = @shown.value else []

  <Dialog aria-label="Match writers to requests" on.close={on.close()}>
    // The form is drawn even while a shuffle is on its way, or it would lose its deadline.
    <form
      on.submit={
        await Server.first_round.accept(id, @shuffle, @decision.seen, form)
        on.close()
      }
    >
      <h2>"One story each"</h2>
      if @shown.value is not none { <Proposal pairs={@pairs} waiting={waiting}/> }
      <DeadlineField opens_at={opens_at}/>
      <footer>
        <button type="button" class="ghost" on.click={@shuffle = Random.below(1 << 50)}>
          "Shuffle"
        </button>
        <button type="button" on.click={on.close()}>"Cancel"</button>
        <button class="primary" disabled={@proposal?.is_empty() else true}>
          "Assign {@pairs.size.with_noun("writer", "writers")}"
        </button>
      </footer>
    </form>
  </Dialog>
}

view Proposal(pairs: [Pair], waiting: Int) {
  <p class="muted">
    "This covers {pairs.size} of {waiting.with_noun("request", "requests")}, using only members who have asked for a story and haven't had an assignment."
  </p>
  <ul class="list pairs">
    for pair in pairs key pair.writer_id {
      <li>
        <p><strong>{pair.writer}</strong> " writes for {pair.recipient}"</p>
        <TopicBadge topic={pair.topic_name}/>
      </li>
    }
  </ul>
}
