// Shows a moderator the proposed first round, to accept or to shuffle.
import calls
import widgets/dialog { Dialog }
import ../../src/first_round { Pair }
import ./deadline_field { DeadlineField }
import ./parts { TopicBadge }

pub view MatchDialog(id: Text, opens_at: Moment, waiting: Int, on.close) {
  var shuffle = Random.below(1 << 50)
  live proposal = Server.first_round.proposal(id, @shuffle)

  <Dialog aria-label="Match writers to requests" on.close={on.close()}>
    <h2>"One story each"</h2>
    if @proposal is some(pairs) {
      <p class="muted">
        "This covers {pairs.size} of {waiting.with_noun("request", "requests")}, using only members who have asked for a story and haven't had an assignment."
      </p>
      <Proposal
        id={id}
        opens_at={opens_at}
        shuffle={@shuffle}
        pairs={pairs}
        on.shuffle={@shuffle = Random.below(1 << 50)}
        on.close={on.close()}
      />
    }
  </Dialog>
}

view Proposal(id: Text, opens_at: Moment, shuffle: Int, pairs: List<Pair>, on.shuffle, on.close) {
  live decision = calls.deciding_on(pairs)

  <form
    on.submit={
      await Server.first_round.accept(id, shuffle, @decision.seen, form)
      on.close()
    }
  >
    <ul class="list pairs">
      for pair in pairs key pair.writer_id {
        <li>
          <p><strong>{pair.writer}</strong> " writes for {pair.recipient}"</p>
          <TopicBadge topic={pair.topic_name}/>
        </li>
      }
    </ul>
    <DeadlineField opens_at={opens_at}/>
    <footer>
      <button type="button" class="ghost" on.click={on.shuffle()}>"Shuffle"</button>
      <button type="button" on.click={on.close()}>"Cancel"</button>
      <button class="primary" disabled={pairs.is_empty()}>
        "Assign {pairs.size.with_noun("writer", "writers")}"
      </button>
    </footer>
  </form>
}
