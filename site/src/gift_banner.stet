// The envelope at the top of an exchange, which says how a member's own story is getting on.
import locale
import ../../src/exchanges { Overview }
import ./envelope { Envelope }
import ./parts { TopicBadges }

pub view GiftBanner(exchange: Overview, has_entered: Bool) {
  live opening_day = locale.moment_date(exchange.setup.opens_at, :long)

  match exchange.gift {
    :not_asked => if not has_entered { <Invitation exchange={exchange}/> }
    :waiting => <Banner title="Your request is with the moderators">
      <p>"They're finding you a writer. Until they do, you can still change it."</p>
    </Banner>
    :sealed => <Banner title="Sealed until {@opening_day}">
      <p>"Your request is in a writer's hands. You'll find out whose on opening day."</p>
    </Banner>
    :late => <Banner title="Your story is running late">
      <p>"It's on the moderators' desk, and you can read it as soon as it arrives."</p>
    </Banner>
    :sent_back => <Banner title="Your request is back with the moderators">
      <p>"You sent your story back. You can read a substitute's as soon as it arrives."</p>
    </Banner>
    :ready => <Banner title="A story has been written for you" is_open={true}>
      <a class="button primary" href="/exchanges/{exchange.id}/story">"Read your story"</a>
    </Banner>
  }
}

view Invitation(exchange: Overview) {
  live may_ask = not exchange.has_opened and exchange.desk is :outside | :may_join
  live title = if @may_ask {
    "Ask for a story, and write one in return"
  } else {
    "Could you step in if a writer can't finish?"
  }

  <Banner title={@title} is_open={true}>
    <TopicBadges topics={exchange.setup.topics}/>
    <a class="button primary" href="/exchanges/{exchange.id}/entry">
      if @may_ask { "Take part" } else { "Offer to write" }
    </a>
  </Banner>
}

view Banner(title: Str, is_open: Bool = false, children: view()) {
  <div class="banner">
    <Envelope is_open={is_open}/>
    <div class="stack"><h2>{title}</h2> children()</div>
  </div>
}
