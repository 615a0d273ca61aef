// The first screen, which lists the circle's exchanges.
import locale
import ../../src/exchanges { Overview }
import ./layout { Shell }

view Home() at "/" in Shell {
  live overviews = await Server.exchanges.list()

  <header>
    <hgroup><h1>"Exchanges"</h1><p>"Write a story for someone, and get one back."</p></hgroup>
  </header>
  if @overviews.is_empty() {
    <p class="empty">"There are no exchanges yet. Once a moderator starts one, it will be here."</p>
  }
  <ul class="tiles">
    for exchange in @overviews { <li><ExchangeCard exchange={exchange}/></li> }
  </ul>
}

view ExchangeCard(exchange: Overview) {
  <div class="card exchange-card">
    <h3>{exchange.setup.title}</h3>
    <p class="muted">
      if exchange.has_opened { "Opened " } else { "Opens " }
      {locale.moment_date(exchange.setup.opens_at, :long)}
    </p>
  </div>
}
