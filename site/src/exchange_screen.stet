// A member's own part in an exchange.
import ../../src/exchanges
import ./exchange_layout { ExchangeLayout }

view YourPart(id: Text) at "/exchanges/{id}" in ExchangeLayout {
  live exchange = await Server.exchanges.one(id)

  if not @exchange.setup.guidelines.is_blank() {
    <p class="guidelines">{@exchange.setup.guidelines}</p>
  }
}
