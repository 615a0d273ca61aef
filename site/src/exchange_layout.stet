// The heading and the links that go above each of an exchange's screens.
import locale
import router
import widgets/dialog
import ../../src/exchanges
import ./layout { Shell }
import ./parts { OpeningDay }

pub view ExchangeLayout(id: Text, children: view()) at "/exchanges/{id}" in Shell {
  live exchange = await Server.exchanges.one(id)

  <title>{@exchange.setup.title}</title>
  <header>
    <hgroup>
      <h1>{@exchange.setup.title}</h1>
      <p><OpeningDay exchange={@exchange}/> " · Run by {locale.list(@exchange.moderators)}"</p>
    </hgroup>
    if @exchange.desk is :may_join { <JoinDeskButton id={id}/> }
  </header>
  if @exchange.desk is :seated { <DeskLinks id={id} has_opened={@exchange.has_opened}/> }
  children()
}

view DeskLinks(id: Str, has_opened: Bool) {
  live section = copy (router.segments().get(2) else "")

  <nav class="sections" aria-label="This exchange">
    <a href="/exchanges/{id}/desk" aria-current={if @section == "desk" { "page" }}>
      "Rescue desk"
    </a>
    <a href="/exchanges/{id}" aria-current={if @section == "" { "page" }}>
      "Your part"
    </a>
    if not has_opened {
      <a href="/exchanges/{id}/settings" aria-current={if @section == "settings" { "page" }}>
        "Settings"
      </a>
    }
  </nav>
}

view JoinDeskButton(id: Str) {
  <button
    on.click={
      detail = "You'll see who writes for whom, so you won't be able to ask for a story in it. That can't be undone."
      if await dialog.confirm(
        "Help to run this exchange?",
        detail: detail,
        accept: "Join the desk",
      ) {
        await Server.exchanges.join_desk(id)
      }
    }
  >
    "Help to run it"
  </button>
}
