// The heading and the links that go above each of an exchange's screens.
import locale
import router
import widgets/dialog
import ../../src/exchanges
import ./layout { Shell }
import ./parts { NobodyRunning, OpeningDay }

pub view ExchangeLayout(id: Text, children: view()) at "/exchanges/{id}" in Shell {
  live exchange = await Server.exchanges.one(id)

  <title>{@exchange.setup.title}</title>
  <header>
    <hgroup>
      <h1>{@exchange.setup.title}</h1>
      <p>
        <OpeningDay exchange={@exchange}/>
        " · "
        if @exchange.moderators.is_empty() {
          <NobodyRunning/>
        } else {
          "Run by {locale.list(@exchange.moderators)}"
        }
      </p>
    </hgroup>
    if @exchange.desk is :may_join { <JoinDeskButton id={id}/> }
  </header>
  if @exchange.desk is :seated { <DeskLinks id={id} has_opened={@exchange.has_opened}/> }
  children()
}

view DeskLinks(id: Str, has_opened: Bool) {
  <nav class="sections" aria-label="This exchange">
    <SectionLink id={id} section="desk" label="Rescue desk"/>
    <SectionLink id={id} section="requests" label="Requests"/>
    <SectionLink id={id} section="writers" label="Writers"/>
    if not has_opened { <SectionLink id={id} section="settings" label="Settings"/> }
    <a href="/exchanges/{id}" aria-current={if router.segments().size == 2 { "page" }}>
      "Your part"
    </a>
  </nav>
}

view SectionLink(id: Str, section: Str, label: Str) {
  live is_current = router.segments().get(2) == section

  <a href="/exchanges/{id}/{section}" aria-current={if @is_current { "page" }}>
    {label}
  </a>
}

view JoinDeskButton(id: Str) {
  <button
    on.click={
      detail = "You'll see who writes for whom, so you won't be able to ask for a story in it. That can't be undone."
      if await dialog.confirm(
        "Help to run this exchange?",
        detail: detail,
        accept: "Join the desk",
      ) {
        await Server.exchanges.join_desk(id)
      }
    }
  >
    "Help to run it"
  </button>
}
