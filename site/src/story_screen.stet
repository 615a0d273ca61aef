// Where a recipient reads their story.
import calls
import router
import widgets/dialog
import ../../share/prose
import ../../src/exchanges
import ../../src/gifts { Gift, Version }
import ./layout { Shell }

view StoryScreen(id: Text) at "/exchanges/{id}/story" in Shell {
  live exchange = await Server.exchanges.one(id)
  live gift = await Server.gifts.open(id)

  <title>{@gift.title}</title>
  <nav aria-label="Back"><a href="/exchanges/{id}">"← {@exchange.setup.title}"</a></nav>
  <article class="story">
    <hgroup>
      <h1>{@gift.title}</h1>
      <p class="byline">"Written for you by {@gift.writer}"</p>
      <p><small>{prose.length(@gift.body)}</small></p>
    </hgroup>
    <div class="story-text" dir="auto">{@gift.body}</div>
  </article>
  <SendBack id={id} gift={@gift}/>
}

view SendBack(id: Text, gift: Gift) {
  live version = Version { assignment_id: gift.assignment_id, title: gift.title, body: gift.body }
  live decision = calls.deciding_on(@version)

  <div class="row send-back">
    <p class="muted">"If this is a placeholder, or it's hurtful, you can ask for a rescue."</p>
    <button
      class="end"
      on.click={
        detail = "You won't be able to read it again, and its writer will be told. The moderators will look for a substitute. That can't be undone."
        if await dialog.confirm(
          "Send this story back?",
          detail: detail,
          accept: "Send it back",
          is_destructive: true,
        ) {
          await Server.gifts.send_back(id, @decision.seen)
          router.push("/exchanges/{id}")
        }
      }
    >
      "Send this story back"
    </button>
  </div>
}
