// Where a recipient reads their story.
import ../../share/prose
import ../../src/exchanges
import ../../src/gifts
import ./layout { Shell }

view StoryScreen(id: Text) at "/exchanges/{id}/story" in Shell {
  live exchange = await Server.exchanges.one(id)
  live gift = await Server.gifts.open(id)

  <title>{@gift.title}</title>
  <nav aria-label="Back"><a href="/exchanges/{id}">"← {@exchange.setup.title}"</a></nav>
  <article class="story">
    <hgroup>
      <h1>{@gift.title}</h1>
      <p class="byline">"Written for you by {@gift.writer}"</p>
      <p><small>{prose.length(@gift.body)}</small></p>
    </hgroup>
    <div class="story-text" dir="auto">{@gift.body}</div>
  </article>
}
