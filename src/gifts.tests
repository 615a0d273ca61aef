import test_tabs { css }
import server/scenarios { anonymous, becomes_true, wait }
import server/two_worlds
import ./circle { asking, gather, march, tale }
import ./main { play }
import ./exchanges

with scenarios

test "a story is sealed until opening day, and then only its recipient can open it" {
  play(() => {
    circle = gather(opening_day: 1)
    (ann, opening, checking) =
      (circle.ann.client, Server.gifts.open(circle.id), Server.exchanges.one(circle.id))
    expect ann.send(checking).gift is :waiting
      and circle.di.client.send(checking).gift is :not_asked
    circle.assign(circle.ann, circle.bo, due: march(1))
    circle.bo.deliver("The Attic")

    wait(march(1) - Clock.now() - 1s)
    expect ann.send(checking).gift is :sealed
    expect ann.send(opening) fails e and e.message == "There's no story for you to open yet."

    wait(1s)
    expect ann.send(checking).gift is :ready
    expect ann.send(opening)
      == Gift { title: "The Attic", body: tale("The Attic").body, writer: "Bo" }
    for other in [copy circle.cy, copy circle.mo] { expect other.client.send(opening) fails _ }
  })
}

test "a story that's rescued after opening day can be read at once" {
  play(() => {
    circle = gather(opening_day: 1)
    circle.assign(circle.ann, circle.bo, due: march(1))
    wait(3h)
    circle.assign(circle.ann, circle.di)
    expect circle.ann.client.send(Server.exchanges.one(circle.id)).gift is :late
    circle.di.deliver("The Cellar")
    expect circle.ann.client.send(Server.gifts.open(circle.id)).writer == "Di"
  })
}

test "a recipient's envelope opens by itself on opening day" with test_tabs {
  play(() => {
    circle = gather(opening_day: 1)
    circle.assign(circle.ann, circle.bo, due: march(1))
    circle.bo.deliver("The Attic")
    wait(march(1) - Clock.now() - 20s)

    tab = circle.ann.client.open_tab("/exchanges/{circle.id}/story")
    expect tab.is_visible("There's no story for you to open yet.")
    tab.visit("/exchanges/{circle.id}/entry")
    expect tab.is_visible("Your request has a writer now, so it can't be changed.")
    tab.click("Cancel")
    expect tab.is_visible("Sealed until March 1, 2027") and not tab.is_visible("Withdraw")

    expect becomes_true(30s, () => tab.is_visible("Read your story"))
    wait(1s)
    tab.click("Read your story")
    expect tab.texts(css(".story hgroup > *"))
      == ["The Attic", "Written for you by Bo", "6 words, about 1 minute"]
    expect tab.has_text(css(".story-text"), "This is The Attic.")
    tab.click("Exchanges")
    expect tab.texts(css(".exchange-card .status")) == ["Your story is ready to read"]
    expect circle.cy.client.open_tab("/exchanges/{circle.id}")
      .is_visible("Your story is running late")
  })
}

// Each of these plays its scene twice, changing only the secret. The outsiders then make every call
// that the server has, and the test fails if any reply differs.

test "no call tells a recipient who their writer is, even if the recipient is a moderator" {
  set_time_limit(10m)
  two_worlds.run(play, worlds => {
    circle = gather()
    max = circle.add("Max", asking("Ghosts", ["Heists"]), role: :moderator)
    circle.assign(circle.bo, max)
    (to_cy, to_di) = (circle.assigning(max, circle.cy), circle.assigning(max, circle.di))
    _ = worlds.secretly_either(
      owner: circle.mo.client,
      outsiders: [copy max.client, copy circle.ann.client],
      () => circle.mo.client.post_call(to_cy),
      () => circle.mo.client.post_call(to_di),
    )
  })
}

test "no call tells a recipient anything about their story before opening day" {
  set_time_limit(10m)
  two_worlds.run(play, worlds => {
    circle = gather()
    circle.assign(circle.ann, circle.bo)
    delivering = circle.bo.delivering("The Attic")
    _ = worlds.secretly(
      owner: circle.bo.client,
      outsiders: [copy circle.ann.client, anonymous()],
      () => circle.bo.client.post_call(delivering),
    )
  })
}

test "no call shows the desk what's in a story, even after opening day" {
  set_time_limit(10m)
  two_worlds.run(play, worlds => {
    circle = gather(opening_day: 1)
    wait(3h)
    circle.assign(circle.ann, circle.bo)
    (attic, cellar) = (circle.bo.delivering("The Attic"), circle.bo.delivering("The Cellar"))
    _ = worlds.secretly_either(
      owner: circle.bo.client,
      outsiders: [copy circle.mo.client],
      () => circle.bo.client.post_call(attic),
      () => circle.bo.client.post_call(cellar),
    )
  })
}
