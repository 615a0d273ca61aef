import tasks
import test_tabs { css }
import server/scenarios { becomes_true, kill, start, wait }
import ./circle { asking, gather, march, spring, tale }
import ./entries { Entry, Request }
import ./main { play }
import ./exchanges

with scenarios

test "a writer delivers and revises a story, and can't be replaced after that" {
  play(() => {
    circle = gather()
    circle.assign(circle.ann, circle.bo)
    (replacing, from_old_screen) =
      (circle.assigning(circle.ann, circle.di), circle.bo.delivering("Stale"))
    circle.bo.deliver("First Draft")
    circle.bo.deliver("Second Draft")
    expect circle.bo.client.send(from_old_screen) fails e and e.code == "changed_elsewhere"
    expect circle.mo.client.send(replacing) fails e and e.message.contains("has been delivered")
    expect circle.bo.manuscript() == tale("Second Draft")
    expect circle.case_of(circle.ann).standing is :delivered
  })
}

test "a late writer can deliver for as long as they haven't been replaced" {
  play(() => {
    circle = gather()
    circle.assign(circle.ann, circle.bo, due: march(1))
    wait(3h)
    expect circle.bo.assignment().stage is :overdue
    circle.bo.deliver("Better Late")
    expect circle.bo.assignment().stage is :delivered
  })
}

test "a replaced writer's old screen can't deliver, even if they're given the request again" {
  play(() => {
    circle = gather()
    circle.assign(circle.ann, circle.bo)
    from_old_screen = circle.bo.delivering("Too Late")
    for writer in [copy circle.di, copy circle.bo] {
      circle.assign(circle.ann, writer)
      expect circle.bo.client.send(from_old_screen) fails e and e.message.contains("another writer")
      expect circle.case_of(circle.ann).standing is :writing
    }

    expect circle.di.assignment().stage is :replaced and circle.di.assignment().brief is none
    circle.bo.deliver("Second Chance")
  })
}

test "nobody else can open an assignment, read its story or deliver to it" {
  play(() => {
    circle = gather()
    circle.assign(circle.ann, circle.di)
    circle.assign(circle.ann, circle.bo)
    (id, forged) = (circle.bo.assignment().id, circle.bo.delivering("Forged"))
    circle.bo.deliver("Real")
    for other in [copy circle.ann, copy circle.di, copy circle.mo] {
      expect other.client.send(Server.writing.one(id)) fails e and e.kind is :not_found
      expect other.client.send(Server.writing.manuscript(id)) is none
      expect other.client.send(forged) fails e and e.kind is :not_found
    }

    expect circle.di.manuscript() is none
  })
}

test "when a delivery races a replacement, exactly one of them is saved" {
  play(() => {
    circle = gather()
    circle.assign(circle.ann, circle.bo)
    (delivering, replacing) =
      (circle.bo.delivering("Just in Time"), circle.assigning(circle.ann, circle.di))
    simulate(only: [], () => {
      saved = tasks.map_index(2, i => {
        reply = if i == 0 {
          circle.bo.client.post_call(delivering)
        } else {
          circle.mo.client.post_call(replacing)
        }

        reply.status() == 200
      })

      case = circle.case_of(circle.ann)
      expect saved[0] != saved[1] and (case.standing is :delivered) == saved[0]
      expect case.writer == (if saved[0] { "Bo" } else { "Di" })
    })
  })
}

test "a delivery that's sent again after a crash is saved, and lasts through a restart" {
  play(() => {
    circle = gather()
    circle.assign(circle.ann, circle.bo)
    (same_call, delivering) =
      (circle.bo.client.with_header("idempotency-key", "k1"), circle.bo.delivering("Kept"))
    _ = simulate(() => same_call.post_call(delivering))
    _ = same_call.send(delivering)
    kill()
    start([])
    expect circle.bo.manuscript() == tale("Kept")
  })
}

test "only its writer can hand a request back, which they must do before they withdraw" {
  play(() => {
    circle = gather()
    circle.assign(circle.ann, circle.di)
    (id, from_old_screen) = (circle.di.assignment().id, circle.di.delivering("Too Late"))
    expect circle.di.withdraw_entry() fails e and e.message.contains("You have a story to write.")
    expect circle.ann.client.send(Server.writing.hand_back(id)) fails e and e.kind is :not_found
    circle.di.hand_back()
    expect circle.mo.client.send(Server.writing.offer_again(id)) fails e and e.kind is :not_found
    expect circle.assign(circle.ann, circle.di) fails e and e.message.contains("has handed it back")
    expect circle.di.client.send(from_old_screen) fails e and e.message.contains("has ended")
    circle.di.withdraw_entry()

    circle.assign(circle.ann, circle.bo)
    circle.bo.deliver("The Attic")
    expect circle.bo.hand_back() fails e and e.message == "That story has been delivered already."
  })
}

test "a writer who handed back one topic is suggested if its recipient asks for another" {
  play(() => {
    circle = gather()
    circle.assign(circle.ann, circle.bo)
    circle.bo.hand_back()

    // Only Bo has ticked Romance.
    circle.ann.enter(asking("Romance", ["Ghosts"]))
    case = circle.case_of(circle.ann)
    expect case.shortlist.map(it => it.name) == ["Bo"]
    expect case.standing is :unassigned and case.former_writers.is_empty()

    // Going back to the first topic doesn't get round his refusal, even with a new note.
    circle.ann.enter(Entry {
      request: Request { topic: "Ghosts", wishes: "" },
      willing: ["Ghosts"],
    })

    expect circle.assign(circle.ann, circle.bo) fails e and e.message.contains("has handed it back")
    circle.ann.enter(asking("Romance", ["Ghosts"]))
    circle.assign(circle.ann, circle.bo)
  })
}

// ## Through the page

test "a writer sees what they owe, with the most pressing first" with test_tabs {
  play(() => {
    circle = gather()
    eve = circle.add("Eve", asking("Ghosts", ["Ghosts"]))
    circle.assign(circle.bo, circle.cy)
    circle.cy.deliver("The Vault")
    circle.assign(circle.ann, circle.cy, due: march(5))
    circle.assign(eve, circle.cy, due: march(1))
    wait(3h)

    tab = circle.cy.client.open_tab("/")
    expect tab.texts(css(".commission h3")) == ["For Eve", "For Ann"]
    expect tab.is_visible("Due Mar 5, 2027, 12:00 PM")
    tab.visit("/exchanges/{circle.id}")
    expect tab.texts(css(".commission .row .badge")) == ["Overdue", "To write", "Delivered"]
    tab.visit("/exchanges/{circle.mo.client.send(Server.exchanges.start(spring()))}")
    expect tab.count(css(".commission")) == 0
  })
}

test "a story is delivered once whatever the network does, and can then be revised" with test_tabs {
  play(() => {
    circle = gather()
    circle.assign(circle.ann, circle.bo)
    tab = circle.bo.client.open_tab("/")
    tab.click(css(".commission"))
    expect tab.is_visible("Something with Ghosts, please.")
      and tab.is_visible("At least 500 words.")
    tab.type("Title", "The Attic")
    tab.type("Story", " ")
    tab.click("Deliver the story")
    expect tab.is_visible("Paste in a story of up to 150,000 characters.")

    tab.type("Story", "It was dark.\n\nThe end.")
    expect tab.is_visible("5 words")
    tab.set_network(each(:ok, :lost_request(1), :lost_reply(1)))
    tab.click("Deliver the story")
    expect becomes_true(45s, () => tab.is_visible("Delivered"))
    wait(45s)
    tab.type("Title", "The Loft")
    tab.click("Save my revisions")
    expect circle.bo.manuscript()
      == Manuscript { title: "The Loft", body: "It was dark.\n\nThe end." }
  })
}

test "a writer who is replaced as they press Deliver is told, and keeps their words"
    with test_tabs {
  play(() => {
    circle = gather()
    circle.assign(circle.ann, circle.bo)
    tab = circle.bo.open_assignment()
    tab.type("Title", "The Attic")
    tab.type("Story", "Three weeks of work.")
    tab.set_network(:late_request(2s))
    tab.click("Deliver the story")
    circle.assign(circle.ann, circle.di)
    wait(10s)
    expect tab.is_visible("This request has gone to another writer, so you can't deliver to it.")
    expect tab.screen().contains("Three weeks of work.") and not tab.is_visible("Deliver the story")
    expect circle.case_of(circle.ann).standing is :writing
  })
}

test "a writer who hands a request back isn't suggested for it until they offer again"
    with test_tabs {
  play(() => {
    circle = gather()
    circle.assign(circle.ann, circle.bo)
    tab = circle.bo.open_assignment()
    tab.click("I can't finish this")
    tab.click("Hand it back")
    case = circle.case_of(circle.ann)
    expect case.standing is :handed_back and case.shortlist.map(it => it.name) == ["Cy", "Di"]

    tab.click("I could write it after all")
    desk = circle.mo.open("/desk")
    expect desk.is_visible("Bo handed it back.")
    expect desk.texts(css(".shortlist .writer"))[2] == "Bo 0 unfinished · 1 dropped"
  })
}
