// A recipient sends a story back, and gets a rescue.
import calls { Edit, Seen }
import tasks
import test_tabs { css }
import server/scenarios { checkpoint, kill, last_as_reply, start, wait }
import ./account { signed_in }
import ./circle { Circle, Player, asking, gather_for_ann, march, offering, spring, tale }
import ./exchanges
import ./gifts { Version }
import ./main { play }
import ./writing

with scenarios

// It's opening day, and Bo has delivered "TBD" for Ann.
fn open_placeholder() -> Circle {
  circle = gather_for_ann()
  circle.bo.deliver("TBD")
  wait(3h)
  circle
}

test "a story that's sent back is uncovered at once, even if its writer has left" {
  play(() => {
    circle = open_placeholder()
    circle.set_disabled(circle.bo, each(false, true))
    circle.ann.send_back()
    circle.set_disabled(circle.bo, false)
    case = circle.case_of(circle.ann)
    expect case.standing is :sent_back and case.shortlist.map(it => it.name) == ["Cy"]
    expect circle.board().writers.map(it => (it.name, it.unfinished, it.delivered, it.dropped))
      == [("Ann", 0, 0, 0), ("Bo", 0, 0, 1), ("Cy", 0, 0, 0)]
    expect circle.ann.gift() fails e and e.kind is :not_found

    circle.assign(circle.ann, circle.cy)
    expect circle.case_of(circle.ann).standing is :writing
    circle.cy.deliver("The Lantern")
    expect circle.ann.gift().title == "The Lantern" and circle.ann.gift().writer == "Cy"
  })
}

test "its writer is mailed once and can read it, but can't write again, even after a restart" {
  play(() => {
    circle = open_placeholder()
    (id, from_old_screen, since) =
      (circle.bo.assignment().id, circle.bo.delivering("Sorry"), checkpoint())
    circle.ann.send_back()
    for _ in 0..2 {
      wait(20s)
      letters = since.outgoing_calls("MAIL bo@example.com")
      expect letters.size == 1 and since.outgoing_calls("MAIL ").size == 1
      expect last_as_reply(letters).body.words().list().join(" ")
        == "Your story has been sent back. The details are here: https://app.example/assignments/{id}"
      expect circle.bo.assignment().stage is :sent_back and circle.bo.manuscript() == tale("TBD")
      expect circle.bo.client.send(from_old_screen) fails e and e.message.contains("was sent back")
      expect circle.bo.client.send(Server.writing.offer_again(id)) fails e
        and e.message.contains("was sent back")
      expect circle.assign(circle.ann, circle.bo) fails e and e.message.contains("was sent back")
      kill()
      start([])
    }
  })
}

test "an old screen can't send a substitute's story back, even if its words are the same" {
  title = each("The Lantern", "TBD")
  play(() => {
    circle = open_placeholder()
    from_old_screen = circle.ann.sending_back()
    circle.ann.send_back()
    circle.assign(circle.ann, circle.cy)
    circle.cy.deliver(title)
    expect circle.ann.client.send(from_old_screen) fails e and e.code == "changed_elsewhere"
    expect circle.ann.gift().title == title

    circle.ann.send_back()
    case = circle.case_of(circle.ann)
    expect case.standing is :sent_back and case.willing_count == 0
    expect circle.bo.manuscript() == tale("TBD") and circle.cy.manuscript() == tale(title)
    for writer in [copy circle.bo, copy circle.cy] {
      reading = Server.writing.manuscript(writer.assignment().id)
      for other in [copy circle.ann, copy circle.bo, copy circle.cy, copy circle.mo] {
        if other.id != writer.id { expect other.client.send(reading) is none }
      }
    }
  })
}

test "a revision stops an old screen, and a change of its writer's name doesn't" {
  play(() => {
    circle = open_placeholder()
    from_old_screen = circle.ann.sending_back()
    revised = writing.Manuscript { title: "TBD", body: "A full story." }
    change = Edit.of(circle.bo.manuscript(), some(revised))
    _ = circle.bo.client.send(Server.writing.deliver(circle.bo.assignment().id, change))
    expect circle.ann.client.send(from_old_screen) fails e and e.code == "changed_elsewhere"
    expect circle.case_of(circle.ann).standing is :delivered
    expect circle.ann.gift().body == "A full story."

    from_new_screen = circle.ann.sending_back()
    circle.bo.rename("Beau")
    circle.ann.client.send(from_new_screen)
  })
}

test "nobody can send a story back before opening day, and nobody else can afterward" {
  play(() => {
    (circle, admin) = (gather_for_ann(), signed_in("admin"))
    guess = Version {
      assignment_id: circle.bo.assignment().id,
      title: "TBD",
      body: tale("TBD").body,
    }

    sending = Server.gifts.send_back(circle.id, Seen.of(guess))
    first = circle.ann.client.post_call(sending)
    expect first.status() == 404 and circle.case_of(circle.ann).standing is :writing
    circle.bo.deliver("TBD")
    before = circle.board()
    second = circle.ann.client.post_call(sending)
    expect second.status() == 404 and second.body == first.body

    wait(3h)
    admin.send(Server.exchanges.join_desk(circle.id))
    for other in [copy circle.bo.client, copy circle.cy.client, copy circle.mo.client, admin] {
      expect other.send(sending) fails e and e.kind is :not_found
    }

    expect circle.board() == before
    circle.ann.client.send(sending)
  })
}

test "a request is only listed as sent back until it has had another writer" {
  play(() => {
    circle = open_placeholder()
    circle.ann.send_back()
    circle.assign(circle.ann, circle.cy)
    circle.cy.hand_back()
    expect circle.case_of(circle.ann).standing is :handed_back

    circle.cy.offer_again()
    expect circle.case_of(circle.ann).shortlist.map(it => it.name) == ["Cy"]
    circle.assign(circle.ann, circle.cy)
    circle.cy.deliver("TBD")
    circle.ann.send_back()
    case = circle.case_of(circle.ann)
    expect case.standing is :sent_back and case.willing_count == 0
  })
}

test "its writer may still write for others, and for that recipient in another exchange" {
  play(() => {
    circle = gather_for_ann()
    eve = circle.add("Eve", asking("Ghosts", ["Heists"]))
    circle.bo.deliver("TBD")
    wait(3h)
    circle.ann.send_back()
    circle.assign(eve, circle.bo)

    next = Circle { ..circle, id: circle.mo.client.send(Server.exchanges.start(spring())) }
    Player { ..circle.ann, exchange_id: next.id }.enter(asking("Ghosts", ["Heists"]))
    Player { ..circle.bo, exchange_id: next.id }.enter(offering(["Ghosts"]))
    expect next.case_of(circle.ann).shortlist.map(it => it.name) == ["Bo"]
    next.assign(circle.ann, circle.bo)
  })
}

test "when sending back races a revision, exactly one of them is saved" {
  play(() => {
    circle = open_placeholder()
    (sending, revising) = (circle.ann.sending_back(), circle.bo.delivering("The Attic"))
    simulate(only: [], () => {
      saved = tasks.map_index(2, i => {
        reply = if i == 0 {
          circle.ann.client.post_call(sending)
        } else {
          circle.bo.client.post_call(revising)
        }

        reply.status() == 200
      })

      expect saved[0] != saved[1]
      expect circle.case_of(circle.ann).standing == (if saved[0] { :sent_back } else { :delivered })
      expect circle.bo.manuscript() == tale(if saved[0] { "TBD" } else { "The Attic" })
    })
  })
}

test "a story that's sent back again after a crash is dropped once, and its text is kept" {
  play(() => {
    circle = open_placeholder()
    (same_call, sending) =
      (circle.ann.client.with_header("idempotency-key", "k1"), circle.ann.sending_back())
    _ = simulate(() => same_call.post_call(sending))
    same_call.send(sending)
    expect circle.case_of(circle.ann).former_writers.map(it => it.name) == ["Bo"]
    expect circle.bo.manuscript() == tale("TBD")
  })
}

// ## Through the page

test "a recipient sends a placeholder back, and reads a substitute's story" with test_tabs {
  play(() => {
    circle = open_placeholder()
    tab = circle.ann.open("/story")
    tab.click("Send this story back")
    tab.click("Cancel")
    expect circle.case_of(circle.ann).standing is :delivered
    tab.click("Send this story back")
    tab.click("Send it back")
    expect tab.is_visible("Your request is back with the moderators")
    expect not tab.is_visible("Read your story")
    expect circle.ann.client.open_tab("/").texts(css(".exchange-card .status"))
      == ["Your request is back with the moderators"]
    expect circle.ann.open("/story")
      .is_visible("You sent your story back, and your request is with the moderators.")

    desk = circle.mo.open("/desk")
    expect desk.texts(css("h2, .case h3, .case .badge"))
      == ["In need of rescue", "Ann", "Ghosts", "Sent back"]
    expect desk.texts(css(".coverage dd")) == ["0 of 1", "0", "1"]
    expect desk.texts(css(".history")) == ["The story by Bo was sent back."]
    expect desk.texts(css(".shortlist strong")) == ["Cy"]
    desk.click("Assign Cy to Ann")
    desk.type("Deadline", "2027-03-10T12:00")
    desk.click("Assign this writer")

    circle.cy.deliver("The Lantern")
    wait(2s)
    tab.click("Read your story")
    expect tab.texts(css(".story h1, .byline")) == ["The Lantern", "Written for you by Cy"]
  })
}

test "a story that's revised while its recipient is confirming isn't sent back" with test_tabs {
  play(() => {
    circle = open_placeholder()
    tab = circle.ann.open("/story")
    tab.click("Send this story back")
    circle.bo.deliver("The Attic")
    wait(5s)
    tab.click("Send it back")
    expect circle.case_of(circle.ann).standing is :delivered
    expect tab.texts(css(".story h1")) == ["The Attic"]
  })
}

test "a writer sees that their story was sent back, and can only read it" with test_tabs {
  play(() => {
    circle = open_placeholder()
    tab = circle.bo.open_assignment()
    circle.ann.send_back()
    wait(5s)
    expect tab.texts(css("header .badge, .story h2")) == ["Sent back", "TBD"]
    expect tab.has_text(css(".story-text"), "This is TBD.") and tab.count(css("main button")) == 0
  })
}

test "a writer whose story was sent back can't offer again by an earlier hand-back" with test_tabs {
  play(() => {
    circle = gather_for_ann()
    earlier = circle.bo.assignment().id
    circle.bo.hand_back()
    if each(false, true) { circle.bo.offer_again() }
    circle.ann.enter(asking("Romance", ["Heists"]))
    circle.bo.enter(offering(["Ghosts", "Romance"]))
    circle.assign(circle.ann, circle.bo, due: march(1))
    circle.bo.deliver("TBD")
    wait(3h)
    circle.ann.send_back()

    expect circle.bo.client.send(Server.writing.offer_again(earlier)) fails e
      and e.message.contains("was sent back")
    tab = circle.bo.client.open_tab("/assignments/{earlier}")
    expect tab.texts(css("main .alert"))
      == ["You handed this request back, and it's for another writer now."]
  })
}
