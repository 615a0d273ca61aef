// The desk and its dialogs fit a phone, whatever people and topics are called.
import test_tabs { BrowserTab, css }
import server/scenarios { anonymous, as_user, checkpoint, last_as_reply, move_clock, wait }
import ./account { UserName }
import ./circle { Circle, Player, asking, bo_is_overdue, gather, march, offering }
import ./main { play }
import ./people
import ./reset

with scenarios, test_tabs

const phone_width = 390

fn open_on_phone(player: Player, section: Str) -> BrowserTab {
  tab = player.open(section)
  tab.resize(phone_width, 800)
  tab
}

// Nothing scrolls sideways, and each button and cell is on the screen.
fn expect_fit(tab: BrowserTab) {
  expect not tab.overflows_horizontally(
    css("html, dialog, td:not(:has(button)), main button, .case, .candidates, .pairs, .toast")
  )
  for box in tab.bounding_boxes(css("main button, td")) {
    expect 0.0 <= box.x and box.x + box.width <= F64(phone_width)
  }
}

fn expect_dialog_fit(tab: BrowserTab, opener: Str) {
  tab.click(opener)
  expect_fit(tab)
  tab.click("Cancel")
}

test "an overdue writer's long name leaves the desk's buttons whole" {
  play(() => {
    circle = gather()
    annabel = circle.add("annabel.lee1987", offering(["Ghosts"]))
    circle.cy.rename("Annabel Lee")
    name: UserName = each("Annabel Lee", "Maria Fernanda Rodriguez Gutierrez", "W".repeat(100))
    annabel.rename(name)
    circle.assign(circle.ann, annabel)
    move_clock(march(11) - Clock.now())

    tab = open_on_phone(circle.mo, "/desk")
    expect_fit(tab)
    shown = if name == "Annabel Lee" { "Annabel Lee (annabel.lee1987@example.com)" } else { name }
    for opener in ["Give {shown} more time", "Assign Di to Ann"] { expect_dialog_fit(tab, opener) }
  })
}

test "Settings and the desk fit, even with the widest topic" {
  play(() => {
    circle = gather()
    circle.rename_topic("Ghosts", "W".repeat(40))
    expect_fit(open_on_phone(circle.mo, each("/settings", "/desk")))
  })
}

test "the desk fits, with a call that's open and one that went unanswered" {
  play(() => {
    circle = bo_is_overdue()
    _ = circle.call_for(circle.ann)
    tab = open_on_phone(circle.mo, "/desk")
    for (day, line) in [(11, "is open until"), (16, "went unanswered")] {
      move_clock(march(day) + 1h - Clock.now())
      tab.reload()
      expect tab.has_text(css(".case .call"), line) and tab.is_visible("Assign Cy to Ann")
      expect_fit(tab)
    }
  })
}

// Each is repeated to make the longest name. The last two can't be broken between their characters.
const widest: [Str] = ["W", "Wm W", "﷽", "ᄀ", "👩\u{200d}"]

// Their address has 254 characters, which is the most that's accepted.
fn add_longest_address(circle: Circle) -> Player {
  email = "{"w".repeat(64)}@{"w".repeat(63)}.{"w".repeat(63)}.{"w".repeat(57)}.com"
  since = checkpoint()
  circle.mo.client.send(Server.people.invite("Wu", email, :member))
  wait(20s)
  link = copy last_as_reply(since.outgoing_calls("MAIL {email}")).body.lines()[0]
  anonymous().send(Server.reset.set_password(link.cut('#').1 else link, "a-password"))
  client =
    as_user("Wu").with_login(anonymous().post_call(Server.account.sign_in(email, "a-password")))
  person = circle.mo.client.send(Server.people.list()).first_where(it => it.email == email)
    else panic("they were invited")
  Player { client, id: person.id, exchange_id: circle.id }
}

test "every part of the desk fits, when everyone has the widest name and so shows an address" {
  set_time_limit(5m)
  play(() => {
    circle = gather()
    (wu, piece) = (add_longest_address(circle), widest[each(0..widest.size)])
    wu.enter(asking("Ghosts", ["Ghosts", "Heists"]))
    for it in [
      copy circle.mo,
      copy circle.ann,
      copy circle.bo,
      copy circle.cy,
      copy circle.di,
      copy wu,
    ] {
      it.rename(piece.repeat(100 / piece.char_count()))
    }

    circle.rename_topic("Ghosts", "W".repeat(40))

    // Wu is overdue for Ann, whose first writer was replaced, and is waiting for a writer too.
    for writer in [copy circle.di, copy wu] { circle.assign(circle.ann, writer) }
    move_clock(march(11) - Clock.now())
    tab = open_on_phone(circle.mo, "/desk")
    expect_fit(tab)
    (anns, bos, wus) = (circle.case_of(circle.ann), circle.case_of(circle.bo), circle.case_of(wu))
    for opener in [
      "Give {wus.recipient} more time",
      "Assign {bos.recipient} to {anns.recipient}",
      "Assign {wus.recipient} to {bos.recipient}",
      "Call for volunteers for {wus.recipient}",
      "Call for all",
      "Match them up",
    ] {
      expect_dialog_fit(tab, opener)
    }

    tab.click("Assign {bos.recipient} to {wus.recipient}")
    tab.click("Assign this writer")
    expect tab.is_visible("{wus.recipient} has a writer.")
    expect_fit(tab)
    tab.reload()  // The toast is tall enough to cover a button.

    tab.click("Requests")
    expect_fit(tab)
    for opener in ["Replace the writer", "Move the deadline"] {
      tab.click("Actions for {anns.recipient}")
      expect_dialog_fit(tab, opener)
    }

    tab.click("Writers")
    expect_fit(tab)

    // The refusal names Wu, whose story is due later.
    tab.click("Settings")
    tab.type("Opening day", "2027-03-12T12:00")
    tab.click("Save changes")
    expect tab.has_text(css(".field-error"), wus.recipient)
    expect_fit(tab)

    // On its side, a phone has room to show the moderator's own name.
    tab.resize(844, phone_width)
    expect not tab.overflows_horizontally(css("html"))
  })
}
