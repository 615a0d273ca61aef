import test_tabs { css, open_blank_tab, open_tab }
import server/scenarios { anonymous, wait }
import ./account { join_by_form, joined, sign_in_by_form, signed_in }
import ./circle { asking, gather, march, newcomer, opening_moved, spring }
import ./desk
import ./main { play }
import ./people { invited }
import ./roles { Role }

test "only a moderator can start an exchange, and only members see it" with scenarios {
  play(() => {
    ann = joined("ann")
    expect ann.send(Server.exchanges.start(spring())) fails e and e.kind is :forbidden
    padded = Setup { ..spring(), topics: [" Ghosts", "Heists\u{a0}", "Romance"] }
    _ = signed_in("admin").send(Server.exchanges.start(each(spring(), padded)))
    expect ann.send(Server.exchanges.list()).map(it => it.setup) == [spring()]
    expect anonymous().send(Server.exchanges.list()) fails e and e.kind is :signed_out
  })
}

test "an exchange needs an opening day that's still to come" with scenarios {
  play(() => {
    (admin, setup) = (signed_in("admin"), Setup { ..spring(), opens_at: march(1) })
    expect check_opening_day(march(20), march(20)) fails e and e.message.contains("still to come")
    wait(3h)
    expect admin.send(Server.exchanges.start(setup)) fails e and e.message.contains("still to come")
  })
}

test "a new exchange can't list a name twice, though Settings counts it once" with scenarios {
  play(() => {
    circle = gather()
    twice = Setup { ..spring(), topics: ["Ghosts", " Ghosts"] }
    expect circle.mo.client.send(Server.exchanges.start(twice)) fails e
      and e.message == "“Ghosts” is listed twice."
    circle.list_topics(spring().topics + [" Ghosts", "Poems", "Poems"])
    expect circle.topic_names() == spring().topics + ["Poems"]
  })
}

test "coming exchanges are listed from the soonest, and opened ones from the latest"
    with scenarios, test_tabs {
  play(() => {
    admin = signed_in("admin")
    for day in [20, 2, 10, 3] {
      setup = Setup { ..spring(), title: "Day {day}", opens_at: march(day) }
      _ = admin.send(Server.exchanges.start(setup))
    }

    wait(72h)
    expect admin.open_tab("/").texts(css(".exchange-card h3"))
      == ["Day 10", "Day 20", "Day 3", "Day 2"]
  })
}

test "a newcomer is told that there's no exchange yet, and a sign-out clears every tab"
    with scenarios, test_tabs {
  play(() => {
    tab = open_tab("/")
    join_by_form(tab, "ann")
    expect tab.has_text(css(".empty"), "There are no exchanges yet.")
    open_tab("/account").click("Sign out")
    expect tab.is_visible("Sign in") and not tab.is_visible(css(".empty"))
  })
}

test "a second moderator can change an exchange once they've joined its desk" with scenarios {
  play(() => {
    (admin, (mo, mo_id)) = (signed_in("admin"), invited("mo", :moderator))
    id = admin.send(Server.exchanges.start(spring()))
    postpone = Server.exchanges.update(id, opening_moved(march(25)))
    expect mo.send(postpone) fails e and e.message.contains("who run this exchange")
    expect joined("ann").send(Server.exchanges.join_desk(id)) fails e and e.kind is :forbidden

    mo.send(Server.exchanges.join_desk(id))
    _ = mo.send(postpone)
    shown = admin.send(Server.exchanges.one(id))
    expect shown.setup.opens_at == march(25) and shown.moderators.sorted() == ["Admin", "mo"]

    admin.send(Server.people.set_role(mo_id, :member))
    expect mo.send(postpone) fails e and e.kind is :forbidden
    expect mo.send(Server.exchanges.one(id)).desk is :retired
  })
}

test "an exchange that has opened can't be closed again" with scenarios {
  play(() => {
    (admin, soon) = (signed_in("admin"), Setup { ..spring(), opens_at: march(1) })
    id = admin.send(Server.exchanges.start(soon))
    wait(3h)
    expect admin.send(
      Server.exchanges.update(id, opening_moved(march(20), was: soon.opens_at))
    ) fails e and e.message == "This exchange has opened, so it can't be changed."
  })
}

test "a moderator starts an exchange in their own time zone, and then edits it"
    with scenarios, test_tabs {
  play(() => {
    admin = signed_in("admin")
    tab = open_blank_tab()
    tab.set_time_zone("America/New_York")
    tab.visit("/")
    sign_in_by_form(tab, "admin", "a-password")
    tab.click("Start an exchange")
    tab.type("Title", "Spring Exchange")
    tab.type("Opening day", "2027-03-20T08:00")  // The clocks go forward on the 14th.
    tab.click("Start the exchange")
    expect tab.is_visible("List from 1 to 40 topics.")

    tab.paste("Topics", "Ghosts, Heists, Romance,")
    tab.click("Start the exchange")
    tab.click("Settings")
    tab.type("Guidelines", "At least 500 words.")
    tab.click("Save changes")
    expect admin.send(Server.exchanges.list()).map(it => it.setup) == [spring()]
    expect tab.has_text(css("hgroup"), "Opens March 20, 2027")
  })
}

test "pasted topics end at commas and semicolons, and lose their spaces" with scenarios, test_tabs {
  play(() => {
    (mo, _) = invited("Mo", :moderator)
    tab = mo.open_tab("/new")
    tab.type("Title", "Pets")
    tab.type("Opening day", "2027-03-20T12:00")
    tab.paste("Topics", " Cats ,Dogs;Owls,")
    tab.click("Start the exchange")
    expect mo.send(Server.exchanges.list()).map(it => it.setup.topics) == [["Cats", "Dogs", "Owls"]]
  })
}

test "an exchange names those who can run it, or says that nobody does" with scenarios, test_tabs {
  play(() => {
    (circle, admin) = (gather(), signed_in("admin"))
    max = circle.seat("Max")
    (page, home) = (circle.ann.open(), circle.ann.client.open_tab("/"))
    expect page.has_text(css("hgroup"), "Run by Mo and Max")

    admin.send(Server.people.set_role(circle.mo.id, :member))
    wait(5s)
    expect page.texts(css("hgroup p"))[0].ends_with("· Run by Max")
    expect not home.screen().contains("Nobody")

    admin.send(Server.people.set_disabled(max.id, true))
    wait(5s)
    expect page.texts(css("hgroup p"))[0].ends_with("· Nobody is running this exchange")
    expect home.has_text(css(".exchange-card"), "Nobody is running this exchange")
    expect circle.mo.enter(asking("Ghosts", ["Ghosts"])) fails e
      and e.message.contains("You've seen this exchange's desk")

    admin.send(Server.people.set_disabled(max.id, false))
    wait(5s)
    expect page.texts(css("hgroup p"))[0].ends_with("· Run by Max")
    expect not home.screen().contains("Nobody")
  })
}

type Colleague = mo | max
type Event = takes_role(Role) | is_disabled | is_enabled | joins_desk
type Events = List<(Colleague, Event)> where it.size <= 12

test "an exchange is run by just those who can open its desk" (events: Events) with scenarios {
  set_time_limit(10m)
  play(() => {
    (admin, ann) = (signed_in("admin"), joined("ann"))
    ((mo, mo_id), (max, max_id)) = (invited("mo", :moderator), invited("max", :moderator))
    id = mo.send(Server.exchanges.start(spring()))
    ids = [mo_id, max_id]
    var clients = [mo, max]
    for (who, event) in events {
      i = Int(who)
      match event {
        :takes_role(role) => admin.send(Server.people.set_role(ids[i], role))
        :is_disabled => admin.send(Server.people.set_disabled(ids[i], true))
        :is_enabled => {
          admin.send(Server.people.set_disabled(ids[i], false))
          clients[i] = signed_in(who.name)
        }
        :joins_desk => _ = clients[i].post_call(Server.exchanges.join_desk(id))
      }

      able = Colleague.all
        .filter(it => clients[Int(it)].post_call(Server.desk.survey(id)).status() == 200)
        .map(it => Text(it.name))
      expect ann.send(Server.exchanges.one(id)).moderators == able
      expect ann.send(Server.exchanges.list())[0].moderators == able
    }
  })
}
