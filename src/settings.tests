// Saving Settings only adds and removes the topics that the moderator added and removed.
import test_tabs { BrowserTab, css }
import server/scenarios { wait }
import ./circle { Circle, Player, gather_with_typo, newcomer }
import ./exchanges
import ./main { play }

with scenarios, test_tabs

fn open_settings(moderator: Player) -> BrowserTab {
  moderator.client.open_tab("/exchanges/{moderator.exchange_id}/settings")
}

fn seat_max(circle: Circle) -> Player {
  max = newcomer(circle.id, "Max", role: :moderator)
  max.client.send(Server.exchanges.join_desk(circle.id))
  max
}

fn add_topic(settings: BrowserTab, name: Str) {
  settings.type("Topics", name)
  settings.press("enter")
}

fn rename_topic(settings: BrowserTab, name: Str, new_name: Str) {
  settings.click("Rename {name}")
  settings.type("New name", new_name)
  settings.click("Rename the topic")
}

// The first press may be stopped to point out a change, but there's never a choice to make.
fn save(settings: BrowserTab) {
  settings.click("Save changes")
  if not settings.is_visible("Your changes are saved.") { settings.click("Save changes") }
  expect settings.is_visible("Your changes are saved.") and not settings.is_visible("Keep mine")
}

fn names(circle: Circle) -> List<Text> { circle.topics().map(it => it.name) }

test "a moderator adds one topic and renames another before saving, and both are kept" {
  play(() => {
    circle = gather_with_typo()
    mo = open_settings(circle.mo)
    add_topic(mo, "Mystery")
    rename_topic(mo, "Wetserns", "Westerns")
    save(mo)
    expect names(circle) == ["Ghosts", "Heists", "Romance", "Westerns", "Mystery"]
  })
}

test "an unsaved addition and removal outlast another moderator's rename" {
  play(() => {
    circle = gather_with_typo()
    mo = open_settings(circle.mo)
    mo.click("Remove: Wetserns")
    add_topic(mo, "Mystery")
    rename_topic(open_settings(seat_max(circle)), "Ghosts", "Spirits")
    wait(5s)
    save(mo)
    expect names(circle) == ["Spirits", "Heists", "Romance", "Mystery"]
    expect circle.case_of(circle.ann).topic_name == "Spirits"
    expect circle.di.entry().willing == [circle.topic("Spirits").id]
  })
}
