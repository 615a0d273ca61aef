// Plays the steps under "Trying a rescue" in README.md.
import test_tabs { BrowserTab, css, open_tab }
import server/scenarios { becomes_true }
import ./account { join_by_form, signed_in }
import ./main { play }
import ./writing

fn join_and_enter(tab: BrowserTab, name: Str, fill_in: fn()) {
  join_by_form(tab, name)
  tab.click("Exchanges")
  tab.click(css(".exchange-card"))
  tab.click("Take part")
  fill_in()
  tab.click("Save my entry")
  tab.click("Account")
  tab.click("Sign out")
}

test "a newcomer can follow the example, from an empty server to a rescue"
    with scenarios, test_tabs {
  play(() => {
    mo = signed_in("admin").open_tab("/")
    mo.click("Start an exchange")
    mo.type("Title", "Spring Exchange")
    mo.type("Opening day", "2027-04-01T12:00")
    mo.paste("Topics", "Ghosts, Heists,")
    mo.click("Start the exchange")

    private = open_tab("/")
    join_and_enter(private, "Ann", () => {
      private.type("Topic", "Ghosts")
      private.click("Heists")
    })

    for name in ["Bo", "Di"] {
      join_and_enter(private, name, () => {
        private.click("I'd like a story")
        private.click("Ghosts")
      })
    }

    expect becomes_true(5s, () => mo.is_visible("Assign Bo to Ann"))
    expect mo.texts(css("h2, .case h3")) == ["Waiting for a first writer", "Ann"]
    mo.click("Assign Bo to Ann")
    mo.type("Deadline", "{Clock.now() + 2m}".first_bytes(16))
    mo.click("Assign this writer")

    expect becomes_true(3m, () => mo.is_visible("In need of rescue"))
    expect mo.texts(css(".case h3, .shortlist strong")) == ["Ann", "Di"]
    mo.click("Assign Di to Ann")
    mo.click("Assign this writer")
    expect mo.has_text(css(".empty"), "Everyone is covered.")
    expect signed_in("Di").send(Server.writing.mine()).map(it => (it.recipient, it.stage))
      == [("Ann", :to_write)]
    expect signed_in("Bo").send(Server.writing.mine()).map(it => it.stage) == [:replaced]
  })
}
