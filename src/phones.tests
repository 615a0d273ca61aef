// The desk and its dialogs fit a phone, whatever people are called.
import test_tabs { BrowserTab, css }
import server/scenarios { move_clock }
import ./account { UserName }
import ./circle { gather_with_typo, march, offering }
import ./main { play }

with scenarios, test_tabs

const phone_width = 390

// Nothing scrolls sideways, and each button is on the screen with all of its label.
fn expect_fit(tab: BrowserTab) {
  expect not tab.overflows_horizontally(css("html, dialog, main button"))
  for button in tab.bounding_boxes(css("main button")) {
    expect 0.0 <= button.x and button.x + button.width <= F64(phone_width)
  }
}

fn expect_dialog_fit(tab: BrowserTab, opener: Str) {
  tab.click(opener)
  expect_fit(tab)
  tab.click("Cancel")
}

test "an overdue writer's long name leaves the desk's buttons whole" {
  play(() => {
    circle = gather_with_typo()
    annabel = circle.add("annabel.lee1987", offering(["Ghosts"]))
    circle.cy.rename("Annabel Lee")
    name: UserName = each("Annabel Lee", "Maria Fernanda Rodriguez Gutierrez", "W".repeat(100))
    annabel.rename(name)
    circle.assign(circle.ann, annabel)
    move_clock(march(11) - Clock.now())

    tab = circle.mo.client.open_tab("/exchanges/{circle.id}/desk")
    tab.resize(phone_width, 800)
    expect_fit(tab)
    shown = if name == "Annabel Lee" { "Annabel Lee (annabel.lee1987@example.com)" } else { name }
    for opener in ["Give {shown} more time", "Assign Di to Ann"] { expect_dialog_fit(tab, opener) }
  })
}
