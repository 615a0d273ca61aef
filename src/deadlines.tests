// A deadline that's saved is the one that the moderator typed, or saw and accepted.
import test_tabs { BrowserTab, css }
import server/scenarios
import ./circle { gather_with_typo, march }
import ./main { play }

with scenarios, test_tabs

test "a deadline stays as it was typed while the writers are shuffled" {
  play(() => {
    circle = gather_with_typo()
    tab = circle.mo.client.open_tab("/exchanges/{circle.id}/desk")
    tab.click("Match them up")
    tab.type("Deadline", "2027-03-08T18:00")
    for _ in 0..2 { tab.click("Shuffle") }
    expect tab.value("Deadline") == "2027-03-08T18:00"
    tab.click("Assign 3 writers")
    expect circle.board().cases.map(it => it.slot.due) == List.filled(3, some(march(8) + 6h))
  })
}
