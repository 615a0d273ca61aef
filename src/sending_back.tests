// A recipient sends a story back, and gets a rescue.
import test_tabs { css }
import server/scenarios { wait }
import ./circle { gather_for_ann }
import ./main { play }

with scenarios

// ## Through the page

test "a recipient sends a placeholder back, and reads a substitute's story" with test_tabs {
  play(() => {
    circle = gather_for_ann()
    circle.bo.deliver("TBD")
    wait(3h)
    tab = circle.ann.client.open_tab("/exchanges/{circle.id}/story")
    tab.click("Send this story back")
    tab.click("Cancel")
    expect circle.case_of(circle.ann).standing is :delivered
    tab.click("Send this story back")
    tab.click("Send it back")
    expect tab.is_visible("Your request is back with the moderators")
    expect not tab.is_visible("Read your story")

    desk = circle.mo.client.open_tab("/exchanges/{circle.id}/desk")
    expect desk.texts(css("h2, .case h3, .case .badge"))
      == ["In need of rescue", "Ann", "Ghosts", "Sent back"]
    expect desk.texts(css(".coverage dd")) == ["0 of 1", "0", "1"]
    expect desk.texts(css(".history")) == ["Bo's story was sent back."]
    expect desk.texts(css(".shortlist strong")) == ["Cy"]
    desk.click("Assign Cy to Ann")
    desk.type("Deadline", "2027-03-10T12:00")
    desk.click("Assign this writer")

    circle.cy.deliver("The Lantern")
    wait(2s)
    tab.click("Read your story")
    expect tab.texts(css(".story h1, .byline")) == ["The Lantern", "Written for you by Cy"]
  })
}
