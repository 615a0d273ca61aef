// A deadline that's saved is the one that the moderator typed, or saw and accepted.
import test_tabs { BrowserTab, css, open_blank_tab }
import time
import server/scenarios { checkpoint, move_clock, wait }
import ./account { sign_in_by_form }
import ./circle { Circle, Player, asking, gather, gather_with_one_match, march }
import ./main { play }

with scenarios, test_tabs

test "a deadline stays as it was typed while the writers are shuffled" {
  play(() => {
    circle = gather_with_one_match()
    tab = circle.mo.open("/desk")
    tab.click("Match them up")
    tab.type("Deadline", "2027-03-08T18:00")
    for _ in 0..2 { tab.click("Shuffle") }
    expect tab.value("Deadline") == "2027-03-08T18:00"
    tab.click("Assign 3 writers")
    expect circle.board().cases.map(it => it.slot.due) == List.filled(3, some(march(8) + 6h))
  })
}

test "more time is refused if it's the deadline that has passed, and nobody is mailed" {
  play(() => {
    circle = gather()
    circle.assign(circle.ann, circle.bo)
    wait(20s)
    move_clock(march(11) - Clock.now())
    (tab, since) = (circle.mo.open("/desk"), checkpoint())
    tab.click("Give Bo more time")
    tab.type("Deadline", "2027-03-10T12:00")
    tab.click("Set the deadline")
    expect tab.texts(css(".field-error")) == ["Choose a deadline that's still to come."]
    wait(20s)
    expect circle.case_of(circle.ann).standing is :overdue
    expect since.outgoing_calls("MAIL ").is_empty()
  })
}

// Opens the dialog that moves the deadline of Ann's story.
fn begin_move(circle: Circle, zone: Zone = :utc) -> BrowserTab {
  tab = open_blank_tab()
  tab.set_time_zone(zone.id)
  tab.visit("/exchanges/{circle.id}/requests")
  sign_in_by_form(tab, "mo", "a-password")
  tab.click("Actions for Ann")
  tab.click("Move the deadline")
  tab
}

// How many letters Bo gets for setting the deadline that the dialog shows. The page has to say
// that it moved just if he gets one.
fn letters_for_accepting(tab: BrowserTab) -> Int {
  wait(20s)
  since = checkpoint()
  tab.click("Set the deadline")
  expect not tab.is_visible(css("dialog"))
  is_moved = tab.is_visible("The deadline has been moved.")
  expect is_moved != tab.is_visible("The deadline stays as it was.")
  wait(20s)
  letters = since.outgoing_calls("MAIL bo@").size
  expect is_moved == (letters > 0)
  letters
}

test "moving a deadline starts from the present one, and accepting that changes nothing" {
  play(() => {
    circle = gather_with_one_match()
    circle.assign(circle.ann, circle.bo, due: march(19))
    tab = begin_move(circle)
    expect tab.value("Deadline") == "2027-03-19T12:00"
    expect tab.has_text(css("dialog"), "It's due on Mar 19, 2027, 12:00 PM.")
    expect letters_for_accepting(tab) == 0 and circle.case_of(circle.ann).slot.due == march(19)

    tab.click("Actions for Ann")
    tab.click("Move the deadline")
    tab.type("Deadline", "2027-03-10T12:00")
    expect letters_for_accepting(tab) == 1 and circle.case_of(circle.ann).slot.due == march(10)

    move_clock(march(11) - Clock.now())
    tab.click("Rescue desk")
    tab.click("Give Bo more time")
    expect tab.has_text(css("dialog"), "It was due on Mar 10, 2027, 12:00 PM.")
    expect tab.value("Deadline") == "2027-03-18T12:00"
  })
}

test "an untouched offer follows someone else's move, which stops the press once" {
  play(() => {
    circle = gather_with_one_match()
    circle.assign(circle.ann, circle.bo, due: march(10))
    tab = begin_move(circle)
    circle.move_deadline(circle.ann, march(19))
    wait(5s)
    tab.click("Set the deadline")
    expect tab.has_text(css("dialog"), "It's due on Mar 19, 2027, 12:00 PM.")
    expect letters_for_accepting(tab) == 0 and circle.case_of(circle.ann).slot.due == march(19)
  })
}

table Zone  | id: Str {
  utc       | "UTC"
  new_york  | "America/New_York"
  kathmandu | "Asia/Kathmandu"
}

type Seconds = Int where 0 <= it <= 365 * 86_400

fn check_accepting_changes_nothing(due: Moment, zone: Zone) {
  play(() => {
    circle = gather_with_one_match()
    circle.move_opening(due)
    circle.assign(circle.ann, circle.bo, due: due)
    before = circle.board()
    expect letters_for_accepting(begin_move(circle, zone: zone)) == 0 and circle.board() == before
  })
}

test "accepting the offer never moves a deadline that's still to come" (
  later: Seconds,
  zone: Zone,
) {
  set_time_limit(5m)
  check_accepting_changes_nothing(march(1) + 1s * later, zone)
}

test "nor does it move one in the hour that comes twice, when the clocks go back" {
  due = time.parse(each("2027-11-07T05:30:00Z", "2027-11-07T06:30:00Z")) else panic("it's a time")
  check_accepting_changes_nothing(due, :new_york)
}

// Each dialog that asks for a deadline. It sets one for Cy's request if it's `match_up`, and
// otherwise for Ann's. `menu` is opened first, if there is one.
table Asker   | section: Str | menu: Str         | opener: Str                   | accept: Str {
  match_up    | "desk"       | ""                | "Match them up"               | "Assign 1 writer"
  substitute  | "desk"       | ""                | "Assign Di to Ann"            | "Assign this writer"
  more_time   | "desk"       | ""                | "Give Cy more time"           | "Set the deadline"
  call        | "desk"       | ""                | "Call for volunteers for Ann" | "Post the call"
  call_all    | "desk"       | ""                | "Call for all"                | "Post the calls"
  replacement | "requests"   | "Actions for Ann" | "Replace the writer"          | "Assign this writer"
  move        | "requests"   | "Actions for Ann" | "Move the deadline"           | "Set the deadline"
}

type Day = Int where 5 <= it <= 12

// What the moderator does in the dialog, and what happens elsewhere while it's open.
type Event =
  | types(Day)
  | looks_around
  | looks_around_offline
  | opening_day_moves(Day)
  | topic_is_renamed
  | writer_is_renamed
  | an_hour_passes

type Events = List<Event> where it.size <= 6

// It's the afternoon of the 1st. Cy is overdue for Ann, and only Bo can be matched, with Cy.
fn cy_is_overdue() -> Circle {
  circle = gather_with_one_match()
  circle.assign(circle.ann, circle.cy, due: march(1))
  circle.assign(circle.bo, circle.ann, due: march(5))
  move_clock(4h)
  circle
}

// Presses the controls that neither accept nor close the dialog.
fn look_around(tab: BrowserTab) {
  if tab.is_visible("Shuffle") { tab.click("Shuffle") }
  if tab.is_visible(css(".candidates")) { tab.click(css(".candidates strong", text: "Di")) }
}

fn saved_deadline(circle: Circle, asker: Asker) -> Moment? {
  case = circle.case_of(if asker is :match_up { circle.cy } else { circle.ann })
  if case.call is some(:open(_, due)) { due } else { case.slot.due }
}

fn play_dialog(asker: Asker, events: [Event]) {
  play(() => {
    circle = cy_is_overdue()
    tab = circle.mo.open("/{asker.section}")
    if not asker.menu.is_empty() { tab.click(asker.menu) }
    tab.click(asker.opener)
    var meant = tab.value("Deadline")
    for i, event in events {
      match event {
        :types(day) => {
          meant = "2027-03-{day.zero_pad(2)}T18:00"
          tab.type("Deadline", meant)
        }
        :looks_around => look_around(tab)
        :looks_around_offline => {
          tab.set_network(:offline)
          look_around(tab)
          tab.set_network(:ok)
        }
        :opening_day_moves(day) => circle.move_opening(march(day + 10))
        :topic_is_renamed => circle.rename_topic(circle.topics()[2].name, "Love {i}")
        :writer_is_renamed => circle.bo.rename("Bo {i}")
        :an_hour_passes => move_clock(1h)
      }

      wait(10s)
      expect tab.value("Deadline") == meant
    }

    // If what's being decided has changed, the first press only points that out.
    look_around(tab)
    tab.click(asker.accept)
    if tab.is_visible(css("dialog")) { tab.click(asker.accept) }
    expect saved_deadline(circle, asker) == time.parse("{meant}:00Z")
  })
}

test "whatever happens while a dialog is open, it saves the deadline that was typed or first shown" (
  asker: Asker,
  events: Events,
) {
  set_time_limit(5m)
  play_dialog(asker, events)
}

test "the suggested deadline stays when opening day moves" {
  play_dialog(:substitute, [:opening_day_moves(5)])
}
