// What the scenes share: a calendar, and a circle of people to play them with. A helper such as
// `assign` acts at once. One such as `assigning` returns what a screen that was drawn now would
// send, so that a test can send it later, or as someone else.
import calls { Edit, ExportCall, Seen }
import test_tabs { BrowserTab }
import time
import server/scenarios { TestClient, move_clock }
import ../share/texts { Title, TopicId }
import ../share/topic { Topic }
import ../share/topic_changes { TopicChanges }
import ./account { UserName }
import ./board { Board, Case }
import ./desk
import ./entries { Entry, Request }
import ./exchanges { Settings, Setup, TopicVersion }
import ./gifts { Gift, Version }
import ./people { invited }
import ./roles { Role }
import ./state { ShownCall }
import ./volunteers
import ./writing { ShownAssignment, Manuscript }

// Noon in UTC on that day of March 2027. Each scene starts on the morning of the 1st.
pub fn march(day: Int) -> Moment {
  time.parse("2027-03-{day.zero_pad(2)}T12:00:00Z") else panic("March has no such day")
}

pub fn spring() -> Setup {
  Setup {
    title: "Spring Exchange",
    guidelines: "At least 500 words.",
    topics: ["Ghosts", "Heists", "Romance"],
    opens_at: march(20),
  }
}

fn spring_settings(opens_at: Moment) -> Settings {
  Settings { title: spring().title, guidelines: spring().guidelines, opens_at }
}

// An edit of the spring exchange's Settings, which changes only its opening day.
pub fn opening_moved(opens_at: Moment, was: Moment = spring().opens_at) -> Edit<Settings> {
  Edit.of(spring_settings(was), spring_settings(opens_at))
}

// These two take topics' ids. A new topic's id is its name, unless another topic has that id, and a
// rename doesn't change it. So pass the name that it began with, or else `circle.topic(name).id`.
pub fn asking(topic: TopicId, willing: List<TopicId>) -> Entry {
  Entry { request: Request { topic, wishes: "Something with {topic}, please." }, willing }
}

pub fn offering(willing: List<TopicId>) -> Entry { Entry { willing } }

// ## People

// Someone who is signed in, and the exchange that they act in.
pub data Player { client: TestClient, id: Text, exchange_id: Text }

pub data Circle { id: Text, mo: Player, ann: Player, bo: Player, cy: Player, di: Player }

// Mo has started this exchange, and nobody has entered it yet.
pub fn convene(setup: Setup) -> Circle {
  (client, mo_id) = invited("Mo", :moderator)
  id = client.send(Server.exchanges.start(setup))
  Circle {
    id,
    mo: Player { client, id: mo_id, exchange_id: id },
    ann: newcomer(id, "Ann"),
    bo: newcomer(id, "Bo"),
    cy: newcomer(id, "Cy"),
    di: newcomer(id, "Di"),
  }
}

// Mo runs the spring exchange. Ann, Bo and Cy ask for a story each, and Di only offers to write.
pub fn gather(opening_day: Int = 20) -> Circle {
  circle = convene(Setup { ..spring(), opens_at: march(opening_day) })
  circle.ann.enter(asking("Ghosts", ["Ghosts", "Heists"]))
  circle.bo.enter(asking("Heists", ["Ghosts", "Romance"]))
  circle.cy.enter(asking("Romance", ["Ghosts", "Heists"]))
  circle.di.enter(offering(["Ghosts"]))
  circle
}

// The same, but Cy ticks only Ghosts, so there's just one way to match everyone.
pub fn gather_with_one_match() -> Circle {
  circle = gather()
  circle.cy.enter(asking("Romance", ["Ghosts"]))
  circle
}

// Ann's is the only request, for Ghosts. Only Bo and Cy have ticked that, and Bo is writing it.
// Opening day is three hours away.
pub fn gather_for_ann() -> Circle {
  circle = gather(opening_day: 1)
  circle.ann.enter(asking("Ghosts", ["Heists"]))
  circle.bo.enter(offering(["Ghosts"]))
  circle.cy.enter(offering(["Ghosts"]))
  circle.di.withdraw_entry()
  circle.assign(circle.ann, circle.bo, due: march(1))
  circle
}

// Ann's is the only request, for Ghosts, which Ann, Bo, Cy and Di have ticked. Bo was due on the
// 10th, and it's noon on the 11th.
pub fn bo_is_overdue() -> Circle {
  circle = gather()
  circle.bo.enter(offering(["Ghosts"]))
  circle.cy.enter(offering(["Ghosts"]))
  circle.assign(circle.ann, circle.bo)
  move_clock(march(11) - Clock.now())
  circle
}

pub fn Circle.add(self, name: Str, entry: Entry, role: Role = :member) -> Player {
  player = newcomer(@id, name, role: role)
  player.enter(entry)
  player
}

// Someone who has no entry yet.
pub fn newcomer(exchange_id: Str, name: Str, role: Role = :member) -> Player {
  (client, id) = invited(name, role)
  Player { client, id, exchange_id }
}

// Returns a new moderator, who has joined the desk.
pub fn Circle.seat(self, name: Str) -> Player {
  moderator = newcomer(@id, name, role: :moderator)
  moderator.client.send(Server.exchanges.join_desk(@id))
  moderator
}

pub fn Circle.set_disabled(self, member: Player, is_disabled: Bool) {
  @mo.client.send(Server.people.set_disabled(member.id, is_disabled))
}

pub fn Player.rename(self, name: UserName) {
  _ = @client.send(Server.account.rename(Edit.of(@client.send(Server.account.my_name()), name)))
}

// ## Entries

pub fn Player.entry(self) -> Entry { @client.send(Server.entries.mine(@exchange_id)) }

pub fn Player.enter(self, entry: Entry) {
  _ = @client.send(Server.entries.save(@exchange_id, Edit.of(@entry(), entry)))
}

pub fn Player.withdraw_entry(self) {
  @client.send(Server.entries.withdraw(@exchange_id, Seen.of(@entry())))
}

// ## Topics and Settings

pub fn Circle.topics(self) -> List<Topic> { @mo.client.send(Server.exchanges.one(@id)).topics }

pub fn Circle.topic_names(self) -> List<Text> { @topics().map(it => Text(it.name)) }

pub fn Circle.topic(self, name: Str) -> Topic {
  @topics().first_where(it => it.name == name) else panic("no such topic")
}

pub fn Circle.renaming(self, name: Str, new_name: Str) -> ExportCall<()> {
  Topic { id, revision, .. } = @topic(name)
  Server.exchanges.rename_topic(@id, Seen.of(TopicVersion { id, name, revision }), new_name)
}

pub fn Circle.rename_topic(self, name: Str, new_name: Str) {
  @mo.client.send(@renaming(name, new_name))
}

// What Settings would send if its topics were edited to be these.
pub fn listing_topics(moderator: TestClient, id: Str, names: [Text]) -> ExportCall<Settings> {
  exchange = moderator.send(Server.exchanges.one(id))
  was = spring_settings(exchange.setup.opens_at)
  topics = TopicChanges {}.edited(exchange.topics, names)
  Server.exchanges.update(id, Edit.of(was, Settings { ..was, topics }))
}

pub fn Circle.list_topics(self, names: List<Text>) {
  _ = @mo.client.send(listing_topics(@mo.client, @id, names))
}

pub fn Circle.move_opening(self, opens_at: Moment) {
  was = @mo.client.send(Server.exchanges.one(@id)).setup.opens_at
  _ = @mo.client.send(Server.exchanges.update(@id, opening_moved(opens_at, was: was)))
}

// ## The desk

pub fn Circle.board(self) -> Board { @mo.client.send(Server.desk.survey(@id)) }

pub fn Circle.case_of(self, recipient: Player) -> Case {
  @board().cases.first_where(it => it.slot.recipient_id == recipient.id)
    else panic("no such request")
}

pub fn Circle.assigning(
  self,
  recipient: Player,
  writer: Player,
  due: Moment = march(10),
) -> ExportCall<()> {
  Server.desk.assign(@id, Seen.of(@case_of(recipient).slot), writer.id, due)
}

pub fn Circle.assign(self, recipient: Player, writer: Player, due: Moment = march(10)) {
  @mo.client.send(@assigning(recipient, writer, due: due))
}

pub fn Circle.moving_deadline(self, recipient: Player, due: Moment) -> ExportCall<()> {
  Server.desk.move_deadline(@id, Seen.of(@case_of(recipient).slot), due)
}

pub fn Circle.move_deadline(self, recipient: Player, due: Moment) {
  @mo.client.send(@moving_deadline(recipient, due))
}

// ## Calls for volunteers

pub fn Circle.calling_for(self, recipient: Player, due: Moment = march(15)) -> ExportCall<()> {
  Server.desk.call_for(@id, Seen.of(@case_of(recipient).slot), due)
}

// Posts a call for volunteers, and returns its id.
pub fn Circle.call_for(self, recipient: Player, due: Moment = march(15)) -> Text {
  @mo.client.send(@calling_for(recipient, due: due))
  @open_call(recipient)
}

pub fn Circle.open_call(self, recipient: Player) -> Text {
  some(:open(id, _)) = @case_of(recipient).call else panic("it has no open call")
  id
}

pub fn Circle.calling_for_all(self, due: Moment = march(15)) -> ExportCall<()> {
  Server.desk.call_for_all(@id, Seen.of(@board().uncalled), due)
}

pub fn Circle.withdraw_call(self, id: Str) { @mo.client.send(Server.desk.withdraw_call(@id, id)) }

pub fn Player.shown_calls(self) -> List<ShownCall> {
  @client.send(Server.volunteers.open_calls(@exchange_id))
}

pub fn Player.take_call(self, id: Str) { @client.send(Server.volunteers.take_call(id)) }

// ## Stories

pub fn tale(title: Title) -> Manuscript {
  Manuscript { title, body: "This is {title}.\n\nThe end." }
}

// Their most pressing assignment, which a writer's other helpers act on.
pub fn Player.assignment(self) -> ShownAssignment { copy @client.send(Server.writing.mine())[0] }

pub fn Player.manuscript(self) -> Manuscript? {
  @client.send(Server.writing.manuscript(@assignment().id))
}

pub fn Player.delivering(self, title: Title) -> ExportCall<Manuscript?> {
  Server.writing.deliver(@assignment().id, Edit.of(@manuscript(), some(tale(title))))
}

pub fn Player.deliver(self, title: Title) { _ = @client.send(@delivering(title)) }

pub fn Player.hand_back(self) { @client.send(Server.writing.hand_back(@assignment().id)) }

pub fn Player.offer_again(self) { @client.send(Server.writing.offer_again(@assignment().id)) }

pub fn Player.gift(self) -> Gift { @client.send(Server.gifts.open(@exchange_id)) }

pub fn Player.sending_back(self) -> ExportCall<()> {
  Gift { assignment_id, title, body, .. } = @gift()
  Server.gifts.send_back(@exchange_id, Seen.of(Version { assignment_id, title, body }))
}

pub fn Player.send_back(self) { @client.send(@sending_back()) }

// ## The page

// Opens their own part in the exchange, or another section of it, such as "/desk".
pub fn Player.open(self, section: Str = "") -> BrowserTab {
  @client.open_tab("/exchanges/{@exchange_id}{section}")
}

pub fn Player.open_assignment(self) -> BrowserTab {
  @client.open_tab("/assignments/{@assignment().id}")
}

pub fn begin_rename(settings: BrowserTab, name: Str, new_name: Str) {
  settings.click("Rename {name}")
  settings.type("New name", new_name)
}

pub fn rename_by_form(settings: BrowserTab, name: Str, new_name: Str) {
  begin_rename(settings, name, new_name)
  settings.click("Rename the topic")
}
