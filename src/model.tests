// Plays generated histories on the server and on a plain model of NOTES.md. The rules only say what
// must be refused, so this is what shows that every fair request is accepted.
import calls { Edit, Seen }
import server/scenarios { TestClient, move_clock }
import ../share/obstacles { Obstacle }
import ../share/standing { Standing }
import ./account { signed_in }
import ./board { LastCall, Slot }
import ./circle { Circle, Player, asking, gather, march, opening_moved, tale }
import ./desk
import ./entries
import ./exchanges
import ./gifts { Version }
import ./main { play }
import ./people
import ./volunteers
import ./writing

// These are the entries that `gather` makes.
table Member | label: Str | asks: Str | ticks: Str {
  ann        | "Ann"      | "Ghosts"  | "Ghosts Heists"
  bo         | "Bo"       | "Heists"  | "Ghosts Romance"
  cy         | "Cy"       | "Romance" | "Ghosts Heists"
  di         | "Di"       | "nothing" | "Ghosts"
}

// Each topic is known here by the name that it began with, and may be renamed to any of these.
const first_names: List<Text> = ["Ghosts", "Heists", "Romance"]
const new_names: List<Text> = ["Ghosts", "HEISTS", "romance", "Apples", "Zombies"]

// Hours since the scene began.
type Hour = Int where 0 <= it <= 5

fn at(hour: Int) -> Moment { march(1) + 1h * (hour - 3) }

// A number picks one of the assignments or calls so far, which may well have ended.
type Step =
  | assign(recipient: Member, writer: Member, due: Hour)
  | move_deadline(recipient: Member, due: Hour)
  | move_opening(Hour)
  | rename_topic(topic: u8, name: u8)
  | ask_like(recipient: Member, other: Member)
  | deliver(u8)
  | hand_back(u8)
  | offer_again(u8)
  | send_back(u8)
  | call_for(recipient: Member, due: Hour)
  | call_for_all(due: Hour)
  | withdraw_call(u8)
  | take_call(Member, u8)
  | leave_or_return(Member)
  | pass_an_hour

type Steps = List<Step> where it.size <= 24

type Status = active | delivered | replaced | handed_back | offered_again | sent_back

data Job {
  id: Text,
  recipient: Member,
  topic: Text,
  writer: Member,
  due: Int,
  status: Status = :active,
}

type CallStatus = open | closed | unanswered

// It's `forgotten` once its recipient has asked for another topic.
data Posting {
  id: Text,
  recipient: Member,
  topic: Text,
  due: Int,
  status: CallStatus = :open,
  is_forgotten: Bool = false,
}

data Model {
  postings: List<Posting> = [],
  jobs: List<Job> = [],
  topics: List<Text> = Member.all.map(it => Text(it.asks)),
  names: List<Text> = first_names,
  gone: Set<Member> = Set(),
  hour: Int = 0,
  opening: Int = 3,
}

fn Model.topic(self, recipient: Member) -> Text { @topics[Int(recipient)] }

fn Model.name_of(self, topic: Text) -> Text {
  @names[first_names.find(topic) else panic("no such topic")]
}

// The jobs for what they ask for now.
fn Model.jobs_for(self, recipient: Member) -> List<Job> {
  @jobs.filter(it => it.recipient == recipient and it.topic == @topic(recipient))
}

fn Model.current(self, recipient: Member) -> Int? {
  @jobs.find_where(it => it.recipient == recipient and it.status is :active | :delivered)
}

fn Model.allows(self, due: Int) -> Bool { due > @hour and (due <= @opening or @opening <= @hour) }

fn Model.standing(self, recipient: Member) -> Standing {
  job = copy @jobs_for(recipient).last() else return :unassigned
  match job.status {
    :delivered => :delivered
    :active if @gone.has(job.writer) => :writer_left
    :active => if job.due <= @hour { :overdue } else { :writing }
    :sent_back => :sent_back
    else => :handed_back
  }
}

fn Model.was_sent_back(self, recipient: Member, writer: Member) -> Bool {
  @jobs.any(it => it.writer == writer and it.recipient == recipient and it.status is :sent_back)
}

fn Model.could_write(self, writer: Member, recipient: Member) -> Bool {
  is_passed_over =
    @jobs_for(recipient).any(it => it.writer == writer and it.status is :active | :handed_back)

  writer != recipient
    and writer.ticks.contains(@topic(recipient))
    and not @gone.has(writer)
    and not is_passed_over
    and not @was_sent_back(recipient, writer)
}

// Their unfinished, dropped and delivered assignments.
fn Model.load(self, writer: Member) -> (Int, Int, Int) {
  own = @jobs.filter(it => it.writer == writer)
  (active, delivered) =
    (own.count(it => it.status is :active), own.count(it => it.status is :delivered))
  (active, own.size - active - delivered, delivered)
}

fn Model.is_uncovered(self, recipient: Member) -> Bool {
  recipient is not :di
    and not @gone.has(recipient)
    and @standing(recipient) is not :writing | :delivered
}

fn Model.may_call_for(self, recipient: Member) -> Bool {
  @is_uncovered(recipient)
    and not @postings.any(it => it.recipient == recipient and it.status is :open)
}

// This runs after every step, so it doesn't depend on which ones could close a call.
fn Model.close_calls(edit self) {
  for i in 0..@postings.size {
    Posting { recipient, topic, due, status, .. } = copy @postings[i]
    if topic != @topic(recipient) { @postings[i].is_forgotten = true }
    if status is not :open { continue }
    if due <= @hour {
      @postings[i].status = :unanswered
    } else if topic != @topic(recipient) or not @is_uncovered(recipient) {
      @postings[i].status = :closed
    }
  }
}

fn Model.last_call(self, recipient: Member) -> LastCall? {
  last = try @postings.last_where(it => it.recipient == recipient and not it.is_forgotten)
  match last.status {
    :open => some(:open(last.id, at(last.due)))
    :unanswered => some(:unanswered(at(last.due)))
    :closed => none
  }
}

fn Model.sees(self, member: Member, posting: Posting) -> Bool {
  posting.status is :open
    and member != posting.recipient
    and not @jobs_for(posting.recipient)
      .any(it => it.writer == member and it.status is :active | :handed_back)
    and not @was_sent_back(posting.recipient, member)
}

fn Model.obstacles(self, member: Member, posting: Posting) -> List<Obstacle> {
  unfinished = @jobs.filter(it => it.writer == member and it.status is :active)
  hand_backs = @jobs.count(it => it.writer == member and it.status is :handed_back | :offered_again)
  Obstacle.all.filter(obstacle => match obstacle {
    :unticked => not member.ticks.contains(posting.topic)
    :overdue => unfinished.any(it => it.due <= @hour)
    :too_busy => unfinished.size > 1
    :hand_backs => hand_backs > 1 or (hand_backs == 1 and not unfinished.is_empty())
  })
}

fn player(circle: Circle, member: Member) -> Player {
  match member {
    :ann => circle.ann
    :bo => circle.bo
    :cy => circle.cy
    :di => circle.di
  }
}

type Run { circle: Circle, clients: List<TestClient>, model: Model = Model {} }

fn Run.slot(self, recipient: Member) -> Seen<Slot> {
  job = @model.current(recipient).map(i => @model.jobs[i])
  recipient_id = player(@circle, recipient).id
  Seen.of(Slot {
    recipient_id,
    topic: @model.topic(recipient),
    assignment_id: job?.id,
    due: job.map(it => at(it.due)),
  })
}

// Sends the call, which has to be accepted if it's fair, and otherwise refused without a 500.
fn tries<T: Owned>(client: TestClient, call: calls.ExportCall<T>, is_fair: Bool) -> Bool {
  expect client.post_call(call).status() / 100 == (if is_fair { 2 } else { 4 })
  is_fair
}

fn Run.take_step(edit self, step: Step) {
  (mo, id) = (copy @circle.mo.client, copy @circle.id)
  match step {
    :assign(recipient, writer, due) => {
      is_open = @model.standing(recipient) is not :delivered and not @model.gone.has(recipient)
      call = Server.desk.assign(id, @slot(recipient), player(@circle, writer).id, at(due))
      is_fair = is_open and @model.could_write(writer, recipient) and @model.allows(due)
      if tries(mo, call, is_fair) { @add_job(recipient, writer, due) }
    }
    :move_deadline(recipient, due) => {
      i = @model.current(recipient) else return
      is_fair = @model.jobs[i].status is :active and @model.allows(due)
      if tries(mo, Server.desk.move_deadline(id, @slot(recipient), at(due)), is_fair) {
        @model.jobs[i].due = due
      }
    }
    :move_opening(hour) => {
      change = opening_moved(at(hour), was: at(@model.opening))
      is_fair = @model.hour < min(hour, @model.opening)
        and not @model.jobs.any(it => it.status is :active and it.due > hour)
        and not @model.postings.any(it => it.status is :open and it.due > hour)
      if tries(mo, Server.exchanges.update(id, change), is_fair) { @model.opening = hour }
    }
    :rename_topic(topic, name) => {
      @rename_topic(Int(topic) % first_names.size, new_names[Int(name) % new_names.size])
    }
    :ask_like(recipient, other) => if recipient is not :di and other is not :di {
      @change_topic(recipient, other.asks)
    }
    :deliver(pick) | :hand_back(pick) | :offer_again(pick) => if not @model.jobs.is_empty() {
      @act_as_writer(step, Int(pick) % @model.jobs.size)
    }
    :send_back(pick) => @send_back(Int(pick) % @model.jobs.size)
    :call_for(recipient, due) => {
      is_fair = @model.may_call_for(recipient) and @model.allows(due)
      if tries(mo, Server.desk.call_for(id, @slot(recipient), at(due)), is_fair) {
        @add_posting(recipient, due)
      }
    }
    :call_for_all(due) => {
      stranded =
        Member.all.filter(it => @model.may_call_for(it) and @model.standing(it) is not :unassigned)
      if tries(
        mo,
        @circle.calling_for_all(due: at(due)),
        @model.allows(due) or stranded.is_empty(),
      ) {
        for it in stranded { @add_posting(it, due) }
      }
    }
    :withdraw_call(pick) | :take_call(_, pick) => if not @model.postings.is_empty() {
      @answer_call(step, Int(pick) % @model.postings.size)
    }
    :leave_or_return(member) => {
      is_leaving = @model.gone.add(member)
      mo.send(Server.people.set_disabled(player(@circle, member).id, is_leaving))
      if is_leaving { return }
      _ = @model.gone.swap_remove(member)
      @clients[Int(member)] = signed_in(member.label)
    }
    :pass_an_hour => {
      move_clock(1h)
      @model.hour += 1
    }
  }
}

fn Run.rename_topic(edit self, i: Int, name: Str) {
  holder = @model.names.find_where(it => it.lower_ascii() == name.lower_ascii()) else i
  is_fair = holder == i and @model.hour < @model.opening
  if tries(@circle.mo.client, @circle.renaming(@model.names[i], name), is_fair) {
    @model.names[i] = name
  }

  expect @circle.topic_names() == @model.names
}

fn Run.add_job(edit self, recipient: Member, writer: Member, due: Int) {
  if @model.current(recipient) is some(i) { @model.jobs[i].status = :replaced }
  id = @circle.case_of(player(@circle, recipient)).slot.assignment_id
    else panic("it was just assigned")
  @model.jobs.push(Job { id, recipient, topic: @model.topic(recipient), writer, due })
}

fn Run.add_posting(edit self, recipient: Member, due: Int) {
  id = @circle.open_call(player(@circle, recipient))
  @model.postings.push(Posting { id, recipient, topic: @model.topic(recipient), due })
}

fn Run.answer_call(edit self, step: Step, i: Int) {
  posting = copy @model.postings[i]
  if step is :take_call(member, _) {
    is_fair = not @model.gone.has(member)
      and @model.sees(member, posting)
      and @model.obstacles(member, posting).is_empty()
    if not tries(@clients[Int(member)], Server.volunteers.take_call(posting.id), is_fair) { return }
    @add_job(posting.recipient, member, posting.due)
  } else {
    withdrawing = Server.desk.withdraw_call(@circle.id, posting.id)
    if not tries(@circle.mo.client, withdrawing, posting.status is :open) { return }
  }

  @model.postings[i].status = :closed
}

fn Run.change_topic(edit self, recipient: Member, topic: Str) {
  if @model.gone.has(recipient) or @model.topic(recipient) == topic { return }
  client = copy @clients[Int(recipient)]
  was = client.send(Server.entries.mine(@circle.id))
  call = Server.entries.save(@circle.id, Edit.of(was, asking(topic, was.willing)))
  if tries(client, call, @model.current(recipient) is none and @model.hour < @model.opening) {
    @model.topics[Int(recipient)] = topic
  }
}

// Its recipient sends that job's story back, as if it were on their screen.
fn Run.send_back(edit self, i: Int) {
  Job { id, recipient, status, .. } = copy @model.jobs[i]
  story = tale("Tale {i}")
  seen = Seen.of(Version { assignment_id: id, title: story.title, body: story.body })
  is_fair =
    status is :delivered and @model.opening <= @model.hour and not @model.gone.has(recipient)
  if tries(@clients[Int(recipient)], Server.gifts.send_back(@circle.id, seen), is_fair) {
    @model.jobs[i].status = :sent_back
  }
}

fn Run.act_as_writer(edit self, step: Step, i: Int) {
  Job { id, recipient, writer, status, .. } = copy @model.jobs[i]
  (client, is_here) = (copy @clients[Int(writer)], not @model.gone.has(writer))
  match step {
    :deliver(_) => {
      change = Edit.of(
        if status is :delivered { some(tale("Tale {i}")) } else { none },
        some(tale("Tale {i}")),
      )
      if tries(
        client,
        Server.writing.deliver(id, change),
        is_here and status is :active | :delivered,
      ) {
        @model.jobs[i].status = :delivered
      }
    }
    :hand_back(_) => if tries(client, Server.writing.hand_back(id), is_here and status is :active) {
      @model.jobs[i].status = :handed_back
    }
    else => {
      is_fair = is_here
        and status is not :active | :delivered
        and not @model.was_sent_back(recipient, writer)
      if tries(client, Server.writing.offer_again(id), is_fair) and status is :handed_back {
        @model.jobs[i].status = :offered_again
      }
    }
  }
}

fn Run.compare_desks(self) {
  board = @circle.board()
  present = Member.all.filter(it => not @model.gone.has(it))
  expect board.writers.map(it => (it.name, (it.unfinished, it.dropped, it.delivered)))
    == present.map(it => (Text(it.label), @model.load(it)))
  expect board.cases.size == present.count(it => it is not :di)
  for case in board.cases {
    recipient = present.first_where(it => it.label == case.recipient) else panic("they've left")
    expect case.standing == @model.standing(recipient) and case.call == @model.last_call(recipient)
    expect case.topic_name == @model.name_of(@model.topic(recipient))
    if case.standing is :writing | :delivered { continue }
    ranked =
      present.filter(it => @model.could_write(it, recipient)).sorted_by(it => @model.load(it))
    expect case.shortlist.map(it => it.name) == ranked.map(it => Text(it.label))
    expect case.willing_count == ranked.size
  }
}

fn Run.compare_calls(self) {
  if @model.postings.is_empty() { return }
  for member in Member.all.filter(it => not @model.gone.has(it)) {
    seen = @model.postings
      .filter(it => @model.sees(member, it))
      .sorted_by(it => (it.due, @model.name_of(it.topic), it.id[..]))
    expect @clients[Int(member)].send(Server.volunteers.open_calls(@circle.id))
        .map(it => (it.id, it.topic, it.due, it.obstacles))
      == seen.map(it => (it.id, @model.name_of(it.topic), at(it.due), @model.obstacles(member, it)))
  }
}

fn Run.compare_gifts(self) {
  for member in Member.all.filter(it => not @model.gone.has(it)) {
    opening = Server.gifts.open(@circle.id)
    if @model.opening <= @model.hour
        and @model.current(member) is some(i)
        and @model.jobs[i].status is :delivered {
      gift = @clients[Int(member)].send(opening)
      expect gift.title == "Tale {i}" and gift.writer == @model.jobs[i].writer.label
    } else {
      expect @clients[Int(member)].send(opening) fails e and e.kind is :not_found
    }
  }
}

// A writer can read just what they delivered, even if it was sent back.
fn Run.compare_manuscripts(self) {
  for i, job in @model.jobs {
    if @model.gone.has(job.writer) { continue }
    expect @clients[Int(job.writer)].send(Server.writing.manuscript(job.id))
      == (if job.status is :delivered | :sent_back { some(tale("Tale {i}")) } else { none })
  }
}

// A history starts with assignments to act on, and ends after any opening day.
fn play_history(steps: List<Step>) {
  play(() => {
    circle = gather(opening_day: 1)
    var run = Run { circle, clients: Member.all.map(it => player(circle, it).client) }
    first: List<Step> = [:assign(:ann, :bo, 2), :assign(:bo, :cy, 1)]
    for step in first + steps {
      run.take_step(step)
      run.model.close_calls()
      run.compare_desks()
      run.compare_calls()
    }

    run.compare_gifts()
    for _ in 0..5 { run.take_step(:pass_an_hour) }
    run.compare_gifts()
    run.compare_manuscripts()
  })
}

test "the server agrees with a plain model" (steps: Steps) with scenarios {
  set_time_limit(10m)
  play_history(steps)
}

// Few histories would get this far by themselves.
test "it agrees once there are stories to read and to send back" (steps: Steps) with scenarios {
  set_time_limit(10m)
  opening: List<Step> = [:deliver(0), :deliver(1), :move_opening(1), :pass_an_hour]
  play_history(opening + steps)
}

test "it agrees once every request has a call" (steps: Steps) with scenarios {
  set_time_limit(10m)
  opening: List<Step> = [
    :pass_an_hour,
    :hand_back(0),
    :ask_like(:cy, :ann),
    :call_for(:cy, 2),
    :call_for_all(3),
  ]

  play_history(opening + steps)
}

test "it agrees once a volunteer has handed back a call, and there are more" (steps: Steps)
    with scenarios {
  set_time_limit(10m)
  opening: List<Step> = [
    :pass_an_hour,
    :hand_back(0),
    :ask_like(:cy, :ann),
    :call_for(:cy, 3),
    :take_call(:di, 0),
    :hand_back(2),
    :offer_again(2),
    :call_for_all(3),
  ]

  play_history(opening + steps)
}

test "it agrees once two topics have swapped names, under a hand-back and calls" (steps: Steps)
    with scenarios {
  set_time_limit(10m)
  opening: List<Step> = [
    :hand_back(0),
    :call_for(:ann, 2),
    :call_for(:cy, 2),
    :rename_topic(0, 4),
    :rename_topic(2, 0),
    :rename_topic(0, 2),
  ]

  play_history(opening + steps)
}
