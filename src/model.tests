// Plays generated histories on the server and on a plain model of NOTES.md. The rules only say what
// must be refused, so this is what shows that every fair request is accepted.
import calls { Edit, Seen }
import server/scenarios { TestClient, move_clock }
import ./account { signed_in }
import ./board { Slot }
import ./circle { Circle, Player, asking, gather, march, spring, tale }
import ./desk
import ./entries
import ./exchanges { Setup }
import ./gifts { Version }
import ./main { play }
import ./people
import ./rescue { Standing }
import ./writing

// These are the entries that `gather` makes.
table Member | label: Str | asks: Str | ticks: Str {
  ann        | "Ann"      | "Ghosts"  | "Ghosts Heists"
  bo         | "Bo"       | "Heists"  | "Ghosts Romance"
  cy         | "Cy"       | "Romance" | "Ghosts Heists"
  di         | "Di"       | "nothing" | "Ghosts"
}

// Hours since the scene began.
type Hour = Int where 0 <= it <= 5

fn at(hour: Int) -> Moment { march(1) + 1h * (hour - 3) }

// A number picks one of the assignments so far, which may well have ended.
type Step =
  | assign(recipient: Member, writer: Member, due: Hour)
  | move_deadline(recipient: Member, due: Hour)
  | move_opening(Hour)
  | ask_like(recipient: Member, other: Member)
  | deliver(u8)
  | hand_back(u8)
  | offer_again(u8)
  | send_back(u8)
  | leave_or_return(Member)
  | pass_an_hour

type Steps = List<Step> where it.size <= 24

type Status = active | delivered | replaced | handed_back | offered_again | sent_back

data Job {
  id: Text,
  recipient: Member,
  topic: Text,
  writer: Member,
  due: Int,
  status: Status = :active,
}

data Model {
  jobs: List<Job> = [],
  topics: List<Text> = Member.all.map(it => Text(it.asks)),
  gone: Set<Member> = Set(),
  hour: Int = 0,
  opening: Int = 3,
}

fn Model.topic(self, recipient: Member) -> Text { @topics[Int(recipient)] }

// The jobs for what they ask for now.
fn Model.jobs_for(self, recipient: Member) -> List<Job> {
  @jobs.filter(it => it.recipient == recipient and it.topic == @topic(recipient))
}

fn Model.current(self, recipient: Member) -> Int? {
  @jobs.find_where(it => it.recipient == recipient and it.status is :active | :delivered)
}

fn Model.allows(self, due: Int) -> Bool { due > @hour and (due <= @opening or @opening <= @hour) }

fn Model.standing(self, recipient: Member) -> Standing {
  job = copy @jobs_for(recipient).last() else return :unassigned
  match job.status {
    :delivered => :delivered
    :active if @gone.has(job.writer) => :writer_left
    :active => if job.due <= @hour { :overdue } else { :writing }
    :sent_back => :sent_back
    else => :handed_back
  }
}

fn Model.is_barred(self, writer: Member, recipient: Member) -> Bool {
  @jobs.any(it => it.writer == writer and it.recipient == recipient and it.status is :sent_back)
}

fn Model.could_write(self, writer: Member, recipient: Member) -> Bool {
  is_passed_over =
    @jobs_for(recipient).any(it => it.writer == writer and it.status is :active | :handed_back)

  writer != recipient
    and writer.ticks.contains(@topic(recipient))
    and not @gone.has(writer)
    and not is_passed_over
    and not @is_barred(writer, recipient)
}

// Their unfinished, dropped and delivered assignments.
fn Model.load(self, writer: Member) -> (Int, Int, Int) {
  own = @jobs.filter(it => it.writer == writer)
  (active, delivered) =
    (own.count(it => it.status is :active), own.count(it => it.status is :delivered))
  (active, own.size - active - delivered, delivered)
}

fn player(circle: Circle, member: Member) -> Player {
  match member {
    :ann => circle.ann
    :bo => circle.bo
    :cy => circle.cy
    :di => circle.di
  }
}

type Run { circle: Circle, clients: List<TestClient>, model: Model = Model {} }

fn Run.slot(self, recipient: Member) -> Seen<Slot> {
  job = @model.current(recipient).map(i => @model.jobs[i])
  recipient_id = player(@circle, recipient).id
  Seen.of(Slot {
    recipient_id,
    topic: @model.topic(recipient),
    assignment_id: job?.id,
    due: job.map(it => at(it.due)),
  })
}

// Sends the call, which has to be accepted if it's fair, and otherwise refused without a 500.
fn tries<T: Owned>(client: TestClient, call: calls.ExportCall<T>, is_fair: Bool) -> Bool {
  expect client.post_call(call).status() / 100 == (if is_fair { 2 } else { 4 })
  is_fair
}

fn Run.take_step(edit self, step: Step) {
  (mo, id) = (copy @circle.mo.client, copy @circle.id)
  match step {
    :assign(recipient, writer, due) => {
      is_open = @model.standing(recipient) is not :delivered and not @model.gone.has(recipient)
      call = Server.desk.assign(id, @slot(recipient), player(@circle, writer).id, at(due))
      if not tries(
        mo,
        call,
        is_open and @model.could_write(writer, recipient) and @model.allows(due),
      ) {
        return
      }

      if @model.current(recipient) is some(i) { @model.jobs[i].status = :replaced }
      new_id = @circle.case_of(player(@circle, recipient)).slot.assignment_id
        else panic("it was just assigned")
      @model.jobs.push(Job { id: new_id, recipient, topic: @model.topic(recipient), writer, due })
    }
    :move_deadline(recipient, due) => {
      i = @model.current(recipient) else return
      is_fair = @model.jobs[i].status is :active and @model.allows(due)
      if tries(mo, Server.desk.move_deadline(id, @slot(recipient), at(due)), is_fair) {
        @model.jobs[i].due = due
      }
    }
    :move_opening(hour) => {
      change = Edit.of(
        Setup { ..spring(), opens_at: at(@model.opening) },
        Setup { ..spring(), opens_at: at(hour) },
      )
      is_fair = @model.hour < min(hour, @model.opening)
        and not @model.jobs.any(it => it.status is :active and it.due > hour)
      if tries(mo, Server.exchanges.update(id, change), is_fair) { @model.opening = hour }
    }
    :ask_like(recipient, other) => if recipient is not :di and other is not :di {
      @change_topic(recipient, other.asks)
    }
    :deliver(pick) | :hand_back(pick) | :offer_again(pick) => if not @model.jobs.is_empty() {
      @act_as_writer(step, Int(pick) % @model.jobs.size)
    }
    :send_back(pick) => @send_back(Int(pick) % @model.jobs.size)
    :leave_or_return(member) => {
      is_leaving = @model.gone.add(member)
      mo.send(Server.people.set_disabled(player(@circle, member).id, is_leaving))
      if is_leaving { return }
      _ = @model.gone.swap_remove(member)
      @clients[Int(member)] = signed_in(member.label)
    }
    :pass_an_hour => {
      move_clock(1h)
      @model.hour += 1
    }
  }
}

fn Run.change_topic(edit self, recipient: Member, topic: Str) {
  if @model.gone.has(recipient) or @model.topic(recipient) == topic { return }
  client = copy @clients[Int(recipient)]
  was = client.send(Server.entries.mine(@circle.id))
  call = Server.entries.save(@circle.id, Edit.of(was, asking(topic, was.willing)))
  if tries(client, call, @model.current(recipient) is none and @model.hour < @model.opening) {
    @model.topics[Int(recipient)] = topic
  }
}

// Its recipient sends that job's story back, as if it were on their screen.
fn Run.send_back(edit self, i: Int) {
  Job { id, recipient, status, .. } = copy @model.jobs[i]
  story = tale("Tale {i}")
  seen = Seen.of(Version { assignment_id: id, title: story.title, body: story.body })
  is_fair =
    status is :delivered and @model.opening <= @model.hour and not @model.gone.has(recipient)
  if tries(@clients[Int(recipient)], Server.gifts.send_back(@circle.id, seen), is_fair) {
    @model.jobs[i].status = :sent_back
  }
}

fn Run.act_as_writer(edit self, step: Step, i: Int) {
  Job { id, recipient, writer, status, .. } = copy @model.jobs[i]
  (client, is_here) = (copy @clients[Int(writer)], not @model.gone.has(writer))
  match step {
    :deliver(_) => {
      change = Edit.of(
        if status is :delivered { some(tale("Tale {i}")) } else { none },
        some(tale("Tale {i}")),
      )
      if tries(
        client,
        Server.writing.deliver(id, change),
        is_here and status is :active | :delivered,
      ) {
        @model.jobs[i].status = :delivered
      }
    }
    :hand_back(_) => if tries(client, Server.writing.hand_back(id), is_here and status is :active) {
      @model.jobs[i].status = :handed_back
    }
    else => {
      is_fair =
        is_here and status is not :active | :delivered and not @model.is_barred(writer, recipient)
      if tries(client, Server.writing.offer_again(id), is_fair) and status is :handed_back {
        @model.jobs[i].status = :offered_again
      }
    }
  }
}

fn Run.compare_desks(self) {
  board = @circle.board()
  present = Member.all.filter(it => not @model.gone.has(it))
  expect board.writers.map(it => (it.name, (it.unfinished, it.dropped, it.delivered)))
    == present.map(it => (Text(it.label), @model.load(it)))
  expect board.cases.size == present.count(it => it is not :di)
  for case in board.cases {
    recipient = present.first_where(it => it.label == case.recipient) else panic("they've left")
    expect case.standing == @model.standing(recipient)
    if case.standing is :writing | :delivered { continue }
    ranked =
      present.filter(it => @model.could_write(it, recipient)).sorted_by(it => @model.load(it))
    expect case.shortlist.map(it => it.name) == ranked.map(it => Text(it.label))
    expect case.willing_count == ranked.size
  }
}

fn Run.compare_gifts(self) {
  for member in Member.all.filter(it => not @model.gone.has(it)) {
    opening = Server.gifts.open(@circle.id)
    if @model.opening <= @model.hour
        and @model.current(member) is some(i)
        and @model.jobs[i].status is :delivered {
      gift = @clients[Int(member)].send(opening)
      expect gift.title == "Tale {i}" and gift.writer == @model.jobs[i].writer.label
    } else {
      expect @clients[Int(member)].send(opening) fails e and e.kind is :not_found
    }
  }
}

// A writer can read just what they delivered, even if it was sent back.
fn Run.compare_manuscripts(self) {
  for i, job in @model.jobs {
    if @model.gone.has(job.writer) { continue }
    expect @clients[Int(job.writer)].send(Server.writing.manuscript(job.id))
      == (if job.status is :delivered | :sent_back { some(tale("Tale {i}")) } else { none })
  }
}

// A history starts with assignments to act on, and ends after any opening day.
fn play_history(steps: List<Step>) {
  play(() => {
    circle = gather(opening_day: 1)
    var run = Run { circle, clients: Member.all.map(it => player(circle, it).client) }
    first: List<Step> = [:assign(:ann, :bo, 2), :assign(:bo, :cy, 1)]
    for step in first + steps {
      run.take_step(step)
      run.compare_desks()
    }

    run.compare_gifts()
    for _ in 0..5 { run.take_step(:pass_an_hour) }
    run.compare_gifts()
    run.compare_manuscripts()
  })
}

test "the server agrees with a plain model" (steps: Steps) with scenarios {
  set_time_limit(10m)
  play_history(steps)
}

// Few histories would get this far by themselves.
test "it agrees once there are stories to read and to send back" (steps: Steps) with scenarios {
  set_time_limit(10m)
  opening: List<Step> = [:deliver(0), :deliver(1), :move_opening(1), :pass_an_hour]
  play_history(opening + steps)
}
