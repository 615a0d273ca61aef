// Who will be left without a story, and who could step in. These rules work on plain values,
// and know topics by their ids.
import ../share/obstacles { Obstacle }
import ../share/standing { Standing }
import ./rows { HandoverReason }

// What's known about a request that has a writer.
pub data Progress { due: Moment, is_delivered: Bool, has_writer_left: Bool }

// `last_ending` is how the request's last assignment ended, if any has.
pub fn standing(progress: Progress?, last_ending: HandoverReason?, now: Moment) -> Standing {
  // A recipient is only covered by a story, or by a writer who is still here and still has time.
  claim (result is :writing | :delivered)
    == (progress is some(it) and (it.is_delivered or (now < it.due and not it.has_writer_left)))

  current = progress else return match last_ending {
    none => :unassigned
    some(:sent_back) => :sent_back
    some(_) => :handed_back
  }

  if current.is_delivered { return :delivered }
  if current.has_writer_left { return :writer_left }
  if current.due <= now { :overdue } else { :writing }
}

// Someone who has ticked topics in an exchange, with counts of their assignments in it. `dropped`
// are those that they handed back, in which they were replaced, or whose story was sent back.
pub data Writer {
  key id: Text,
  name: Text,
  willing: List<Text>,
  has_request: Bool = true,
  unfinished: Int = 0,
  delivered: Int = 0,
  dropped: Int = 0,
}

// A request to find a writer for. `passed_over` has its present writer, and any who handed it back
// or whose story was sent back.
pub data Need { recipient_id: Text, topic: Text, passed_over: List<Text> = [] }

pub fn Writer.can_take(self, need: Need) -> Bool {
  @id != need.recipient_id and @willing.has(need.topic) and not need.passed_over.has(@id)
}

// Of those with equally few unfinished, it favors whoever has dropped fewest, and then whoever has
// written fewest.
pub fn suggest(writers: [Writer], need: Need) -> List<Writer> {
  // Nobody is suggested for their own request, or for a topic that they didn't tick.
  claim every writer in result {
    writer.id != need.recipient_id and writer.willing.has(need.topic)
  }

  // Those with the fewest unfinished assignments come first.
  claim every i in 1..result.size { result[i - 1].unfinished <= result[i].unfinished }

  // Nobody goes without a story because a willing writer was overlooked.
  claim is_permutation(result, writers.filter(it => {
    it.willing.has(need.topic) and it.id != need.recipient_id and not need.passed_over.has(it.id)
  }))

  // Nobody is suggested twice.
  claim if writers.all_distinct(it => it.id) { result.all_distinct(it => it.id) }

  willing = writers.filter(writer => writer.can_take(need))
  willing.sorted_by(writer => (writer.unfinished, writer.dropped, writer.delivered))
}

// Nobody takes a call once their unfinished stories and hand-backs come to this. An Obstacle says
// it in words, and the claims and the rule have their own 2, so that they'd catch a slip here.
const call_limit = 2

// A member's ticks and load in one exchange, which say whether they may take a call there.
pub data Readiness { willing: List<Text>, unfinished: Int, hand_backs: Size, is_overdue: Bool }

pub fn Readiness.obstacles(self, topic: Str) -> List<Obstacle> {
  claim result.is_empty()
    == (@willing.has(topic) and not @is_overdue and @unfinished + @hand_backs < 2)

  var found = List<Obstacle>()
  if not @willing.has(topic) { found.push(:unticked) }
  if @is_overdue { found.push(:overdue) }
  if @unfinished >= call_limit { found.push(:too_busy) }
  if @hand_backs > 0 and @unfinished + @hand_backs >= call_limit { found.push(:hand_backs) }
  found
}
