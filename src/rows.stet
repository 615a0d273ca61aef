// The rows that the server saves. state.stet has their tables.
import server/store
import ../share/texts { Note, Prose, Title, TopicId }
import ./topics { Topics }

// An exchange's id, and then a member's.
pub type Place = (Text, Text)

// A copy of what the screens need from someone's account. `role` is a rank.
pub data Account { email: Text, role: Int }

pub data Exchange { title: Title, guidelines: Note, topics: Topics, opens_at: Moment }

pub fn Exchange.has_opened(self, now: Moment) -> Bool { @opens_at <= now }

// The name of a topic that someone has asked for or ticked.
pub fn Exchange.topic_name(self, id: Str) -> Text {
  @topics.name_of(id) else panic("a topic that has been chosen stays")
}

// A moderator's place at an exchange's desk, from which they see who writes for whom.
pub data Seat { taken_at: Moment }

pub data Request { topic: TopicId, wishes: Note }

// Someone with no request only offers to write.
pub data Entry { request: Request? = none, willing: List<TopicId> = [] }

// Every topic that the entry names.
pub fn Entry.topics(self) -> List<TopicId> {
  claim every id: TopicId {
    result.has(id) == (@request?.topic == id or @willing.has(id))
  }

  var named = @willing
  if @request is some(request) { named.push(request.topic) }
  named
}

// A request's active writer. Each assignment has an id of its own, so a screen that was opened for
// an earlier one is never taken for this one.
pub data Assignment { id: Text, writer_id: Text, due: Moment }

pub data AssignmentIndexes { id: store.Index<Text>, writer: store.Index<Text> }

pub AssignmentIndexes is store.Indexes<Place, Assignment> {
  fn add_keys(edit self, _place: Place, assignment: Assignment) {
    @id.add_unique(assignment.id)
    @writer.add(assignment.writer_id)
  }
}

// A writer who handed a request back isn't suggested for it, until they've `offered_again`. One
// whose story was `sent_back` never writes for that recipient in that exchange again.
pub type HandoverReason = replaced | handed_back | offered_again | sent_back

// What's left of an assignment that ended. Its recipient may then ask for another topic, which
// makes a new request. A row with no topic is from an earlier release, and stands for any.
pub data Handover { place: Place, writer_id: Text, reason: HandoverReason, topic: TopicId? = none }

pub data HandoverIndexes { place: store.Index<Place>, writer: store.Index<Text> }

pub HandoverIndexes is store.Indexes<Text, Handover> {
  fn add_keys(edit self, _id: Text, handover: Handover) {
    @place.add(handover.place)
    @writer.add(handover.writer_id)
  }
}

// The desk's latest call for a volunteer to write one request. Nothing is saved when its deadline
// comes, so `closed_at` is when something else would have closed it, which may be later.
pub data Call { id: Text, due: Moment, closed_at: Moment? = none }

pub fn Call.is_open(self, now: Moment) -> Bool { @closed_at is none and now < @due }
pub fn Call.went_unanswered(self, now: Moment) -> Bool { @due <= (@closed_at else now) }

pub data CallIndexes { id: store.Index<Text> }

pub CallIndexes is store.Indexes<Place, Call> {
  fn add_keys(edit self, _place: Place, call: Call) { @id.add_unique(call.id) }
}

pub data Story { title: Title, body: Prose }
