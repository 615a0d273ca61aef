// The rows that the server saves. state.stet has their tables.
import ../share/texts { Note, Title, Topic }

// An exchange's id, and then a member's.
pub type Place = (Text, Text)

pub data Exchange { title: Title, guidelines: Note, topics: List<Topic>, opens_at: Moment }

pub fn Exchange.has_opened(self, now: Moment) -> Bool { @opens_at <= now }

// A moderator's place at an exchange's desk, from which they see who writes for whom.
pub data Seat { taken_at: Moment }
