// The rows that the server saves. state.stet has their tables.
import ../share/texts { Note, Title, Topic }

pub data Exchange { title: Title, guidelines: Note, topics: List<Topic>, opens_at: Moment }

pub fn Exchange.has_opened(self, now: Moment) -> Bool { @opens_at <= now }
