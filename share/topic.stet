// One of an exchange's topics, as it's saved and as the page has it.
import unicode
import ./texts { TopicId, TopicName }

// `revision` goes up each time that it's renamed or removed, so that a screen which showed it
// earlier is known to be out of date, even if it has its name back.
pub data Topic { key id: TopicId, name: TopicName, revision: Int = 0 }

// The name that a moderator means by what they typed.
pub fn typed_name(typed: Str) -> Text { unicode.trim(typed) }
