// What people may type. A form shows the message that follows each `where`.

pub type Title = Text
  where not it.is_blank() and it.char_count() <= 100, "Enter a title of up to 100 characters."

pub type Note = Text where it.char_count() <= 2_000, "Keep this to 2,000 characters."

pub type TopicName = Text
  where not it.is_blank() and it.char_count() <= 40, "Keep each topic to 40 characters."

// This often reads like the topic's name, but stays when that changes, so never show it.
pub type TopicId = Text where not it.is_blank(), "Choose a topic."

pub type Prose = Text
  where not it.is_blank() and it.char_count() <= 150_000,
    "Paste in a story of up to 150,000 characters."
