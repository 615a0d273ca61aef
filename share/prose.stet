// Measures of a story.

const words_a_minute = 230

pub fn word_count(text: Str) -> Int { text.words().list().size }

// As in "1,200 words, about 6 minutes".
pub fn length(text: Str) -> Text {
  words = word_count(text)
  minutes = words.ceil_div(words_a_minute)
  "{words.with_noun("word", "words")}, about {minutes.with_noun("minute", "minutes")}"
}

expect word_count("") == 0 and word_count("  It was\ndark.\n\nThe  end. ") == 5
expect length("Boo!") == "1 word, about 1 minute"
expect length("la ".repeat(1_200)) == "1,200 words, about 6 minutes"
