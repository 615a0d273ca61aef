fn pairs(topics: Topics) -> List<(Text, Text)> {
  topics.listed.map(it => (Text(it.id), Text(it.name)))
}

// The topics once a moderator has edited their list to read like this, and saved it.
fn relisted(topics: Topics, names: [Text]) -> Topics {
  topics.changed(TopicChanges {}.edited(topics.listed, names))
}

test "there are 1 to 40 topics, whose names differ and aren't too long" {
  expect named([]) fails e and e.message == "List from 1 to 40 topics."
  expect named(["Ghosts", "ghosts "]) fails e and e.message.contains("is listed twice")
  expect named(["a".repeat(41)]) fails e and e.message.contains("1 to 40 characters")
}

test "a name that a topic has means that topic, and a new topic takes no other's id" {
  topics = Topics { listed: [Topic { id: "Gosts", name: "Ghosts" }] }
  expect pairs(relisted(topics, ["Gosts", "Ghosts", "Gosts+", "Heists"]))
    == [("Gosts+", "Gosts"), ("Gosts", "Ghosts"), ("Gosts++", "Gosts+"), ("Heists", "Heists")]
}

test "a removed topic keeps its id, and comes back under its last name" {
  without = relisted(Topics { listed: [Topic { id: "Gosts", name: "Ghosts" }] }, ["Heists"])
  expect not without.has("Gosts") and without.name_of("Gosts") == "Ghosts"
  expect pairs(relisted(without, ["Gosts"])) == [("Gosts+", "Gosts")]
  expect relisted(without, ["Heists", "Ghosts"]) == Topics {
    listed: [
      Topic { id: "Heists", name: "Heists" },
      Topic { id: "Gosts", name: "Ghosts", revision: 1 },
    ],
  }
}
