fn pairs(topics: Topics) -> List<(Text, Text)> {
  topics.listed.map(it => (Text(it.id), Text(it.name)))
}

test "a name that a topic has means that topic, and a new topic takes no other's id" {
  topics = Topics { listed: [Topic { id: "Gosts", name: "Ghosts" }] }
  expect pairs(topics.relisted(["Gosts", "Ghosts", "Gosts+", "Heists"]))
    == [("Gosts+", "Gosts"), ("Gosts", "Ghosts"), ("Gosts++", "Gosts+"), ("Heists", "Heists")]
}

test "a removed topic keeps its id, and comes back under its last name" {
  without = Topics { listed: [Topic { id: "Gosts", name: "Ghosts" }] }.relisted(["Heists"])
  expect not without.has("Gosts") and without.name_of("Gosts") == "Ghosts"
  expect pairs(without.relisted(["Gosts"])) == [("Gosts+", "Gosts")]
  expect without.relisted(["Heists", "Ghosts"]) == Topics {
    listed: [
      Topic { id: "Heists", name: "Heists" },
      Topic { id: "Gosts", name: "Ghosts", revision: 1 },
    ],
  }
}
