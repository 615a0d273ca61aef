// Small views that several screens share.
import locale
import widgets/relative_time { RelativeTime }
import ../../share/topic { Topic }
import ../../src/exchanges { Overview }

pub view OpeningDay(exchange: Overview) {
  live opens_at = exchange.setup.opens_at

  if exchange.has_opened {
    "Opened {locale.moment_date(@opens_at, :long)}"
  } else {
    "Opens {locale.date_time(@opens_at, :long)} (" <RelativeTime at={@opens_at}/> ")"
  }
}

pub view NobodyRunning() {
  <strong class="danger">"Nobody is running this exchange"</strong>
}

pub fn topic_names(topics: [Topic], ids: [Text]) -> List<Text> {
  ids.filter_map(id => topics.first_where(it => it.id == id)?.name)
}

pub view TopicBadge(topic: Str) { <span class="badge topic">{topic}</span> }

pub view TopicBadges(topics: [Text]) {
  <div class="badges">
    for topic in topics { <TopicBadge topic={topic}/> }
  </div>
}

// What a recipient has told their writer.
pub view Wishes(text: Str) {
  if not text.is_blank() { <blockquote class="wishes">{text}</blockquote> }
}
