// What the desk's screens share.
import avatar { Avatar }
import ../../share/standing { Standing }
import ../../src/rescue { Writer }

pub table standing_label(standing: Standing) -> Str {
  :overdue     => "Overdue"
  :writer_left => "Writer has left"
  :sent_back   => "Sent back"
  :handed_back => "Handed back"
  :unassigned  => "No writer yet"
  :writing     => "Being written"
  :delivered   => "Delivered"
}

table standing_tone(standing: Standing) -> Literal {
  :overdue or :writer_left or :sent_back or :handed_back => "danger"
  :unassigned => "warning"
  :writing    => "primary"
  :delivered  => "success"
}

pub view StandingBadge(standing: Standing) {
  <span class="badge {standing_tone(standing)}">{standing_label(standing)}</span>
}

// A writer's name, over the figures by which they're ranked.
pub view WriterSummary(writer: Writer) {
  <Avatar name={without_address(writer.name)} aria-hidden="true"/>
  <span class="writer">
    <strong>{writer.name}</strong>
    " "
    <small>
      "{writer.unfinished} unfinished"
      if writer.delivered > 0 { " · {writer.delivered} delivered" }
      if writer.dropped > 0 { " · {writer.dropped} dropped" }
      if not writer.has_request { " · in reserve" }
    </small>
  </span>
}

// The address after a shared name would give its bracket as an initial.
fn without_address(name: Str) -> Str {
  if name.has('@') { name.cut_last('(').0.trim() } else { name }
}

expect without_address("Ann (Jr) (ann@example.com)") == "Ann (Jr)"
expect without_address("Ann (Jr)") == "Ann (Jr)" and without_address("@ann") == "@ann"
