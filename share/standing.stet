// How a request is getting on, as the server and the desk's page both speak of it.

// The most pressing come first.
pub type Standing =
  | overdue
  | writer_left
  | sent_back
  | handed_back
  | unassigned
  | writing
  | delivered

pub fn Standing.is_uncovered(self) -> Bool { self is not :writing | :delivered }

// It has had a writer, and is uncovered again. The desk lists these under "In need of rescue".
pub fn Standing.needs_rescue(self) -> Bool { @is_uncovered() and self is not :unassigned }

expect Standing.all.filter(it => it.needs_rescue())
  == [:overdue, :writer_left, :sent_back, :handed_back]
