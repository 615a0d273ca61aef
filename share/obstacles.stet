// What can stop a member from taking a call that they see. The page and a refusal say the same.

pub table Obstacle | message: Str {
  unticked         | "You haven't ticked this topic."
  overdue          | "You have a story overdue in this exchange."
  too_busy         | "You have two or more unfinished stories in this exchange."
  hand_backs       | "Your hand-backs are in the way. With any unfinished stories, they come to two or more in this exchange."
}
