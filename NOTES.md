# Notes

## Open questions about the spec
- **Should the desk be able to undo a delivery?** It can't today. A writer who delivers one word, or something hurtful, has covered that request for good: the desk can't read the story or replace them, even once they're disabled. A writer can also overwrite a story after it has been read. The alternative is to let the recipient send it back for rescue.
- **Should anyone be able to join?** They can today. A stranger who ticks every topic has no unfinished assignments, so is suggested ahead of busier members. A moderator can also ask for a story from a second account, and see its writer at their own desk. Allowing only invitations stops the first, but not the second.
- **Should names be unique?** They aren't. Anyone can take another's name, and the desk can't tell the two apart.
- **Who takes over a desk whose moderators have all been disabled or demoted?** Any moderator with no request in it may, but nobody is told, and it still says that they run it. If every moderator has a request there, an admin has to appoint another. The alternative is to refuse to remove a desk's last moderator.
- **Does a hand-back refuse the topic, or the person?** The topic. If the recipient asks for another, the same writer can be suggested for it, but not if they only change their note.
- **May a moderator receive a story?** Not in an exchange that they run. Hiding their own row wouldn't be enough, since they could find their writer by elimination. They may still write in it, and they're an ordinary member of any exchange that others run.
- **Which unfinished assignments count?** All those in the same exchange, even for a recipient who has left, since the writer still holds it. Counting other exchanges would give a moderator clues about who is writing for them there.
- **May a writer deliver after the deadline?** Yes, until they're replaced. A late story is better than none.
- **When does opening day begin?** At a date and time that the moderator picks. It's the same instant for everyone, and is shown in each person's time zone. So are deadlines.
- **Does a story for someone who has left hold up opening day?** Yes, since they may be enabled again. The desk doesn't list them, so to move opening day ahead of that deadline, a moderator has to enable them, move it, and disable them again. They can sign in meanwhile, and if they're a moderator or an admin, only an admin can do it. The alternative is to let the desk end that assignment.
- **Who else may read a story?** Nobody but its writer and its recipient, even after opening day.

## Rules that always hold
Who may see and do what:
- A **visitor** can only join, sign in or reset a password.
- A **member** sees every exchange, their own entry, their own assignments, and from opening day the story that was written for them.
- A **moderator** can also start an exchange, join the desk of one in which they have no request, and invite or disable members. Only those at an exchange's desk see its requests and who writes for whom, and only they change it, assign writers and set deadlines.
- An **admin** is a moderator who also gives out roles. That shows them no more of any exchange.

The surprise:
- Nobody sees their story, or learns who is writing it, before opening day.
- Nobody at an exchange's desk has a request in it, and nobody leaves a desk.
- A new opening day is in the future, and an exchange that has opened stays open.

Writers:
- Each recipient has at most one active writer.
- Only the active writer can deliver or revise a story. A replaced writer can't, even from an old screen.
- An assignment that has ended is never active again, and its record is never removed.
- A writer who handed a request back isn't suggested for it or assigned to it until they offer again.
- Nobody is suggested for, or assigned to, their own request or a topic that they didn't tick.
- Substitutes with the fewest unfinished assignments are suggested first.
- A new deadline is in the future. Until opening day, no unfinished story is due after it, whichever of the two is moved.
- Once a deadline passes with no story, the recipient is listed as uncovered.
- A delivered story is never removed, and its writer is never replaced.

Requests:
- Only a member can change their own request and ticks.
- A request doesn't change, and isn't withdrawn, while it has a writer.

## Other rules that a user would notice
- An exchange has 1 to 40 topics. One that someone has asked for or ticked can't be removed.
- Each entry has at least one tick and at most one request. Someone with no request is in reserve.
- If a request is locked or a topic is removed while a member's entry form is open, their changes to that part are dropped, and the rest can still be saved.
- Unticking a topic doesn't end an assignment on it. A writer can't withdraw while they have an unfinished one.
- Before opening day a recipient is told whether their request has a writer, but not whether the story has come.
- A writer can hand back an undelivered request, which is uncovered at once. If its recipient then asks for another topic, that's a new request, which the same writer can be given. A new note on the same topic isn't one.
- A replaced writer can be suggested again. That's a new assignment, and their old screen still can't deliver.
- Among substitutes with equally few unfinished assignments, those who have dropped fewest come first, then those who have delivered fewest, and then it goes by name. Each assignment that was handed back or replaced counts as dropped, even if its request has since gone.
- After opening day there are no new requests, but people can still offer to write, and rescues go on with later deadlines. A late story can be read as soon as it comes.
- A story is plain text of up to 150,000 characters. Its writer can revise it at any time, even after opening day.
- A disabled member isn't listed or suggested, and their undelivered assignments are uncovered at once. Enabling them undoes that.
- "Match them up" proposes one request for each member who has asked for a story and has never had an assignment, covering as many as it can. It leaves the reserve alone, and nothing is saved until a moderator accepts.
- A writer is mailed when they're assigned or replaced, and when their deadline moves. Nobody is mailed when a deadline passes, so moderators have to look at the desk.
