# Notes

## Open questions about the spec
None.

## Rules that always hold

### Who may see and do what
- A **visitor** can only join, sign in or reset a password.
- A **member** sees every exchange, their own entry and assignments, the open calls that they may see, and from opening day the story that was written for them. Only they can change their entry.
- A **moderator** can also start an exchange, join the desk of one in which they have no request, and invite or disable members. Only those at an exchange's desk see who writes for whom, and its requests, apart from what a writer or a call is shown. Only they change it, assign writers, set deadlines, and post or withdraw calls.
- An **admin** is a moderator who also gives out roles. That shows them no more of any exchange.
- Only its writer and its recipient may ever read a story. Only moderators and admins are shown email addresses.

### The surprise
- Before opening day, nothing that a recipient does shows them their story, its writer or whether it has come. They're only told whether they have a writer.
- A recipient is never told of a call for their own request, by any list, count, letter or refusal. A call never says whose request it is, or who had it.
- Nobody at an exchange's desk has a request in it, though they may write in it. Nobody leaves a desk, even if they're demoted.
- A new opening day is in the future, and an exchange that has opened stays open.

### Assignments
- Each recipient has at most one active writer, who alone can deliver or revise their story. A replaced writer can't, even from an old screen.
- An assignment that has ended is never active again, and its record is never removed.
- Nobody is suggested for, or assigned to, their own request or a topic that they didn't tick. Those with the fewest unfinished assignments are suggested first.
- A request doesn't change, and isn't withdrawn, while it has a writer.
- **Deadlines.** A deadline is saved as the moderator typed it, or saw and accepted it, whatever changed while its dialog was open. It has to be in the future. Until opening day, no unfinished story or open call is due after that day, whichever of the two is moved. Once a deadline passes with no story, its recipient is listed as uncovered.
- **Hand-backs.** A writer can hand back an undelivered request, which is uncovered at once. Until they offer again, they aren't suggested for it, assigned to it or shown its call. It's the same request if its wishes change, and a new one if its recipient asks for another topic.
- **Sending back.** A delivered story keeps its recipient and its writer, unless that recipient sends it back, which they can from opening day on. That ends the assignment for good, the request is uncovered at once, and only its writer can still read the story. In that exchange, that writer is never again suggested for that recipient, assigned to them or shown their call, and can't deliver to them or offer again.

### Calls for volunteers
- Nobody becomes a writer except by the desk, or by taking an open call.
- Only an uncovered request has an open call, and it has one at most. A call isn't cover.
- A call closes for good when it's taken or withdrawn, when its deadline comes, when its request is covered in any way, changed or withdrawn, or when its recipient is disabled. A new call is a different one.
- A call is hidden from its request's present writer too. Taking one that's closed, hidden or unknown gets the same refusal, "That call has closed".
- Nobody takes a call while they have a story overdue in that exchange, or once their unfinished stories and hand-backs there come to two. A hand-back counts for good, however they came by the request, and even if they offer again or enter afresh. Being replaced or having a story sent back doesn't count. The desk's own assigning has no such limit.

### Topics
- No two topics in an exchange share a name, capitals aside. Topics only change before opening day.
- A renamed topic is the same topic. Every request, tick, hand-back and call stays with it, and none passes to a topic that later takes its old name.
- Saving Settings only adds and removes the topics that the moderator added and removed, so it never undoes a rename.

## Other rules that a user would notice

### People and names
- Anyone may join, and may take a call at once. So an idle stranger is suggested ahead of busier members, and can replace an overdue writer and learn the recipient's name.
- "Run by" names those at the desk who are enabled and are still moderators or admins. If there are none, the exchange's page and its card say "Nobody is running this exchange". If no moderator is free to join its desk, an admin has to appoint one.
- Names needn't be unique. The desk shows an address beside a name that any other account has, capitals aside, even one that's disabled, only invited or not in that exchange. It does so too for a name with both "(" and "@" in it. Names that only look alike, as with a doubled space, count as different, and so do topics.
- "Run by" and a story show a present name and no address, so a writer who takes another member's name seems to be that member.
- A disabled member isn't listed or suggested, and their undelivered assignments are uncovered at once. Enabling them undoes that, and so closes the call for a story that they still have time to write. Moving their deadline while they're disabled doesn't close it.
- An unfinished story for a disabled member still counts against its writer's taking a call, and still holds up an earlier opening day. A moderator has to enable them, move its deadline, and disable them again. If they're a moderator or an admin, only an admin can.

### Dates
- Opening day and each deadline are a date and time that a moderator picks. Each is the same instant for everyone, and is shown in each person's time zone.
- "Move the deadline" and "Give more time" say what the present deadline is. They start from it if it's still to come, and follow someone else's move until something is typed. Setting the same deadline changes nothing and mails nobody, and is refused if it has passed.
- After opening day there are no new requests, so withdrawing one is then final, and the page doesn't warn of that. People can still offer to write, rescues go on with later deadlines, and a late story can be read as soon as it comes.

### Topics
- An exchange has 1 to 40 topics, whose names have 1 to 40 characters once they're trimmed. A comma or a semicolon in the Topics field ends a topic, as Enter does.
- A topic that someone has asked for or ticked can't be removed. Adding a removed topic's last name again brings that topic back, with any hand-backs on it.
- A topic that's renamed in Settings keeps its place, and its new name shows wherever that exchange showed the old one. An open entry form keeps its choices, and an open "Match them up" that shows the topic stops the next press once. A rename is refused if that topic has been renamed or removed since the moderator began, even if it has its name back.
- Unsaved topics are shown together with anyone else's changes, which don't stop the save. One that the moderator removed goes even if it has been renamed since, and a name that they added counts once even if a topic has taken it since. If they've edited the list, their order stands, and what others have added comes last. Unsaved topics are lost on a reload or on leaving the screen, with no notice.

### Entries
- Each entry has at least one tick and at most one request. Someone with no request is in reserve.
- If a request is locked or a topic is removed while a member's entry form is open, their changes to that part are dropped, and the rest can still be saved.
- Unticking a topic doesn't end an assignment on it. A writer can't withdraw while they have an unfinished one.

### Stories
- A story is plain text of up to 150,000 characters. Any text counts as delivered, so a placeholder covers a request until it's sent back.
- A writer may deliver after the deadline, until they're replaced. They can revise a story until it's sent back, even after it has been read, and the earlier text isn't kept.
- A recipient confirms before they send a story back. That's refused if its title, text or writer is no longer what their screen shows, so a writer who keeps revising can stop it, until they're disabled. The desk then lists the request as "Sent back" until it has another writer. The recipient is told that it's with the moderators until a substitute's story comes, which they may send back too.

### The desk
- A writer's counts are of their assignments in the same exchange, even for a recipient who has left. Counting other exchanges would give a moderator clues about who is writing for them there. An assignment that was handed back, replaced or sent back counts as dropped and not as delivered, even if its request has since gone.
- Among substitutes with equally few unfinished assignments, those who have dropped fewest come first, then those who have delivered fewest, and then it goes by name. A replaced writer can be suggested again, for a new assignment.
- "Match them up" proposes one request for each member who has asked for a story and has never had an assignment, covering as many as it can. It leaves the reserve alone, and nothing is saved until a moderator accepts.
- A dialog in Requests closes, and its choices are lost, if its row moves to another page of the table.
- The desk and its dialogs fit a screen 390 pixels wide. Long names and addresses wrap, and one that can't, such as a chain of joined emoji, is cut off.

### Calls for volunteers
- "Call for all" posts a call for each request under "In need of rescue" that has none, with one deadline. It posts nothing if those aren't the requests that the screen showed. A request that has never had a writer only gets a call by itself.
- A call shows its topic, wishes and deadline, even to the desk and to members with no entry. The entry form warns of that, though some wishes may be older than the warning. Calls are listed by deadline, and then by topic and wishes, since the order of posting would hint at whose they are.
- The page lists all that's in the way of taking a call, such as an unticked topic. A member confirms, and becomes its writer with the call's deadline.
- The desk says that a request's last call went unanswered if its deadline came while it was open. It says so whenever that request is uncovered, until there's a new call or its recipient asks for another topic.
- Any moderator can close a call by disabling its recipient and enabling them again, and so learn whose it was. The desk shows no sign of that.

### Letters
- A writer who isn't disabled is mailed when they're assigned or replaced, by the desk or through a call, when their deadline moves, and when their story is sent back. A letter names nobody.
- Each member who could take any of a posting's calls at that moment gets one letter, which doesn't say how many there are.
- There are no other letters about an exchange. So moderators have to look at the desk to learn that a request is uncovered, and nobody is told of a rename, of a call that has closed, or of one that they can only take later.
- A letter that can't be sent is tried for three days, and is then given up. The desk shows no sign of that.
