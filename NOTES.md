# Notes

## Open questions about the spec
None.

## Rules that always hold
Who may see and do what:
- A **visitor** can only join, sign in or reset a password. Anyone may join, even though an idle stranger is then suggested ahead of busier members.
- A **member** sees every exchange, their own entry, their own assignments, the open calls that they may see, and from opening day the story that was written for them.
- A **moderator** can also start an exchange, join the desk of one in which they have no request, and invite or disable members. Only those at an exchange's desk see its requests, apart from what a call shows, and who writes for whom. Only they change it, assign writers, set deadlines, and post or withdraw calls.
- An **admin** is a moderator who also gives out roles. That shows them no more of any exchange.
- Only its writer and its recipient may read a story, even after opening day. Once it's sent back, only its writer may.
- Only moderators and admins are shown email addresses.

The surprise:
- Nobody sees their story, or learns who is writing it, before opening day.
- Before opening day, trying to send a story back tells the recipient nothing about whether it has come or who is writing it.
- Nobody at an exchange's desk has a request in it, and nobody leaves a desk, even if they're demoted. A moderator may still write in an exchange that they run, and is an ordinary member of any other. This goes by account, so a second account gets round it.
- A new opening day is in the future, and an exchange that has opened stays open.

Writers:
- Each recipient has at most one active writer.
- Only the active writer can deliver or revise a story. A replaced writer can't, even from an old screen.
- An assignment that has ended is never active again, and its record is never removed.
- A writer who handed a request back isn't suggested for it or assigned to it until they offer again.
- Nobody is suggested for, or assigned to, their own request or a topic that they didn't tick.
- Substitutes with the fewest unfinished assignments are suggested first.
- A new deadline is in the future. Until opening day, no unfinished story or open call is due after it, whichever of the two is moved.
- A deadline that's saved is the one that the moderator typed, or saw and accepted.
- Once a deadline passes with no story, the recipient is listed as uncovered.
- A delivered story stays with its recipient, and its writer isn't replaced, unless that recipient sends it back from opening day on. Nobody else can send it back, and that can't be undone.
- A writer whose story was sent back can never again put a story in front of that recipient in that exchange. They aren't suggested or assigned, and can't deliver, revise or offer again.

Calls for volunteers:
- Nobody becomes a writer except by the desk, or by taking an open call that they may take. A call is taken once at most.
- Nobody takes a call once their unfinished stories and hand-backs in that exchange come to two, or while they have a story overdue there. The desk's own assigning has no such limit.
- A hand-back counts for good, even if its writer offers again or enters afresh, and whether the desk or a call gave them the request. Being replaced or having a story sent back doesn't count.
- A recipient is never told of a call for their own request, by any list, count, letter or refusal, and a call never says whose request it is, or who had it.
- A call is also hidden from its request's present writer, from anyone who handed it back and hasn't offered again, and from anyone whose story that recipient sent back in that exchange. Taking one that's closed, hidden or unknown gets the same refusal, "That call has closed".
- Only an uncovered request has an open call, and it has one at most. A call isn't cover.
- A call closes for good when it's taken or withdrawn, when its deadline comes, when its request is covered in any way, changed or withdrawn, or when its recipient is disabled. A new call is a different one.

Requests:
- Only a member can change their own request and ticks.
- A request doesn't change, and isn't withdrawn, while it has a writer.

Topics:
- Only a moderator at its desk renames an exchange's topic, and only before opening day.
- A renamed topic is the same topic, so nobody has to enter again. Every request, tick, hand-back and call stays with it, and none passes to a topic that later takes its old name.
- Saving Settings only adds and removes the topics that the moderator added and removed, so it never undoes a rename.
- No two topics in an exchange share a name, capitals aside.

## Other rules that a user would notice
- Opening day begins at a date and time that the moderator picks. It's the same instant for everyone, and is shown in each person's time zone. So are deadlines.
- A deadline stays as it was typed, or as it was first suggested, for as long as its dialog is open, even through a shuffle or a change of opening day.
- "Move the deadline" and "Give more time" say what the present deadline is. They start from it if it's still to come, and follow someone else's move until something is typed. Setting the deadline that a story already has changes nothing and mails nobody, and is refused if it has passed.
- An unfinished story for someone who has left still holds up an earlier opening day. A moderator has to enable them, move its deadline, and disable them again. If they're a moderator or an admin, only an admin can.
- "Run by" names those at the desk who are enabled and are still moderators or admins. If there are none, the exchange's page and its card say "Nobody is running this exchange". Any moderator with no request in it may join the desk, and if there's no such moderator, an admin has to appoint one.
- Names needn't be unique. The desk shows an address beside a name that any other account has, capitals aside, even an account that's disabled, only invited or not in that exchange. It does so too for a name with both "(" and "@" in it, which could pass for another's name and address. "Run by" is for everyone, so it never has addresses. Names that only look alike, as with a doubled space, count as different, and get no address.
- The desk and its dialogs fit a screen 390 pixels wide, whatever the names and addresses. Long ones wrap, and one that can't, such as a chain of joined emoji, is cut off.
- An exchange has 1 to 40 topics. One that someone has asked for or ticked can't be removed. Adding a removed topic's last name again brings that topic back, with any hand-backs on it.
- A comma or a semicolon in the Topics field ends a topic, as Enter does. Topics that haven't been saved are lost on a reload or on leaving the screen, with no notice.
- Any topic can be renamed in Settings, to 1 to 40 characters once trimmed. It keeps its place, and its new name shows wherever the old one did, in that exchange only. Wishes, guidelines and stories keep their own words, and nobody is mailed.
- A rename is refused if that topic has been renamed or removed since the moderator began, even if it has its name back by then. A change to any other topic doesn't stop it.
- An entry form that's open during a rename keeps its choices, under the new name. An open "Match them up" that shows that topic stops the next press once to point out the change.
- Unsaved Settings show any change to the topics beside the moderator's own, and it doesn't stop their save. A topic that they removed goes even if it has been renamed since, and a name that they added counts once even if a topic has taken it since. If they've edited the list, their order stands, and topics that others have added come last.
- Each entry has at least one tick and at most one request. Someone with no request is in reserve.
- If a request is locked or a topic is removed while a member's entry form is open, their changes to that part are dropped, and the rest can still be saved.
- Unticking a topic doesn't end an assignment on it. A writer can't withdraw while they have an unfinished one.
- Withdrawing a request from opening day on is final, since there are no new requests then. The page doesn't warn of that.
- Before opening day a recipient is told whether their request has a writer, but not whether the story has come.
- A writer can hand back an undelivered request, which is uncovered at once. If its recipient then asks for another topic, that's a new request, which the same writer can be given. A new note on the same topic isn't one.
- A writer may deliver after the deadline, until they're replaced.
- A recipient confirms before they send a story back. That's refused if its title or text is no longer what their screen shows, or if it's now another writer's. So a writer who keeps revising can stop it, until they're disabled.
- Sending a story back ends its assignment, and the request is uncovered at once. The desk lists it as "Sent back" until it has another writer. The recipient is told that it's with the moderators until a substitute's story comes, which they may send back too.
- A replaced writer can be suggested again. That's a new assignment, and their old screen still can't deliver.
- A writer's counts are of their assignments in the same exchange, even for a recipient who has left. Counting other exchanges would give a moderator clues about who is writing for them there.
- Among substitutes with equally few unfinished assignments, those who have dropped fewest come first, then those who have delivered fewest, and then it goes by name. Each assignment that was handed back, replaced or sent back counts as dropped and not as delivered, even if its request has since gone.
- After opening day there are no new requests, but people can still offer to write, and rescues go on with later deadlines. A late story can be read as soon as it comes.
- A story is plain text of up to 150,000 characters. Its writer can revise it until it's sent back, even after opening day and after it has been read, and the earlier text isn't kept.
- Any text counts as a delivered story, so a placeholder covers a request until its recipient sends it back.
- A story carries its writer's present name, with no address. So a writer who takes another member's name seems to be that member.
- A disabled member isn't listed or suggested, and their undelivered assignments are uncovered at once. Enabling them undoes that.
- A dialog in Requests closes, and its choices are lost, if its row moves to another page of the table.
- "Match them up" proposes one request for each member who has asked for a story and has never had an assignment, covering as many as it can. It leaves the reserve alone, and nothing is saved until a moderator accepts.
- "Call for all" posts a call for each request under "In need of rescue" that has none, with one deadline. It's refused, and posts nothing, if those aren't the requests that the screen showed. A request that has never had a writer only gets a call by itself.
- A call shows its topic, wishes and deadline, and the entry form warns of that. It shows the wishes whenever they were written, even before there was a warning. Calls are listed by deadline, and then by topic and wishes, since the order of posting would hint at whose they are. Members with no entry see them too, and so does the desk.
- To take a call, a member has to have ticked its topic, and confirms first. The page lists all that's in the way. They become its writer with the call's deadline, and both writers are mailed as if the desk had done it.
- A newcomer may take a call at once, though that replaces an overdue writer and shows them the recipient's name. A circle that minds can allow only invitations.
- An unfinished or overdue story for someone who has left still counts against taking a call.
- Enabling a writer who still has time covers their request, and so closes its call. Moving the deadline of a writer who has left doesn't.
- Any moderator can close a call by disabling its recipient and enabling them again, and so learn whose it was. The desk shows no sign of that.
- The desk says that a request's last call went unanswered if its deadline came while it was open. It says so whenever that request is uncovered, until there's a new call or its recipient asks for another topic.
- Each member who could take any of a posting's calls at that moment gets one letter, which doesn't say how many there are. Nobody is mailed if they can only take a call later, or when one closes.
- A writer is mailed when they're assigned or replaced, when their deadline moves, and when their story is sent back, unless they're disabled. A letter names nobody. Moderators aren't mailed when a deadline passes or a story is sent back, so they have to look at the desk.
- A letter that can't be sent is tried for three days, and is then given up. The desk shows no sign of that.
