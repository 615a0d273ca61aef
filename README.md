# Story Exchange Rescue Desk

A writing circle's gift exchange. Members ask for a story on a topic, and tick the topics that they'd write. A moderator assigns writers and deadlines, one by one or all at once, writers paste in their stories, and recipients read them on opening day. When a deadline passes, a writer hands a request back or a recipient sends a story back, the rescue desk lists who is uncovered, beside the willing substitutes, with the least busy first. The desk can draft one, or post a call for volunteers, which the first willing member takes. Until opening day, it can rename a topic in Settings.

## Starting it

    ADMIN_EMAIL=you@example.com ADMIN_PASSWORD=… stet run --watch    # http://127.0.0.1:8081

Sign in as that admin and start an exchange. Others join with a code that's mailed to them, which `stet run` prints, or you can invite them from People. To allow only invitations, edit share/joining.stet. Admins give out roles, and can demote or disable each other. Whoever runs an exchange can't receive a story in it, so let moderators take turns. NOTES.md has the rules.

`stet prove` proves the claims, `stet test --scripts` runs the tests, slow/large_circle.sh tries circles of 2,500, and slow/upgrade.sh opens earlier releases' data. Those and `stet run --watch` need Node 22.15 or later.

## What's proved
The proofs take the store's word for its tables, and trust sign-in to say who is calling. They say nothing of a call that panics, or of the page.

**Every mutation keeps these rules,** including any that's added later (src/rules.stet):
- Only a request's active writer can save its story, which is saved in its recipient's name.
- A delivered story stays, and so does its writer, unless its recipient sends it back from opening day on. That ends its assignment, and its text is kept unchanged.
- A writer whose story was sent back is never again assigned to that recipient in that exchange, and never again saves a story for them there.
- Nobody is assigned their own request, a topic that they haven't ticked at the time, or a request that they've handed back and not offered to take again. A request with a different topic counts as a new one. Nobody who has left is assigned, or given a writer.
- Only those at an exchange's desk change it, assign writers, set deadlines or post calls, and only while they're moderators. Only its own writer hands a request back, or offers again.
- Anyone else only becomes a writer by taking an open call for themselves, with its deadline, which closes it. They can't be its present writer or have a story overdue in that exchange, and are left with two unfinished there at most.
- A call only changes by closing, and isn't opened again. A new one has another id than the one that it follows, which is checked on every call.
- No change leaves a call open once it has covered, changed or withdrawn its request, or disabled its recipient. Otherwise only the desk closes one early.
- An assignment that ends leaves a record of its request and writer, which is never removed or made up, and its id is never active again. That a new id is unused is checked on every call.
- A new deadline or opening day is in the future. No change puts the deadline of an unfinished story or an open call after an opening day that's still to come, whichever of the two it moves.
- Only a moderator joins a desk, nobody leaves one, and nobody there has a request in that exchange.
- Only a member changes their own entry, and a request doesn't change while it has a writer.
- An exchange that has opened stays open, and doesn't change, so its topics aren't renamed.
- No two topics in an exchange come to share a name, capitals aside, or an id. An entry only asks for and ticks its exchange's topics, and one that's asked for or ticked isn't removed.

A recipient can't have two active writers or two open calls, because both are stored by recipient.

**Stories reach the right person** (src/access.stet, changes.stet, writing.stet and gifts.stet):
- A delivery is accepted only when it names an assignment that's still active and is the caller's. The text that was sent is then saved for that assignment's recipient.
- From opening day and not before, a recipient can open the story that was saved for them in that exchange, and is told that request's writer. Looking up the writer's name is only tested.
- Sending back is accepted just when the caller can open a story, and it's the text and the assignment that they name. Their request then has no story and no writer.
- The two functions that read a story for its writer give just the story of the assignment that they name, which is theirs, and is active or was sent back. No other code can look inside one, apart from opening it for its recipient.

**The desk is true to the saved rows** (src/desk.stet, in the terms of src/board_spec.stet):
- It lists every request once, apart from those of members who have left. One is shown as covered just when it has a story, or a writer who is still here and still has time, and as delivered just when it has the story.
- A request's suggestions are all the present members who ticked its topic, except its recipient, its writer, any whose story for it was sent back, and any who handed it back and haven't offered again. Each has their true count of unfinished assignments, and the fewest come first.
- An uncovered request's shortlist follows the same rules, and only leaves someone out for three who are no busier.

**Calls reach the right members** (src/volunteers.stet and changes.stet, in the terms of src/call_spec.stet):
- A member's list has just the open calls that they may see. Each has the name of its request's topic, its wishes, its deadline and its id, and shows something in the way just if they can't take it. The soonest come first, and ties go by what's shown.
- A call is only taken by someone who may take it, even if they sit at the desk. It's then theirs, and closed, and they have two unfinished stories there at most. One that's closed, hidden or unknown gets "That call has closed".
- The members who are picked for a posting's letter are just those who could take one of its calls, each once, so nobody is picked for their own. Sending the letters is only tested.

**A rename changes only a name** (src/exchanges.stet):
- It's only accepted if the topic has the name and the revision that the moderator saw. That topic then has the name that was typed, trimmed, and every topic has the id and the place that it had.
- Every request, tick, assignment, hand-back, call and story is as it was, and so is every other exchange. Requests, ticks and hand-backs hold a topic's id, so they stay with it.
- That removing a topic raises its revision, and that adding one keeps or brings back the right id, is only tested. So is showing the new name, apart from on a call.

**Replies don't give away a story, its writer or a call for it** (src/secrecy.stet). src/knowledge.stet says what each person may know. Before opening day, a recipient only knows whether they have a writer, and a desk never knows what's in a story. Nor does a recipient who has sent it back. A recipient never knows of a call for their own request.
- No reply or refusal from the exports in desk, entries, exchanges, first_round, gifts, volunteers and writing depends on anything else about assignments, former writers, calls or stories, even a count or a refusal. That leaves out accepting a match or calling for all at one's own desk.
- Nor does a write move such a secret to where its caller could read it. That leaves out starting an exchange, joining a desk, assigning, accepting a match, and posting or taking a call.
- An export that's added later needs its own lines there. Timing and mail aren't covered, and nor is what someone can work out for themselves, as in a circle of two.

## What's checked at run time
- Only a moderator sets someone else's name, or says who has left.
- An address and a role are truly copied from their account, whenever that copy or its name changes.
- A new release tests the rows that it finds for three things: no ended assignment is active, each story has its recipient's name and a writer, and nobody is writing for a recipient who sent their story back. The other rules only judge new changes.

## What's only tested
- That any other fair request is accepted, such as taking a call or renaming a topic. src/model.tests plays generated histories on the server and on a plain model. It also compares why each request is uncovered, how ties are broken, the other counts, what "Call for all" posts, what the desk says of a call, and what's in a volunteer's way.
- That the whole running server keeps the secrets, on every route. src/gifts.tests plays scenes twice with different secrets, and compares the replies. They include a writer who steps in, is replaced, hands back, leaves or is matched, a call that's posted, taken or unanswered, and a recipient who runs another exchange.
- That other members can't read a request unless they're at its desk or writing it, apart from what a call shows. That a call's id is random, and that a card counts the calls that its member sees.
- That the desk shows an address beside just the shared names, and that members are shown none. src/namesakes.tests draws names, and reads each of the desk's screens and dialogs.
- That "Run by" names just those who can open the desk, through generated changes of role and account.
- That matching everyone at once covers as many requests as can be. It's compared with a search of every pairing, in small circles.
- That the desk, matching and calls stay within the server's limits for 2,500 members and 500 calls. Their time still grows with the square of the circle.
- That a decision or a revision from an out-of-date screen is refused. Also races, lost replies, crashes, restarts, and the largest story.
- Accounts, mail, the other rules on topics, withdrawing, and everything that the page shows, including that the desk fits a phone.

The rules are about accounts, so someone who has two can ask for a story with one, and sit at the desk with the other. Whoever can read the server's disk can read everything.

## Reading the code
Start with src/rows.stet and src/state.stet, which are what's saved. The State's main parts are rules.stet, access.stet for who sees what, and changes.stet. src/topics.stet has an exchange's topics, which other rows know by id. src/board.stet works out what the desk shows, and src/rescue.stet ranks substitutes. The State has a copy of each account's address and role, so that a query needs nothing else. The files that src/routes.stet lists export what the screens in site/src/ call. board_spec.stet, call_spec.stet, knowledge.stet, secrecy.stet and the two files of lemmas are only for proofs.

The page uses Stet's look, data tables, dialogs, menus, toasts, MultiSelect, avatars and icons. It leaves out widgets/tabs, since each of the desk's sections has an address and so is a link. Members tick topics with checkboxes and not a MultiSelect, and substitutes are radio buttons and not a combobox, so that every choice and its rank is in view. Calls are cards and not a data table, since their wishes are paragraphs to read. The topics to rename are a plain list too, since each is just a name.

## Putting it online
Stet's pages are experimental, and `stet doc KNOWN.pages` lists their known bugs.

For a hosting service, run `stet release --verify --target x86_64-linux-gnu` and then `stet deploy docker`, which adds a Dockerfile and out/backup. Ship everything in out/, and give it these settings. `stet doc DEPLOY BACKUPS` has the rest.
- HOST=0.0.0.0 serves other machines, and PORT is 8080 by default. HOSTS lists the names that people call it by, separated by commas, such as notes.example.com or a router's nas.lan or nas.fritz.box. The server refuses any other, apart from an address or a local name such as localhost.
- STET_BEHIND_PROXY=https says that a proxy in front of it handles TLS. With no proxy, as on a local network, set it to `none`. Passwords and cookies then travel unencrypted.
- DATA is the folder that it saves in, which has to be on a disk that lasts. After the first start, set DATA_THERE=1, so that it won't start empty if that disk is missing. Back it up with `out/backup --from FOLDER --to NEW_FOLDER`, and never with cp.
- An account's use of the disk has no limit. Each revision of a story is written to it, and a story that's sent back is kept, so watch the free space.
- ADMIN_EMAIL and ADMIN_PASSWORD add an admin. Use an address that's yours, since its mail can reset the password. If no admin can sign in, a new address adds another.
- SMTP is the mail relay's HOST:PORT, and SMTP_LOGIN is user:password@HOST if it needs a login. MAIL_FROM is the sender's address, and SITE_URL is where a mail's links lead.
