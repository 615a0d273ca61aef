# Story Exchange Rescue Desk

A writing circle's gift exchange. Members ask for a story on a topic, and tick the topics that they'd write. A moderator assigns writers and deadlines, one by one or all at once, writers paste in their stories, and recipients read them on opening day. When a deadline passes, a writer hands a request back or a recipient sends a story back, the rescue desk lists who is uncovered, beside the willing substitutes, with the least busy first. The desk can draft one, or post a call for volunteers, which the first willing member takes. Until opening day, it can rename a topic in Settings.

## Starting it

    ADMIN_EMAIL=you@example.com ADMIN_PASSWORD=… stet run --watch    # http://127.0.0.1:8081

Sign in as that admin and start an exchange. Others join with a code that's mailed to them, which `stet run` prints, or you can invite them from People. To allow only invitations, edit share/joining.stet. Admins give out roles, and can demote or disable each other. Whoever runs an exchange can't receive a story in it, so let moderators take turns. NOTES.md has the rules.

`stet prove` proves the claims, `stet test --scripts` runs the tests, slow/large_circle.sh tries circles of 2,500, and slow/upgrade.sh opens earlier releases' data. Those and `stet run --watch` need Node 22.15 or later.

## What's proved
The proofs are about the server. They trust the store to keep its rows and sign-in to say who is asking, and say nothing of the page or of a request that panics. Most of them say what can't happen, and it's left to tests to show that fair requests are accepted. It's also only tested that disabling a member marks them as having left.

**Every change keeps these rules,** including any that's added later (src/rules.stet):
- Only a request's active writer can save its story, which is saved for its recipient.
- A delivered story isn't removed, and its writer isn't replaced, unless its recipient sends it back from opening day on. That ends the assignment, and the text is kept. Until then its writer can rewrite it, even after it has been read.
- A writer whose story was sent back is never again assigned to that recipient in that exchange, and never again saves a story for them there.
- Nobody is assigned their own request, a topic that they haven't ticked at the time, or a request that they've handed back and not offered to take again. A request with a different topic counts as a new one. Nobody who has left is assigned, or given a writer.
- Only those at an exchange's desk change its settings, assign writers, set deadlines or post calls for volunteers, and only while they're moderators. Only its own writer hands a request back, or offers again.
- Anyone else only becomes a writer by taking an open call. They get its deadline, and it closes. They can't be that request's present writer or have a story overdue in that exchange, and their unfinished stories and hand-backs there then come to two at most.
- A call only changes by closing, and isn't opened again.
- A call closes when its request is covered, changed or withdrawn, or when any moderator disables its recipient. Otherwise only the desk closes one early.
- An assignment that has ended is never active again. It leaves a record of its request and writer, which is never removed or made up.
- A new deadline or opening day is in the future. Before opening day, no change leaves an unfinished story or an open call due after that day.
- Only a moderator joins a desk, nobody leaves one, and nobody there has a request in that exchange.
- Nobody changes someone else's entry, and a request doesn't change while it has a writer.
- An exchange that has opened stays open, and its settings and topics no longer change.
- No change gives two topics in an exchange the same name, capitals aside. Names that only look alike, as with a doubled space, count as different.
- An entry only asks for and ticks its exchange's topics, and a topic that's asked for or ticked isn't removed.

A recipient can't have two active writers or two open calls, because both are stored by recipient.

**Stories reach the right person** (src/access.stet, changes.stet, writing.stet and gifts.stet):
- A writer can only deliver to an assignment that's theirs and is still active, so a replaced writer's old screen is refused. The text that they sent is what's saved for its recipient.
- From opening day and not before, a recipient can open the story that was saved for them in that exchange, and is told its writer. Looking up the writer's name is only tested.
- A recipient can send back any story that they can open, but only if its writer, title and text are the ones that they saw. Their request then has no story and no writer.
- A writer can only read back the story of an assignment of their own, which is active or was sent back. No code looks inside a saved story, apart from that and opening it for its recipient.

**The desk shows who is uncovered, and who could step in** (src/desk.stet, in the terms of src/board_spec.stet):
- It lists every request once, apart from those of members who have left. One is shown as covered just when it has a story, or a writer who is still here and still has time, and as delivered just when it has the story.
- A request's suggestions are all the present members who ticked its topic, except its recipient, its writer, any whose story for it was sent back, and any who handed it back and haven't offered again. Each has their true count of unfinished assignments, and the fewest come first.
- The shortlist beside an uncovered request follows the same rules, and only leaves someone out for three who are no busier.
- The names, topic, wishes and deadline that it shows for a request are only tested. It's also only tested that assigning saves the chosen writer and deadline.

**Moving a deadline** (src/changes.stet) saves just the one that was asked for, and keeps the writer. If the story has that deadline already, no row changes and no letter is queued.

**Calls reach the right members** (src/volunteers.stet and changes.stet, in the terms of src/call_spec.stet):
- A member sees every open call in an exchange, unless the request is their own, they're its writer, they've handed it back and not offered again, or its recipient sent their story back.
- Each call has its request's topic and wishes and its own deadline, and shows something in the way just if that member can't take it. The soonest come first, and ties go by what's shown.
- A member can only take a call that they see, on a topic that they've ticked, with no story overdue in that exchange, and while their unfinished stories and hand-backs there come to less than two. A hand-back still counts once they've offered again. That goes for the desk too. The request is then theirs, and the call is closed. One that's closed, hidden or unknown gets "That call has closed".
- The members who are picked to be mailed about new calls are just those who could take one, each once, so nobody is picked for their own. Sending the letters is only tested.

**A rename changes only a name** (src/exchanges.stet):
- It's only accepted if the topic hasn't been renamed since the moderator saw it. That topic then has the name that was typed, trimmed. Every topic keeps its place, and the others keep their names.
- Every request, tick, assignment, hand-back, call and story is as it was, and stays with its topic. No other exchange changes.
- Showing the new name is only tested, apart from on a call.

**Saving Settings only adds and removes the topics that it's told to** (src/exchanges.stet):
- If the save is accepted, each topic that it doesn't remove stays, with its present name, whatever has been renamed meanwhile. Each name that it adds is listed, trimmed, and no other topic is. That takes the topics to be distinct beforehand, which every change keeps so.
- Every request, tick, assignment, hand-back, call and story is as it was. No other exchange changes.
- It's only tested that the form sends just what the moderator added and removed. So is the topics' order, and that one which is removed and added again is the same topic.

**Replies don't give away a story, its writer or a call for it** (src/secrecy.stet, in the terms of src/knowledge.stet):
- Before opening day, a recipient only learns whether they have a writer. They never learn of a call for their own request, and can't read a story again once they've sent it back.
- The desk never learns what's in someone else's story. Other members learn nothing of an assignment that isn't theirs, beyond an open call.
- That holds for every reply and refusal, even a count, about exchanges, entries, the desk, calls and stories. It leaves out accepting a match and "Call for all" at one's own desk, the exports for accounts and People, and any export that's added later.
- Nor can someone make a change that moves such a secret to where they could read it. That leaves out starting an exchange, joining a desk, assigning, accepting a match, and posting or taking a call.
- Timing and mail aren't covered, and nor is what someone can work out for themselves, as in a circle of two.

## What's checked at run time
- A new assignment doesn't have the id of one that has ended, and a new call doesn't have the id of the one that it follows. The rules above count on that.
- Only a moderator sets someone else's name, or says who has left.
- An address and a role are truly copied from their account, whenever that copy or its name changes.
- A new release tests the rows that it finds for three things: no ended assignment is active, each story has its recipient's name and a writer, and nobody is writing for a recipient who sent their story back. The other rules only judge new changes.

## What's only tested
- That any other fair request is accepted, such as taking a call or renaming a topic. src/model.tests plays generated histories on the server and on a plain model. It also compares why each request is uncovered, how ties are broken, the other counts, what "Call for all" posts, what the desk says of a call, and what's in a volunteer's way.
- That the whole running server keeps the secrets, on every route. src/gifts.tests plays scenes twice with different secrets, and compares the replies. They include a writer who steps in, is replaced, hands back, leaves or is matched, a call that's posted, taken or unanswered, and a recipient who runs another exchange.
- That other members can't read a request unless they're at its desk or writing it, apart from what a call shows. That a call's id is random, and that a card counts the calls that its member sees.
- That the desk shows an address beside just the shared names, and that members are shown none. src/namesakes.tests draws names, and reads each of the desk's screens and dialogs.
- That "Run by" names just those who can open the desk, through generated changes of role and account.
- That matching everyone at once covers as many requests as can be. It's compared with a search of every pairing, in small circles.
- That the desk, matching and calls stay within the server's limits for 2,500 members and 500 calls. Their time still grows with the square of the circle. The desk's page slows down well before the server does: each "Assign" freezes it for about 3 seconds with 1,000 requests waiting for a writer, and for 20 to 30 with 2,500.
- That each of the desk's dialogs keeps the deadline that was typed or first shown, and saves that one. src/deadlines.tests draws shuffles, outages and other people's changes while one is open.
- That a decision or a revision from an out-of-date screen is refused. Also races, lost replies, crashes, restarts, and the largest story.
- Accounts, mail, the other rules on topics, withdrawing, and everything that the page shows, including that the desk and its dialogs fit a phone, which src/phones.tests tries in Chromium with the longest names and address.

The rules are about accounts, so someone who has two can ask for a story with one, and sit at the desk with the other. Whoever can read the server's disk can read everything.

## Reading the code
Start with src/rows.stet and src/state.stet, which are what's saved. The State's main parts are rules.stet, access.stet for who sees what, and changes.stet. src/topics.stet has an exchange's topics, which other rows know by id, and share/topic_changes.stet has what Settings does to them. src/board.stet works out what the desk shows, and src/rescue.stet ranks substitutes. The State has a copy of each account's address and role, so that a query needs nothing else. The files that src/routes.stet lists export what the screens in site/src/ call. board_spec.stet, call_spec.stet, knowledge.stet, secrecy.stet and the two files of lemmas are only for proofs.

The page uses Stet's look, data tables, dialogs, menus, toasts, MultiSelect, avatars and icons. It leaves out widgets/tabs, since each of the desk's sections has an address and so is a link. Members tick topics with checkboxes and not a MultiSelect, and substitutes are radio buttons and not a combobox, so that every choice and its rank is in view. Calls are cards and not a data table, since their wishes are paragraphs to read. The topics to rename are a plain list too, since each is just a name.

## Putting it online
Stet's pages are experimental, and `stet doc KNOWN.pages` lists their known bugs.

For a hosting service, run `stet release --verify --target x86_64-linux-gnu` and then `stet deploy docker`, which adds a Dockerfile and out/backup. Ship everything in out/, and give it these settings. `stet doc DEPLOY BACKUPS` has the rest.
- HOST=0.0.0.0 serves other machines, and PORT is 8080 by default. HOSTS lists the names that people call it by, separated by commas, such as notes.example.com or a router's nas.lan or nas.fritz.box. The server refuses any other, apart from an address or a local name such as localhost.
- STET_BEHIND_PROXY=https says that a proxy in front of it handles TLS. With no proxy, as on a local network, set it to `none`. Passwords and cookies then travel unencrypted.
- DATA is the folder that it saves in, which has to be on a disk that lasts. After the first start, set DATA_THERE=1, so that it won't start empty if that disk is missing. Back it up with `out/backup --from FOLDER --to NEW_FOLDER`, and never with cp.
- An account's use of the disk has no limit. Each revision of a story is written to it, and a story that's sent back is kept, so watch the free space.
- ADMIN_EMAIL and ADMIN_PASSWORD add an admin. Use an address that's yours, since its mail can reset the password. If no admin can sign in, a new address adds another.
- SMTP is the mail relay's HOST:PORT, and SMTP_LOGIN is user:password@HOST if it needs a login. MAIL_FROM is the sender's address, and SITE_URL is where a mail's links lead. Letters that can't be sent for three days are given up, so mend a relay that's down before then.
