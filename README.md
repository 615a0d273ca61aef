# Story Exchange Rescue Desk

This web app runs a writing circle's gift exchange, in which everyone writes a story for someone else and expects one back. Members ask for a story on a topic, and tick the topics that they'd write. A moderator assigns writers and deadlines, and recipients read their stories on opening day.

Its main job is to see that nobody is left without a story. When a deadline passes, a writer hands a request back or a recipient sends a story back, the rescue desk lists that request beside the willing substitutes, with the least busy first. The moderator can assign one of them, or post a call for volunteers. NOTES.md has the rules in full.

## Trying a rescue
You need Stet, and Node 22.15 or later. Start the server from this folder, and open http://127.0.0.1:8081.

    ADMIN_EMAIL=mo@example.com ADMIN_PASSWORD=violet-ink-on-paper stet run --watch

1. Sign in with that address and password, and press "Start an exchange". Call it Spring Exchange, choose an opening day next month, add the topics Ghosts and Heists, and press "Start the exchange".
2. In a private window, press "Create an account", and join as Ann, with ann@example.com and the same password. No mail is sent, so copy her code from the server's terminal. Open Spring Exchange and press "Take part". Choose Ghosts as her topic, tick Heists, and press "Save my entry".
3. Sign Ann out under "Account", and join as Bo in the same way. Under "Exchanges", take part as she did, but switch off "I'd like a story" and tick Ghosts. Then do the same for Di.
4. In the first window, the desk lists Ann under "Waiting for a first writer". Press "Assign" beside Bo, set the deadline two minutes from now, and press "Assign this writer".
5. Wait for that deadline to pass. Ann appears under "In need of rescue", with Di suggested. Press "Assign" beside Di, and then "Assign this writer". Di is now Ann's writer, and Bo can no longer deliver.

The server saves all this in data/, so delete that folder to start afresh.

In a real circle, an admin gives out roles and invites members from "People". Anyone can also join, unless you allow only invitations in share/joining.stet. Admins can demote or disable each other. Whoever runs an exchange can't receive a story in it, so let moderators take turns.

## What's proved
The proofs are about the server. They trust the store to keep its rows, and sign-in to say who is asking. They say nothing of the page, of a request that panics, or of the rows that an earlier release saved. Most of them say what can't happen, and it's left to tests to show that fair requests are accepted.

- **Assignments.** Only the moderators at an exchange's desk assign writers, though a member can take an open call. Nobody is assigned their own request, a topic that they haven't ticked, a request that they've handed back and not offered to take again, or a recipient who sent their story back in that exchange. A recipient has one active writer at most, and an assignment that has ended is never active again.
- **Stories.** Only a request's active writer can deliver, so a replaced writer's old screen is refused. Its recipient can open the story from opening day, and not before. A delivered story keeps its writer unless that recipient sends it back.
- **The desk.** It lists each present member's request once, and shows it as covered just when it has a story, or a writer who is still here and still has time. It suggests just those who could step in, with the fewest unfinished assignments first.
- **Deadlines.** A new deadline or opening day is in the future. Before opening day, no change leaves an unfinished story or an open call due after it.
- **Calls.** A call is only posted for an uncovered request, and closes for good when a change covers that. A member only takes one that they may see, with no story overdue in that exchange, and while their unfinished stories and hand-backs there come to less than two.
- **Entries and topics.** Nobody changes someone else's entry, and a request doesn't change while it has a writer. A rename changes only a topic's name, and saving Settings only adds and removes the topics that it's told to.
- **The surprise.** Nobody at a desk has a request in its exchange. Before opening day, a reply only tells a recipient whether they have a writer, and never of a call for their own request. No reply shows the desk someone else's story. That covers replies and refusals about exchanges, entries, the desk, calls and stories, apart from accepting a match and "Call for all" at one's own desk. It leaves out accounts and People, any export that's added later, timing, mail, and what someone can work out for themselves, as in a circle of two.

The claims themselves say more. They're in src/rules/ and src/secrecy.stet, and at the top of the functions that they're about.

A few rules aren't proved, but are checked on every change. Only a moderator sets someone else's name or says who has left, an account's address and role are truly copied, and a new assignment or call doesn't have the id of an ended assignment or of the call that it follows. The proofs count on that last check. A new release also checks the rows that it finds, for an ended assignment that's active, a story without its recipient's name or a writer, and someone writing for a recipient who sent their story back.

## What's only tested
Tests check these things, and nothing proves them.
- Fair requests are accepted. src/model.tests plays generated histories on the server and on a plain model, and also compares how ties are broken, and why a request is uncovered.
- Assigning saves the writer and the deadline that were chosen, and disabling a member marks them as having left.
- The desk shows the right names, topics, wishes and deadlines, and a story has its writer's name. Only the desk and its writer can read someone's request, apart from what a call shows.
- The whole running server keeps the secrets. src/gifts.tests plays scenes twice with different secrets, and compares the replies on every route.
- "Match them up" covers as many requests as can be covered.
- A decision from an out-of-date screen is refused. Some scenes also have races, lost replies, crashes and restarts.
- Accounts, mail, withdrawing and the other rules on topics work as NOTES.md says. So does all that the page shows and sends, and the desk fits a phone.

`stet prove` proves the claims, and `stet test --scripts` runs the tests. slow/upgrade.sh opens earlier releases' data, and slow/large_circle.sh tries circles of 2,500 members with 500 calls.

## Limits
The server copes with 2,500 members, though the time for the desk, matching and calls grows with the square of the circle. The desk's page slows down sooner. Each "Assign" freezes it for about 3 seconds with 1,000 requests waiting for a writer, and for 20 to 30 with 2,500.

The rules are about accounts, so someone who has two can ask for a story with one, and sit at the desk with the other. Whoever can read the server's disk can read everything.

## Reading the code
Start with src/rows.stet and src/state.stet, which are what's saved. These are the State's parts:
- src/access.stet says who sees what, and src/changes.stet makes each change to the private tables.
- src/rules.stet tests every change against the rules in src/rules/, which has a file for each subject.
- src/lookups.stet finds rows for those, and src/counts.stet counts what a writer has on hand.

src/topics.stet has an exchange's topics, which other rows know by id. src/board.stet works out what the desk shows, and src/rescue.stet ranks substitutes. The files that src/routes.stet lists export what the screens in site/src/ call. share/ has what both sides need, such as a topic, and what Settings does to the list of them. The files whose names end in `_spec` or `_lemmas` are only for proofs, and so are knowledge.stet and secrecy.stet.

The page uses Stet's look, data tables, dialogs, menus, toasts, MultiSelect, avatars and icons. It leaves out widgets/tabs, since each of the desk's sections has an address and so is a link. Members tick topics with checkboxes and not a MultiSelect, and substitutes are radio buttons and not a combobox, so that every choice and its rank is in view. Calls are cards and not a data table, since their wishes are paragraphs to read. The topics to rename are a plain list too, since each is just a name.

## Putting it online
Stet's pages are experimental, and `stet doc KNOWN.pages` lists their known bugs.

For a hosting service, run `stet release --verify --target x86_64-linux-gnu` and then `stet deploy docker`, which adds a Dockerfile and out/backup. Ship everything in out/, and give it these settings. `stet doc DEPLOY BACKUPS` has the rest.
- HOST=0.0.0.0 serves other machines, and PORT is 8080 by default. HOSTS lists the names that people call it by, separated by commas, such as notes.example.com or a router's nas.lan or nas.fritz.box. The server refuses any other, apart from an address or a local name such as localhost.
- STET_BEHIND_PROXY=https says that a proxy in front of it handles TLS. With no proxy, as on a local network, set it to `none`. Passwords and cookies then travel unencrypted.
- DATA is the folder that it saves in, which has to be on a disk that lasts. After the first start, set DATA_THERE=1, so that it won't start empty if that disk is missing. Back it up with `out/backup --from FOLDER --to NEW_FOLDER`, and never with cp.
- An account's use of the disk has no limit. Each revision of a story is written to it, and a story that's sent back is kept, so watch the free space.
- ADMIN_EMAIL and ADMIN_PASSWORD add an admin. Use an address that's yours, since its mail can reset the password. If no admin can sign in, a new address adds another.
- SMTP is the mail relay's HOST:PORT, and SMTP_LOGIN is user:password@HOST if it needs a login. MAIL_FROM is the sender's address, and SITE_URL is where a mail's links lead. Letters that can't be sent for three days are given up, so mend a relay that's down before then.
