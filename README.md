# Story Exchange Rescue Desk

A writing circle's gift exchange. Members ask for a story on a topic, and tick the topics that they'd write. A moderator assigns writers and deadlines, one by one or all at once, writers paste in their stories, and recipients read them on opening day. When a deadline passes or a writer hands a request back, the rescue desk lists who is uncovered, beside the willing substitutes, with the least busy first.

## Starting it

    ADMIN_EMAIL=you@example.com ADMIN_PASSWORD=… stet run --watch    # http://127.0.0.1:8081

Sign in as that admin and start an exchange. Others join with a code that's mailed to them, which `stet run` prints, or you can invite them from People. To allow only invitations, edit share/joining.stet. Admins give out roles, and can demote or disable each other. Whoever runs an exchange can't receive a story in it, so let moderators take turns. NOTES.md has the rules.

`stet prove` proves the claims, and `stet test --scripts` runs the tests. Those and `stet run --watch` need Node 22.15 or later.

## What's proved
For every mutation, including any that's added later (src/rules.stet):
- Only a request's active writer can save its story. A delivered story is never removed, and its writer is never replaced.
- Nobody is assigned their own request, or a topic that they haven't ticked at the time.
- Only those at an exchange's desk change it, assign writers or set deadlines. A writer can only hand a request back.
- Only a moderator joins a desk, nobody leaves one, and nobody there has a request in that exchange.
- Only a member changes their own entry, and a request doesn't change while it has a writer.
- An exchange that has opened stays open.

For the functions that decide (src/access.stet, src/changes.stet and src/rescue.stet):
- The function that gives a recipient their story and its writer gives neither before opening day. The only other one that can open a story answers only someone who names an active assignment of their own. That each picks the right story is only tested.
- A delivery is accepted only when it names an assignment that's still active and is the caller's.
- From a given list of writers, the suggestions are all those who ticked the topic, except the recipient and any who are passed over, with the fewest unfinished first. Making that list, and counting their assignments, is only tested.
- Given a request's deadline and whether it's delivered, it counts as covered only if it has a story, or a writer who is still here and still has time. Looking those up is only tested.

A recipient can't have two active writers, because assignments are stored by recipient.

## What's only tested
- That no other reply gives away a story or its writer. src/gifts.tests plays scenes twice with different secrets, and compares the replies, though it can't make up arguments for a few writes, which it lists. A recipient does learn whether their request has a writer.
- That matching everyone at once covers as many requests as can be. It's compared with a search of every pairing, in small circles.
- Old screens, races, lost replies, crashes, restarts, and the largest story.
- Accounts, mail, the limits on deadlines, and everything that the page shows.

The rules are about accounts, so an admin who gives a second account of their own a moderator's role can use it to look at a desk. Whoever can read the server's disk can read everything.

## Reading the code
Start with src/rows.stet and src/state.stet, which are what's saved. The State's three parts are rules.stet, access.stet for who sees what, and changes.stet. src/rescue.stet ranks substitutes. The files that src/routes.stet lists export what the screens in site/src/ call.

The page uses Stet's look, data tables, dialogs, menus, toasts, MultiSelect, avatars and icons. It leaves out widgets/tabs, since each of the desk's sections has an address and so is a link. Members tick topics with checkboxes and not a MultiSelect, and substitutes are radio buttons and not a combobox, so that every choice and its rank is in view.

## Putting it online
Stet's pages are experimental, and `stet doc KNOWN.pages` lists their known bugs.

For a hosting service, run `stet release --verify --target x86_64-linux-gnu` and then `stet deploy docker`, which adds a Dockerfile and out/backup. Ship everything in out/, and give it these settings. `stet doc DEPLOY BACKUPS` has the rest.
- HOST=0.0.0.0 serves other machines, and PORT is 8080 by default. HOSTS lists the names that people call it by, separated by commas, such as notes.example.com or a router's nas.lan or nas.fritz.box. The server refuses any other, apart from an address or a local name such as localhost.
- STET_BEHIND_PROXY=https says that a proxy in front of it handles TLS. With no proxy, as on a local network, set it to `none`. Passwords and cookies then travel unencrypted.
- DATA is the folder that it saves in, which has to be on a disk that lasts. After the first start, set DATA_THERE=1, so that it won't start empty if that disk is missing. Back it up with `out/backup --from FOLDER --to NEW_FOLDER`, and never with cp.
- ADMIN_EMAIL and ADMIN_PASSWORD add an admin. Use an address that's yours, since its mail can reset the password. If no admin can sign in, a new address adds another.
- SMTP is the mail relay's HOST:PORT, and SMTP_LOGIN is user:password@HOST if it needs a login. MAIL_FROM is the sender's address, and SITE_URL is where a mail's links lead.
