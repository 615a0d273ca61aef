# Reviews

## 9 January 2027, of commit 802a27a
I read the server and the page, played scenes in the simulated browser and in Chromium, and ran the built server. I found three bugs, all in the page. I found no way for one account to learn its story or writer early, to deliver once it's replaced, or to get a wrong suggestion.

These all worked:
- A visitor and a member at the desk's routes, four renames at once, five members taking one call at once, and kills and restarts.
- A mail relay that defers one address and refuses another. The other members' letters went.
- Topics such as `null`, `<b>&amp;` and `a,b`, an opening day in 9999, and times at which the clocks change.
- Dialogs that are open while someone else changes the desk, and unsaved stories across two assignments and a hand-back.
- slow/upgrade.sh, and 2,500 members who each tick 40 long topics, with 2,400 calls. The desk then takes 3 to 4 seconds to answer.

### Bugs, worst first
Each starts on 1 March from `gather()` in src/circle.tests: Mo runs the exchange, which opens on 20 March, and Ann, Bo and Cy have requests.

**1. "Shuffle" throws away the deadline that the moderator typed, and every writer gets another.**
- Input: on the desk, Mo presses "Match them up", types the deadline 8 March 18:00, presses "Shuffle", and then "Assign 3 writers".
- Right: all three stories are due on 8 March at 18:00, as they are if he doesn't shuffle. The spec has the moderator set deadlines, and shuffling is only about who writes for whom.
- Seen: the field goes back to the suggested 14 March 12:00, with no notice, and all three are saved with that. So a missed story would reach the desk six days later than Mo meant. The only way to put it right is to move each deadline by itself, which mails each writer again.

**2. The desk doesn't fit a phone when an overdue writer shares their name, or has a long one.**
- Input: Ann's writer is overdue. They're called Annabel Lee, as another member is, and their address is annabel.lee1987@example.com. Mo opens the desk on a screen that's 390 pixels wide.
- Right: the desk doesn't scroll sideways, and the "Assign" buttons are whole. The ticket asks for that, and README.md said that the desk fits a phone.
- Seen: the button "Give Annabel Lee (annabel.lee1987@example.com) more time" is 413 pixels wide, and the page grows to 463. Ann's "Assign" buttons run from 380 to 446, so they're nearly all off the screen. The unshared name Maria Fernanda Rodriguez Gutierrez makes it scroll sideways too.

**3. A moderator who adds a topic and renames another before saving has to lose one of the two.**
- Input: the topics are Ghosts, Heists, Romance and Wetserns, which nobody has chosen. In Settings, Mo types a new topic Mystery and presses Enter. Lower on that screen he renames Wetserns to Westerns, and then he presses "Save changes".
- Right: the topics end as Ghosts, Heists, Romance, Westerns and Mystery. NOTES.md says that the new name shows wherever the old one did, and that unsaved Settings "stop the next press once".
- Seen: the Topics field still shows Wetserns, and each of three presses is refused. The form offers "Keep mine" and "Use theirs", though both changes are Mo's. "Use theirs" drops Mystery. "Keep mine" and a save undo the rename: Westerns is removed, and a new topic Wetserns is added. If the renamed topic is one that someone has chosen, that save is refused instead.

### For the owner to decide
I saw each of these. The notes allow them, or don't rule them out, but they could hurt someone.
- **A writer can wipe a story that has been read.** After opening day, Bo revised Ann's story to ".". Her screen changed, the earlier text was gone, and the desk still said "Delivered". Should a story be fixed once it's opened, or its earlier text be kept?
- **Any moderator can find out whose a call is, and close it.** Max has a request in the exchange, and isn't at its desk. He disabled Ann and enabled her again. One call left his list, so he knew that it was hers. It stayed closed, and the desk showed no sign of it.
- **Withdrawing after opening day is for good, and the page doesn't say so.** Ann sent her story back, pressed "Withdraw", and was only asked "Withdraw from this exchange?". She left the desk's list, and couldn't ask again.
- **A placeholder covers a request until opening day.** Di took the call for Ann, which replaced an overdue writer, and delivered a few words at once. The desk said "Delivered". When a story is sent back no moderator is mailed, so its rescue waits until one looks.
- **Names that only look alike count as different.** "Ann Lee" and the same with two spaces are drawn alike at the desk, and neither gets an address, so Mo could assign the wrong one. An exchange can likewise have "Sci Fi" twice, or both of the Turkish "IŞIK" and "Işık".
- **A second account spoils the surprise,** if an admin makes it a moderator. It joined the desk, and saw who was writing for the first.
- **One writer can use the disk up quickly.** 300 revisions of the largest story took 4 seconds, and left 553 MB in the data folder. I didn't wait to see how much of that is given back. Anyone may join, and become a writer by taking a call.

## 9 January 2027, second review, of commit c936392
I looked where the review above didn't, mostly by driving Chromium against the built server. I found no new bug. The code hasn't changed since that review, and I didn't try its three bugs again.

These all worked:
- Pasting a story of 150,000 letters or emoji, one that's just over the limit, and one with tabs, control characters and blank lines at its ends.
- An unsaved story when the network is down, the session ends, the writer is replaced while their tab is closed, or they deliver another version from elsewhere. Neither Back after a sign-out nor the next account on that browser was shown a story.
- Lost replies to taking a call and sending a story back, double clicks in People, and random steps on the desk and a member's page.
- Searching, sorting and filtering Requests, and its dialogs while their rows move within a page.
- Two admins who demote or disable each other at once, 15 times, and invitations to odd or taken addresses.
- Starting with no mail settings and then with them, a data folder behind a link, and a missing one under DATA_THERE.
- The members' screens, People and the two tables at 390 pixels, with a topic of 40 characters. None scrolls sideways, though Requests clips the end of that topic.

### For the owner to decide
I saw each of these, and the worst come first. The notes allow them, or don't rule them out.
- **One member can empty the whole list of calls.** The desk posted six calls for overdue stories. A newcomer took each and handed it back at once, so the limit of two never applied. All six calls closed, the six late writers were replaced, and the newcomer kept the six recipients' names. A late writer who then tried to deliver was refused. The desk shows "Handed back", but no moderator is mailed. Should a hand-back count against taking another call?
- **A writer can stop their story from being sent back.** A script of Bo's added a space to Ann's story twice a second. All six of her tries at "Send it back" were refused as out of date, though she could see no change. A moderator can't replace a delivered story's writer, and would have to disable him. Should a send-back go through if the story is still the same writer's?
- **A writer can sign a story with another member's name.** Bo delivered, and then changed his name to Cy. Ann's screen said "Written for you by Cy". Only the desk is shown the address beside a shared name, so she would blame Cy for a hurtful story.
- **"Move the deadline" can shorten it by default.** On 1 March, Bo's story was due on 19 March. The dialog in Requests offered 14 March, and didn't mention the 19th. Accepting it took five days from him. Should it begin from the present deadline?
- **Letters are dropped after about three days without a mail relay.** Bo was assigned while the relay was down. His letter came after an outage of 47 hours, and didn't after one of 83. The desk has no sign of that, and README.md doesn't mention it.
- **In a very large circle, each "Assign" freezes the desk.** With 2,500 requests waiting for a writer, each of four took 20 to 32 seconds in Chromium, and the page was frozen for most of that. The server's list took under 2 seconds. It's about 3 seconds with 1,000 requests, and half a second with 300. README.md's figure of 2,500 is only about the server.
- **Topics are easy to lose or split in "Start an exchange" and Settings.** On the first, a reload emptied the form, and its notice quoted everything but the topics. With only topics typed, a link and then Back lost them with no notice. In Settings, "Love, actually" and Enter made the two topics "Love" and "actually", though the hint only mentions Enter.
- **A dialog in Requests closes if its row moves to another page.** With 30 requests, Mo was choosing a writer for the 25th when another's deadline passed. The dialog vanished with his choice, and a notice quoted the deadline that he had typed.
