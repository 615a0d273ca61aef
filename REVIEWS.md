# Reviews

## 9 January 2027, of commit 802a27a
I read the server and the page, played scenes in the simulated browser and in Chromium, and ran the built server. I found three bugs, all in the page. I found no way for one account to learn its story or writer early, to deliver once it's replaced, or to get a wrong suggestion.

These all worked:
- A visitor and a member at the desk's routes, four renames at once, five members taking one call at once, and kills and restarts.
- A mail relay that defers one address and refuses another. The other members' letters went.
- Topics such as `null`, `<b>&amp;` and `a,b`, an opening day in 9999, and times at which the clocks change.
- Dialogs that are open while someone else changes the desk, and unsaved stories across two assignments and a hand-back.
- slow/upgrade.sh, and 2,500 members who each tick 40 long topics, with 2,400 calls. The desk then takes 3 to 4 seconds to answer.

### Bugs, worst first
Each starts on 1 March from `gather()` in src/circle.tests: Mo runs the exchange, which opens on 20 March, and Ann, Bo and Cy have requests.

**1. "Shuffle" throws away the deadline that the moderator typed, and every writer gets another.**
- Input: on the desk, Mo presses "Match them up", types the deadline 8 March 18:00, presses "Shuffle", and then "Assign 3 writers".
- Right: all three stories are due on 8 March at 18:00, as they are if he doesn't shuffle. The spec has the moderator set deadlines, and shuffling is only about who writes for whom.
- Seen: the field goes back to the suggested 14 March 12:00, with no notice, and all three are saved with that. So a missed story would reach the desk six days later than Mo meant. The only way to put it right is to move each deadline by itself, which mails each writer again.

**2. The desk doesn't fit a phone when an overdue writer shares their name, or has a long one.**
- Input: Ann's writer is overdue. They're called Annabel Lee, as another member is, and their address is annabel.lee1987@example.com. Mo opens the desk on a screen that's 390 pixels wide.
- Right: the desk doesn't scroll sideways, and the "Assign" buttons are whole. The ticket asks for that, and README.md said that the desk fits a phone.
- Seen: the button "Give Annabel Lee (annabel.lee1987@example.com) more time" is 413 pixels wide, and the page grows to 463. Ann's "Assign" buttons run from 380 to 446, so they're nearly all off the screen. The unshared name Maria Fernanda Rodriguez Gutierrez makes it scroll sideways too.

**3. A moderator who adds a topic and renames another before saving has to lose one of the two.**
- Input: the topics are Ghosts, Heists, Romance and Wetserns, which nobody has chosen. In Settings, Mo types a new topic Mystery and presses Enter. Lower on that screen he renames Wetserns to Westerns, and then he presses "Save changes".
- Right: the topics end as Ghosts, Heists, Romance, Westerns and Mystery. NOTES.md says that the new name shows wherever the old one did, and that unsaved Settings "stop the next press once".
- Seen: the Topics field still shows Wetserns, and each of three presses is refused. The form offers "Keep mine" and "Use theirs", though both changes are Mo's. "Use theirs" drops Mystery. "Keep mine" and a save undo the rename: Westerns is removed, and a new topic Wetserns is added. If the renamed topic is one that someone has chosen, that save is refused instead.

### For the owner to decide
I saw each of these. The notes allow them, or don't rule them out, but they could hurt someone.
- **A writer can wipe a story that has been read.** After opening day, Bo revised Ann's story to ".". Her screen changed, the earlier text was gone, and the desk still said "Delivered". Should a story be fixed once it's opened, or its earlier text be kept?
- **Any moderator can find out whose a call is, and close it.** Max has a request in the exchange, and isn't at its desk. He disabled Ann and enabled her again. One call left his list, so he knew that it was hers. It stayed closed, and the desk showed no sign of it.
- **Withdrawing after opening day is for good, and the page doesn't say so.** Ann sent her story back, pressed "Withdraw", and was only asked "Withdraw from this exchange?". She left the desk's list, and couldn't ask again.
- **A placeholder covers a request until opening day.** Di took the call for Ann, which replaced an overdue writer, and delivered a few words at once. The desk said "Delivered". When a story is sent back no moderator is mailed, so its rescue waits until one looks.
- **Names that only look alike count as different.** "Ann Lee" and the same with two spaces are drawn alike at the desk, and neither gets an address, so Mo could assign the wrong one. An exchange can likewise have "Sci Fi" twice, or both of the Turkish "IŞIK" and "Işık".
- **A second account spoils the surprise,** if an admin makes it a moderator. It joined the desk, and saw who was writing for the first.
- **One writer can use the disk up quickly.** 300 revisions of the largest story took 4 seconds, and left 553 MB in the data folder. I didn't wait to see how much of that is given back. Anyone may join, and become a writer by taking a call.
