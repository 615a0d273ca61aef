# Notes

## Open questions about the spec
- **May a moderator receive a story?** Not in an exchange that they run. Hiding their own row wouldn't be enough, since they could find their writer by elimination. They may still write in it, and they're an ordinary member of any exchange that others run.
- **Which unfinished assignments count?** Those in the same exchange. Counting other exchanges would give a moderator clues about who is writing for them there.
- **May a writer deliver after the deadline?** Yes, until they're replaced. A late story is better than none.
- **When does opening day begin?** At a date and time that the moderator picks. It's the same instant for everyone, and is shown in each person's time zone. So are deadlines.
- **Who else may read a story?** Nobody but its writer and its recipient, even after opening day.

## Rules that always hold
Who may see and do what:
- A **visitor** can only join, sign in or reset a password.
- A **member** sees every exchange, their own entry, their own assignments, and from opening day the story that was written for them.
- A **moderator** can also start an exchange, join the desk of one in which they have no request, and invite or disable members. Only those at an exchange's desk see its requests and who writes for whom, and only they change it, assign writers and set deadlines.
- An **admin** is a moderator who also gives out roles. That shows them no more of any exchange.

The surprise:
- Nobody sees their story, or learns who is writing it, before opening day.
- Nobody at an exchange's desk has a request in it, and nobody leaves a desk.
- An exchange that has opened stays open.

Writers:
- Each recipient has at most one active writer.
- Only the active writer can deliver or revise a story. A replaced writer can't, even from an old screen.
- Nobody is suggested for, or assigned to, their own request or a topic that they didn't tick.
- Substitutes with the fewest unfinished assignments are suggested first.
- Once a deadline passes with no story, the recipient is listed as uncovered.
- A delivered story is never removed, and its writer is never replaced.

Requests:
- Only a member can change their own request and ticks.
- A request doesn't change, and isn't withdrawn, while it has a writer.
