# Reviews

## 2027-01-08, at e362cde
Two bugs, both in the form for the next step. Nothing passed a ceiling, cleared a step out of order or showed a job to a stranger.

### Bugs
Each begins with `diagnosed_repair()`, and Tom's tab open on the job. Ann's ceiling is $200, and Diagnosis $40 is finished.

**1. A step that's already done is charged twice, once its form has gone and come back.**
- Input: Tom types Cleaning and 10, and ticks "Already done". With `tab.set_network(:lost_reply(1_000))` he presses "Add step". The step is saved, and the page gives up. After a minute the network is `:ok`, and a minute later he presses "Mark as ready". 24 hours later he presses "Reopen". The form comes back with Cleaning, 10.00 and the tick. He presses "Add step" once, having typed nothing and never reloaded.
- Right answer: one Cleaning, and a bill of $50. The ticket and rule 20 say "I'm charged for it just once, even if the technician's request is lost and sent again." If the job is left open for those 24 hours, the same press is stopped with "Your earlier try may have been saved, so this one wasn't sent."
- What it did: the press went straight through. The job has two finished Cleanings, and the bill is $60. Ann can't turn the second down, and Tom can only lower its cost. The only hint was the day-old notice, "This may or may not have been saved. Please check."
- It needs no wait if he reopens at once and fills in the reason before pressing. On a form that never went, that press is stopped too.
- It also happens if one reply is lost, his tab is then offline for 25 hours, and the job is marked ready meanwhile. Reopening after 22 hours, and changing nothing, charges once.

**2. On a full job, the note promises a bill for a step that can't be added.** This is minor, and nothing wrong is saved.
- Input: add 199 free steps, which makes 200. Tom types Cleaning and 10, and ticks "Already done". The ticket's case 5 ends in this position.
- Right answer: the note says why the step can't be added. NOTES.md has it give "what the bill will come to, or why the step can't be added".
- What it did: the note said "The bill will come to $50.00." The press was refused with "A job can't have more than 200 steps.", and the note stayed beside that. Unticked, it says "It fits, with $150.00 to spare."

### For the owner to decide
README.md or NOTES.md allows each of these, but they could hurt someone. All were seen.
- **Work that was turned down can be billed anyway.** Ann turns down Fan $30, and Tom adds Fan $30 as already done. It goes on her bill at once, with no warning to him and no email to her.
- **Typing a done step again charges again.** Cleaning $10 from two tabs, five seconds apart, was billed twice with no question. If a save was in doubt and Tom leaves the job and comes back by a link, he's told only that his text "may not have been saved", though it was.
- **A dismissed manager can come back.** Mia invites a second address as a manager, and joins with it. Disabling her names no such account. It can still read jobs, and it enabled her again.
- **A late raise can undo a newer choice.** Ann's change from $200 to $500 is held up, and elsewhere she sets $150 and then $200. The ceiling ends at $500.
- **The daily limit refuses a lower ceiling.** After 500 check-ins and messages, Ann can't go from $200 to $110. She can still turn work down or stop.
- **A message to a disabled customer isn't emailed,** even if they're enabled two seconds later.
- **A short title may never be suggested.** With six earlier titles such as "Case fan" and "CPU fan", typing "Fan" offers those six, and not Fan at its own price.

### Tried, with nothing found
- The page, in scenes: a done step with lost and late replies, a double click, a reload, Back, a restart, an ended session and a three-day outage. Typing while a save is on its way. A ceiling or a stop from a screen that has gone stale. A bundle of 13 rows with two removed. Odd amounts, and German, French and Arabic browsers.
- The built server: a stranger and a visitor on another's job, impossible positions and page numbers, and one request sent eight times at once and again after a kill. Titles of odd Unicode. Invitations that collide with accounts, or outrank their sender.
- Mail, through a test relay: messages with dots, control characters and header lines, 20 in a row, and addresses that the relay keeps refusing, which didn't delay anyone else's.
- Chromium: the "Already done" box, and a bill of 199 steps, which printed as 18 pages.
