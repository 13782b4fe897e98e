# Reviews

## 2027-01-08, at e362cde
Two bugs, both in the form for the next step. Nothing passed a ceiling, cleared a step out of order or showed a job to a stranger.

### Bugs
Each begins with `diagnosed_repair()`, and Tom's tab open on the job. Ann's ceiling is $200, and Diagnosis $40 is finished.

**1. A step that's already done is charged twice, once its form has gone and come back.**
- Input: Tom types Cleaning and 10, and ticks "Already done". With `tab.set_network(:lost_reply(1_000))` he presses "Add step". The step is saved, and the page gives up. After a minute the network is `:ok`, and a minute later he presses "Mark as ready". 24 hours later he presses "Reopen". The form comes back with Cleaning, 10.00 and the tick. He presses "Add step" once, having typed nothing and never reloaded.
- Right answer: one Cleaning, and a bill of $50. The ticket and rule 20 say "I'm charged for it just once, even if the technician's request is lost and sent again." If the job is left open for those 24 hours, the same press is stopped with "Your earlier try may have been saved, so this one wasn't sent."
- What it did: the press went straight through. The job has two finished Cleanings, and the bill is $60. Ann can't turn the second down, and Tom can only lower its cost. The only hint was the day-old notice, "This may or may not have been saved. Please check."
- It needs no wait if he reopens at once and fills in the reason before pressing. On a form that never went, that press is stopped too.
- It also happens if one reply is lost, his tab is then offline for 25 hours, and the job is marked ready meanwhile. Reopening after 22 hours, and changing nothing, charges once.

**2. On a full job, the note promises a bill for a step that can't be added.** This is minor, and nothing wrong is saved.
- Input: add 199 free steps, which makes 200. Tom types Cleaning and 10, and ticks "Already done". The ticket's case 5 ends in this position.
- Right answer: the note says why the step can't be added. NOTES.md has it give "what the bill will come to, or why the step can't be added".
- What it did: the note said "The bill will come to $50.00." The press was refused with "A job can't have more than 200 steps.", and the note stayed beside that. Unticked, it says "It fits, with $150.00 to spare."

### For the owner to decide
README.md or NOTES.md allows each of these, but they could hurt someone. All were seen.
- **Work that was turned down can be billed anyway.** Ann turns down Fan $30, and Tom adds Fan $30 as already done. It goes on her bill at once, with no warning to him and no email to her.
- **Typing a done step again charges again.** Cleaning $10 from two tabs, five seconds apart, was billed twice with no question. If a save was in doubt and Tom leaves the job and comes back by a link, he's told only that his text "may not have been saved", though it was.
- **A dismissed manager can come back.** Mia invites a second address as a manager, and joins with it. Disabling her names no such account. It can still read jobs, and it enabled her again.
- **A late raise can undo a newer choice.** Ann's change from $200 to $500 is held up, and elsewhere she sets $150 and then $200. The ceiling ends at $500.
- **The daily limit refuses a lower ceiling.** After 500 check-ins and messages, Ann can't go from $200 to $110. She can still turn work down or stop.
- **A message to a disabled customer isn't emailed,** even if they're enabled two seconds later.
- **A short title may never be suggested.** With six earlier titles such as "Case fan" and "CPU fan", typing "Fan" offers those six, and not Fan at its own price.

### Tried, with nothing found
- The page, in scenes: a done step with lost and late replies, a double click, a reload, Back, a restart, an ended session and a three-day outage. Typing while a save is on its way. A ceiling or a stop from a screen that has gone stale. A bundle of 13 rows with two removed. Odd amounts, and German, French and Arabic browsers.
- The built server: a stranger and a visitor on another's job, impossible positions and page numbers, and one request sent eight times at once and again after a kill. Titles of odd Unicode. Invitations that collide with accounts, or outrank their sender.
- Mail, through a test relay: messages with dots, control characters and header lines, 20 in a row, and addresses that the relay keeps refusing, which didn't delay anyone else's.
- Chromium: the "Already done" box, and a bill of 199 steps, which printed as 18 pages.

## 2027-01-08, second review, at 42655ff
This looked where the first didn't, and its two bugs weren't tried again. There are two more, and neither makes a bill wrong. Nothing passed a ceiling, cleared a step out of order or showed a job to a stranger.

### Bugs
Each begins with `diagnosed_repair()`. Both were seen in scenes and on the built server.

**1. After a mail outage, the shop's messages are emailed in reverse, and dated that way.**
- Input: `set_peer("smtp", :down)`. Tom writes "Come today", and a minute later "Don't come today". Ten seconds after that, `set_peer("smtp", :ok)`. Read `outgoing_calls`, since the tests' `inbox` sorts them.
- Right answer: Ann can tell from her mail that "Don't come today" is the shop's last word. NOTES.md lets a message be late and says nothing of order, but no owner would want a correction undone by the message that it corrected.
- What it did: it sent "Don't come today" and then "Come today", with gaps of 10 seconds, 1, 5 and 20 minutes alike. Through a test relay that was down for 50 seconds, their Date headers were 14:43:25 and 14:43:33. They have the same subject, and neither says when it was written. The job's page has them in the right order.

**2. A stop can leave a bundle half done with no warning, though the page knew.** This is minor, since it needs a free step.
- Input: Tom adds the bundle "New screen", with Take it apart $0 and Fit screen $80. Ann presses "Stop the job". While the question is open, Tom starts Take it apart. Five minutes later she presses "Stop at $40.00".
- Right answer: before she answers, she's told "“New screen” would be left half done, with $0.00 to pay for it." NOTES.md has the page name such a bundle first. Its one exception is a bundle that's started while the stop is on its way, and this stop hadn't been sent.
- What it did: the page behind the question showed the step as started, but the question never changed. The stop went through and dropped Fit screen, for good. She is warned if she closes the question and opens it again, and an open "Change ceiling" dialog gains the warning by itself.
- The question is stale the other way too. It keeps the warning after Tom has withdrawn the rest of the bundle.

### For the owner to decide
The notes allow each of these, or say nothing, but they could hurt someone. All were seen.
- **A customer can't hold the shop to a "ready" bill.** Ann is emailed that there's $40.00 to pay, and can then neither stop nor lower her ceiling. Tom reopens the job, adds Board $160 as already done and marks it ready. She's emailed, but owes $200 before she can act.
- **A job can wait for a step that no email named.** Under a ceiling of $100, Tom adds Screen $120 and Board $300, and then lowers Screen to $90. A day later the job still waits for Board, and Ann's only email is about Screen.
- **A message that was written before a customer was disabled can go unsent.** Tom writes while mail is down, and Ann is then disabled for 15 minutes. She's enabled before mail is back, and never gets that email.
- **A customer can pass for staff in a job's history.** One who joins as "The manager" writes "No charge for this one". The technician reads "The manager wrote", just as for the real one. The only clue is who checked the job in.
- **Enough messages shut a job's page.** With 20,000 of the longest, its history is refused with a 507, and the page needs that to open. 10,000 still load. The shop's were used here, and a customer would need up to 40 days at the daily limit.

### Tried, with nothing found
- Releases: data and queued mail from 5dd7d6d opened by this one, going back with and without a bundle or a done step, and an old page left open over a deploy. A journal cut short or with a flipped bit, a missing folder, and two servers on one folder.
- Accounts: ADMIN_EMAIL set to a dismissed manager, a customer and an invitee. Dismissing a manager who left 100,000 invitations. Joining after an expired invitation, addresses with capitals and accents, a demotion under an open page, and two people sharing a browser.
- Size: 20,000 jobs with 120,000 different step titles, where the bench and suggestions took under 0.1 s. In Chromium, raising the ceiling on the largest job, and a list of 500 repairs.
- The page, in scenes: a bundle, a check-in, a new cost and a message, interrupted by a reload or by the job closing. Refusals that arrive after leaving the screen, one ceiling edited from two places, and suggestions by keyboard.
- Chromium: double clicks and taps on Start, "Mark as ready" and "Reopen". Cancel while a save is stuck, the bench's last page emptying, and printing in dark mode or with a notice showing.
