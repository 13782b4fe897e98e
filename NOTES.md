# Notes

## Open questions
None.

## Rules that always hold
Who may see and do what:
- **A visitor** can only join, sign in and reset a password.
- **A customer** checks computers in. They see their own jobs and nobody else's, and on those they change the ceiling, turn work down, stop the job and write to the shop.
- **A technician** sees every job. They add, start, finish and withdraw steps, add and withdraw bundles, lower costs, write to the customer, mark a job ready and hand the computer back. They also invite and disable customers.
- **A manager** is a technician who also gives out roles.
- On a job for their own computer, a technician or a manager is just the customer.

Money:
1. The steps that are cleared, started or finished never add up to more than my ceiling.
2. Steps are cleared in the order they were added: none is cleared while an earlier one waits.
3. A bundle, or a step that's in none, never waits if it's next in line and fits under my ceiling. No step of a bundle is cleared while another of its steps waits.
4. Only I can check a computer in under my name, change its ceiling, turn down its work or stop its job.
5. My ceiling is never less than the work already started, even if the technician and I act at once.
6. Only a cleared step can be started, and work that's started stays started. A step that's finished, withdrawn, dropped or turned down stays so.
7. Only the shop adds steps, prices them and works on them.
8. A step keeps its place, its bundle and its wording, and its cost never goes up.
9. Once I've stopped a job, it stays stopped, with no step left in line, and nothing else drops a step. A ready job has no work left. Only an open job gains steps, or has its bill go up.
10. If the bill changes before my stop arrives, the job isn't stopped until I've seen the new one. A raise or a new ceiling is refused in the same way if my ceiling isn't the one that was on my screen.
11. A job is never deleted or given to someone else, and doesn't change once I've collected the computer. Its ticket is its own, and that, its computer, its problem and its check-in time never change.
12. Every change to a job is in its history, which is never rewritten. Only I and the shop can add to it, and each line says who really did that, and when.
13. While I'm disabled, none of my bills goes up, even if a step is started just as I'm disabled. Nobody can add or start a step on any job of mine, even a free one.

Accounts and email:
14. Once a manager who has joined is disabled or demoted, no earlier staff invitation works.
15. What an email says of my job's state and money is true when it's sent.

Turning down:
16. Turning down work never changes my bill or my ceiling. It's only done on an open job, to steps in line, and in a bundle to all of those at once.
17. I never pay for a step that I turned down, even if the technician starts it at the same moment: just one of us succeeds.

A step that's added as already done:
18. It's only added if an ordinary step would be cleared in its place: nothing waits, and it fits in the room that's left. So it never sends a cleared step back to wait.
19. It's saved whole, or nothing is saved.
20. I'm charged for it just once, even if the technician's request is lost and sent again.

Any step:
21. A step that was typed once is never added twice without a warning to the technician.

Messages and history:
22. No email passes off an older message as the shop's latest.
23. No customer's line of history can pass for the shop's.

## Other rules
- Spent is the finished steps. The bill for walking away adds the steps that have been started, each in full, even if the shop never finishes it. Cleared adds the steps that may be started. There is no fee for stopping, and no tax: a diagnosis is a step like any other.
- A cheap step never passes one that's waiting, even if it's free. The shop can withdraw the dear one.
- Cleared steps may be started in any order. So a lower ceiling can send an early step back to wait while a later one, which was already started, goes on.
- The form for the next step has a box, "Already done", which starts unticked and is unticked after each step that's added. The form for bundles has none. While it's ticked, the note beside the button gives what the bill will come to, or why the step can't be added. A refusal says why, and keeps what was typed and ticked. If the form goes because the job was closed or its customer disabled, the text is quoted, and the form comes back filled in.
- If a step may have been saved, the next press either counts as the earlier one or is stopped with a warning, whether or not its form has gone and come back. Once warned, the technician may press again to add another. A step that was plainly refused is added at the first press.
- A step that's added as already done is finished at once, with one line of history and no email. It has any step's limits, becomes a suggestion, and is then like any other finished step. It's refused if it's over the ceiling or another step waits, even if it's free.
- A bundle is 2 to 20 new steps under a name, which has a step title's limits. It joins the back of the line whole, or is refused whole. Two bundles may have the same name. Each of its steps becomes a suggestion, and its name doesn't.
- A bundle's steps in line are cleared as one step, even once others have started. They're started, finished, repriced and billed singly. The shop can withdraw one, or all that are in line when its request arrives.
- The job's page and the printed bill show a bundle's steps under its name and its total, which leaves out steps that won't be done. A waiting bundle shows the least ceiling that clears it. The prompt names a bundle in place of its steps.
- Before turning down a step or a bundle, the customer confirms, and is told which steps would then be cleared. It's refused, saying why, if any of its steps has been started, withdrawn or repriced since they were asked. It isn't refused because one was cleared, sent back to wait or finished, or because other work changed.
- A step that's turned down costs nothing, and can't be started, withdrawn or repriced. The shop may add the work again as a new step, even one that's already done. Turning down causes no email.
- If a stop, a turn-down or a lower ceiling would leave a started bundle's other steps dropped, turned down or newly waiting, the page first names it as left half done, with what they'd still pay for it. For a ceiling, that shows as they type. For a ceiling or a stop, it follows the job while the question is open. A stop or a lower ceiling isn't refused because a bundle was started while it was on its way, so then there's no warning.
- The question before a stop keeps to the bill that it opened with. If the bill changes, it gives the new one and says that they have to ask again. It closes, and says so, if the job stops being open.
- Adding, withdrawing or turning down a bundle is one line of history, and so is turning down a step. Its amount is that of the steps that were added, withdrawn or turned down.
- Amounts are in US dollars, from $0 to $100,000, and a job has at most 200 steps, counting each of a bundle's. If the steps come to more than $100,000, the customer isn't offered "Raise to $X", and is told why.
- Whenever a step or a bundle would take its job past 200 steps, its form's note says so and promises nothing, even before a cost is typed.
- Anyone may join. In any 24 hours, a customer can make 500 check-ins, messages and changes of ceiling in all. A stop or a turn-down isn't counted or refused, and the shop has no limit.
- A late request is judged by the job as it stands. So it still goes through if a ceiling or a status was changed and then changed back meanwhile.
- A job can be marked ready only when every step is finished, withdrawn or turned down. The shop can reopen a ready job, and the customer can't stop one.
- A stopped job's computer can be handed back at once. Until then, the shop may finish the steps that it had started.
- The shop can lower the cost of any step that isn't withdrawn, dropped or turned down, even to nothing, until the computer is handed back. That's also how it makes good a step that was started by mistake.
- Disabling a customer changes no job, so cleared steps can be started once they're enabled. Meanwhile the shop can finish, withdraw, lower a cost, write, mark ready, reopen and hand back. The job's page says that they're disabled and get no email. The bench marks the job, and keeps it on the same shelves.
- Disabling or demoting a manager who has joined withdraws every unaccepted invitation for someone who is now a technician or a manager, whoever sent it. Whoever made the change is shown those addresses, until they dismiss that notice or reload. No other change to an account withdraws any, and nor does disabling a manager who already is. People who have joined stay, and a dismissal doesn't point them out. An invitation from a manager who was dismissed before rule 14 was released works until it expires or is withdrawn at /people.
- The bill is paid at the counter. The app takes no payments.
- Either side can print the bill once the job isn't open. It has the problem and every step, and not the messages or the history.
- Each line of history that isn't the reader's own has a badge, "Customer" or "Shop", before its author's name. That goes by the author's side on that job, whatever their role is now.
- Messages about a job close when the computer is handed back.
- The bench's "To do" has every job that the shop can act on, including one that's waiting but has cleared steps, and one whose customer wrote last. A job on which work was turned down is marked, and stays there until the shop next changes it or writes, or the customer stops it.
- A customer is emailed when a new step or bundle makes their job wait, when the shop writes, when the computer is ready, and when the job is reopened. Further steps on a job that's already waiting send nothing.
- An email is judged when it's sent. "Ready" goes only if the job is ready then, and "isn't ready after all" only if it's open. "Waiting for you" goes only if a step is waiting, and names the first such step, with the total that it would bring the work to. If that step is in a bundle, it names the bundle and counts all its steps in line, and doesn't call a started bundle unstarted. It ends "You can raise the ceiling, turn the work down, or stop the job.", or where a ceiling can't be that high, "You can write to us, turn the work down, or stop the job." An email about a job is tried until the relay takes it, even if the relay has refused it.
- One of those three that can't go yet, because it isn't true or the customer is disabled, is kept until the computer is picked up. It goes within ten minutes of when it can, and only once, however often it was called for meanwhile. A message to a disabled customer is never emailed, and stays on the job's page.
- The shop's messages go as written, however late, and in any order. If the shop has written again on that job by the time that one is emailed, the email begins "We've written again since this message. Our latest is on the job's page." The customer's own messages don't count.
- As a technician types a step, they're offered earlier ones, each at the price that it was last added for.
