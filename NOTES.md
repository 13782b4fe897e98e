# Notes

## Open questions
None.

## Rules that always hold
"I" is a job's customer.

Clearing:
1. The steps that are cleared, started or finished never add up to more than my ceiling.
2. Steps are cleared in the order they were added: none is cleared while an earlier one waits, even if it's free.
3. A bundle's steps in line are cleared as one, even once its others have started. A bundle, or a step that's in none, never waits if it's next in line and fits under my ceiling.
4. My ceiling is never less than the work already started, even if the technician and I act at once.

Who may see and do what:

5. A visitor can only join, sign in and reset a password. Anyone may join, and a customer sees nobody else's jobs.
6. Only I can check a computer in under my name, change its ceiling, turn down its work or stop its job.
7. Technicians and managers are the shop, and see every job. Only they add, price, start, finish and withdraw work, mark a job ready, reopen it and hand the computer back. On a job for their own computer, they're just the customer.
8. A technician can invite and disable customers, and only a manager gives out roles.
9. Disabling or demoting a manager who has joined withdraws every unaccepted invitation for someone who is now staff, whoever sent it. Whoever made the change is shown those addresses, until they dismiss that notice or reload. No other change to an account withdraws any, and nor does disabling a manager who already is.
10. While I'm disabled, none of my bills goes up, even if a step is started just as I'm disabled. Nobody can add or start a step on any job of mine, even a free one. The shop can still do everything else.

Steps:

11. A step keeps its place, its bundle and its wording, and its cost never goes up.
12. Only a cleared step can be started, and work that's started stays started. A step that's finished, withdrawn, dropped or turned down stays so.
13. A step is only added as already done if an ordinary step would be cleared in its place: nothing waits, and it fits in the room that's left, even if it's free. It's saved whole and finished, or nothing is saved.
14. Work that was typed once is never added or charged for twice without a warning. If it may have been saved, the next press either counts as the earlier one or is stopped with that warning, even if its form has gone and come back. Once warned, the technician may press again to add another. A step that was plainly refused is added at the first press.
15. I can only turn down steps in line on an open job, and in a bundle all of those at once. That never changes my bill or my ceiling. I never pay for such a step, even if the technician starts it at the same moment: just one of us succeeds.

Jobs:

16. Only an open job gains steps, has its bill go up or can be stopped. A ready job has no work left. A job that I've stopped stays stopped, with no step left in line, and nothing else drops a step.
17. If the bill changes before my stop arrives, the job isn't stopped until I've seen the new one. A raise or a new ceiling is refused in the same way if my ceiling isn't the one that was on my screen.
18. A job is never deleted or given to someone else. Its ticket is its own, and that, its computer, its problem and its check-in time never change. Once I've collected the computer, the job doesn't change and takes no more messages.

History and email:

19. Every change to a job is in its history, which is never rewritten. Only I and the shop can add to it, and each line says who really did that, and when.
20. No customer's line of history can pass for the shop's. Each line that isn't the reader's own has a badge, "Customer" or "Shop", before its author's name. That goes by the author's side on that job, whatever their role is now.
21. What an email says of my job's state and money is true when it's sent. "Ready" goes only if the job is ready then, "isn't ready after all" only if it's open, and "waiting for you" only if a step is waiting.
22. No email passes off an older message as the shop's latest. If the shop has written again on that job by the time that one is emailed, the email begins "We've written again since this message. Our latest is on the job's page." My own messages don't count.

## Other rules
Money:
- A step that's been started is billed in full, even if the shop never finishes it. There is no fee for stopping, and no tax: a diagnosis is a step like any other.
- Amounts are in US dollars, from $0 to $100,000. If the steps come to more than that, the customer isn't offered "Raise to $X", and is told why.
- Cleared steps may be started in any order. So a lower ceiling can send an early step back to wait while a later one, which was already started, goes on.
- The shop can lower the cost of any step that isn't withdrawn, dropped or turned down, even to nothing, until the computer is handed back. That's also how it makes good a step that was started by mistake.
- A stopped job's computer can be handed back at once. Until then, the shop may finish the steps that it had started.
- Either side can print the bill once the job isn't open. It has the problem and every step, and not the messages or the history.

Adding work:
- A job has at most 200 steps, counting each of a bundle's. If a step or a bundle would take it past that, its form's note says so and promises nothing, even before a cost is typed.
- As a technician types a step, they're offered earlier ones, each at the price that it was last added for. Those include a bundle's steps and steps that were already done, but not a bundle's name.
- The box "Already done" starts unticked, and is unticked after each step that's added. While it's ticked, the note beside the button gives what the bill will come to, or why the step can't be added.
- A refused step's form says why, and keeps what was typed and ticked. If the form goes because the job was closed or its customer disabled, the text is quoted, and the form comes back filled in.
- A bundle is 2 to 20 new steps under a name, which has a step title's limits. It joins the back of the line whole, or is refused whole. Two bundles may have the same name.
- A bundle's steps are started, finished, repriced and billed singly. The shop can withdraw one, or all that are in line when its request arrives.
- The job's page and the printed bill show a bundle's steps under its name and its total, which leaves out steps that won't be done. The prompt names a bundle in place of its steps.

A customer's choices:
- Before a turn-down, the customer confirms, and is told which steps would then be cleared. It's refused, saying why, if any of its steps has been started, withdrawn or repriced since they were asked. It isn't refused because one was cleared, sent back to wait or finished, or because other work changed.
- If the bill changes while the question before a stop is open, the question gives the new one and says that they have to ask again. It closes, and says so, if the job stops being open.
- If a stop, a turn-down or a lower ceiling would leave a started bundle's other steps dropped, turned down or newly waiting, the page first names it as left half done, with what they'd still pay for it. For a ceiling, that shows as they type. For a ceiling or a stop, it follows the job while the question is open, but there's no warning of a bundle that's started once the answer is on its way.
- In any 24 hours, a customer can make 500 check-ins, messages and changes of ceiling in all. A stop or a turn-down isn't counted or refused, and the shop has no limit.
- A late request is judged by the job as it stands. So it still goes through if a ceiling or a status was changed and then changed back meanwhile.

The bench and the history:
- The bench's "To do" has every job that the shop can act on, including one that's waiting but has cleared steps, and one whose customer wrote last. A job on which work was turned down is marked, and stays there until the shop next changes it or writes, or the customer stops it.
- The bench marks a disabled customer's jobs, and a job's page says that they're disabled and get no email.
- Adding a step as already done is one line of history. So is turning down a step, and adding, withdrawing or turning down a bundle. Its amount is that of the steps that were added, withdrawn or turned down.

Email:
- A customer is emailed about a job only when a new step or bundle makes their job wait, when the shop writes, when the computer is ready, and when the job is reopened. Further steps on a job that's already waiting send nothing.
- "Waiting for you" names the first step that waits, with the total that it would bring the work to. If that step is in a bundle, it names the bundle and counts all its steps in line, and doesn't call a started bundle unstarted. It ends "You can raise the ceiling, turn the work down, or stop the job.", or where a ceiling can't be that high, "You can write to us, turn the work down, or stop the job."
- One of rule 21's emails that can't go yet, because it isn't true or the customer is disabled, is kept until the computer is picked up. It goes within ten minutes of when it can, and only once, however often it was called for meanwhile. A message to a disabled customer is never emailed, and stays on the job's page.
- An email about a job is tried until the relay takes it, even if the relay has refused it. Late emails go in any order.
