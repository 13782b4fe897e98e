# Fix It Up To

A repair shop's portal. A customer checks in a computer and names a ceiling, the most that may be spent on it. Technicians add steps, and those that fit are cleared at once, in order. The rest wait until the customer raises the ceiling, turns work down or stops the job. Steps that are no use without each other can be added as a bundle, which is cleared or turned down as one. A quick step can be added as already done, if it would have been cleared. Both sides see what's spent, what's cleared and the bill for walking away, along with their messages and the job's history.

    ADMIN_EMAIL=you@example.com ADMIN_PASSWORD=a-long-password stet run --watch

Open http://127.0.0.1:8081. Those two settings add a manager, who can work on jobs and invite technicians at /people. To be a customer, create another account in a private window. `stet run` prints each email, with the code to join, and needs Node 22.15 or later. Managers can demote or disable each other, which also withdraws every open invitation for staff.

NOTES.md has the rules. In the code, start at share/plan.stet, which decides what's cleared. Then read src/job_rules.stet and src/history_rules.stet, which every change to a job has to pass, and src/access.stet, which says who may see and do what. The page is in site/.

## What's proved
`stet prove` shows these, trusting Stet's store to make changes one at a time and its server to say who is calling. They say nothing of a call that panics, which saves nothing.

The proofs stop short of the page. That it shows each amount under the right label, adds up a bundle, and sends the server what was on the screen is only tested. So is who gets made staff, or disabled.

A step is *in line* while it's waiting or cleared, and hasn't been started.

Of any job's steps and ceiling (share/plan.stet):
- What's cleared, started or finished never comes to more than the ceiling.
- No step is left cleared to start while an earlier one waits. The first one that waits really doesn't fit, counting its bundle's other steps in line.
- No step of a bundle is cleared while another of its steps waits.
- The amount spent, the bill for walking away, the amount cleared and the room that's left each count just the right steps. What's spent is never more than the bill.
- The amount in "Raise to $X" is above the ceiling, and is the least that clears every waiting step. The ceiling that one waiting step or bundle is said to need is the least that clears it.

Of every change that a request can save, even in code that's added later (src/job_rules.stet, src/history_rules.stet and src/state.stet):
- Only a job's customer changes its ceiling or stops it, and the ceiling is never less than the work already started.
- Only staff add, reprice, start, finish or withdraw steps, or mark a job ready, reopen it or hand it back, and never on their own computer's job.
- A new step goes after all the others, at its quoted cost, and is in line or already done. No step is removed, moved, regrouped, reworded or made dearer.
- A step is only added as already done if it's in no bundle and leaves nothing waiting. Any other step has to be cleared before it's started.
- Started work stays on the bill, though the shop may lower its cost. A step that's finished, withdrawn or dropped stays so.
- Only a job's customer turns down a step, while the job is open and the step is in line. That leaves none of its bundle in line, and changes neither the bill nor the ceiling.
- A step that's turned down is never billed. The shop can still add the same work as a new step, even as already done, and bill that.
- A stop drops every step in line, and nothing else drops any. A stopped job is never reopened, and a ready job has no work left.
- Only an open job gains steps or has its bill go up. A job and its history don't change once it's collected.
- While a customer is disabled, none of their bills goes up, and no step is added or started on any of their jobs.
- A job begins open and empty, with the next ticket and the real time, and belongs to whoever checked it in. It's never deleted or given away, and its ticket, computer, problem and check-in time never change.
- Every change to a job adds a line at the end of its history, with its real author and time. Only the job's customer or staff add a line, and none is rewritten. What a line says was done is only tested.
- Only staff set the suggested prices, or someone else's name.

Of a person's decisions (src/decisions.stet):
- A stop or a handing back only goes through at the bill that the person was shown.
- A raise or a new ceiling only goes through if the job's ceiling is the one that the customer was shown.
- A check-in, a raise or a new ceiling saves just the amount that they chose. A raise leaves nothing waiting.
- A customer can always stop their open job at the right bill. They have to be signed in, which a disabled customer can't be.
- On their open job, from an up-to-date screen, a customer can set any ceiling from the started work up to $100,000, take any raise that's offered, and turn down anything that's in line.
- A turn-down only goes through if no part of that step or bundle has been started or repriced since the customer was shown it. All of it that they saw in line is then turned down, and no other work is.
- Adding a step as already done saves just that step, finished, and raises the bill by its cost. The ceiling and the other steps don't change. That it becomes a suggestion and sends no email is only tested.
- The shop can add such a step to someone else's job just when the job is open and has under 200 steps, its customer isn't disabled, nothing waits and the step fits.
- The shop can always hand back someone else's computer at the right bill, once its job is ready or stopped.

Those proofs leave out a customer's daily limit, which can refuse a raise or any new ceiling, even a lower one. That it never refuses a stop, a turn-down or the shop is only tested. They're also about one request, so none says that a step that's sent twice is charged for once.

Of the facts that go into an email (src/notices.stet):
- A "ready" is only written if the job is ready, an "isn't ready after all" if it's open, and a "waiting for you" if a step waits.
- Its bill and ceiling are the job's.
- A "waiting for you" names the first step that waits, or that step's bundle, and rightly says whether the bundle has been started. Its total is what that step, or the bundle's steps in line, would bring the work to, which is over the ceiling.

It isn't proved that an email is sent. Which changes call for one, who gets it, its wording, whether the shop has written again, and that its facts are read at the moment of sending are only tested.

Of who sees what (src/main.stet, src/access.stet, src/jobs.stet and src/privacy.stet):
- A saved job or its history is only opened for its customer or for staff. The exceptions are the server's own rules and indexes, and the task that emails customers.
- When a customer asks for a job or its history, the answer doesn't depend on anyone else's job, or even on whether that exists. Their own list has nobody else's jobs.

That other replies give nothing away, and that no answer depends on another job's history, are only tested.

## What's checked as it runs
- The rules for every change are checked again as each is saved, and the first three about steps whenever a plan is made.
- A customer's daily limit (src/daily_limit.stet) is checked on each change.
- An email about a job is judged again just before its last line goes to the relay, and is broken off if it has gone stale. It can't be called back once the relay has it.
- The proof that a job's status agrees with its steps takes it that they agreed before the change. A new release checks that of every saved job, and won't start otherwise. The other rules for changes aren't checked on what an earlier release saved.

## What's only tested
- That any other fair request is accepted, and saves and records what was asked for. src/model.tests compares the server with a plain model for that, on random actions.
- That the page offers just the buttons that would work, which is compared with the same model.
- That a refusal says why, and that a form's note only promises a step or a bundle that the job has a place for (src/full_job_page.tests).
- What a customer is told before they choose: which steps a turn-down would clear, and which bundles would be left half done. An open question about a stop or a ceiling is compared with the plain model as the job changes.
- That each line of history is marked with its author's side, whatever their name or role, and that no name can be drawn where the mark is (src/sides.tests).
- That disabling or demoting a manager ends every staff invitation, and that no other change to an account ends any (src/dismissal.tests).
- That a customer gets just the right emails after an outage, which is compared with the plain model too, and that a late message says so if the shop has written again (src/late_messages.tests).
- Two people acting at once, lost and late requests, crashes and restarts. That includes that a step that's already done is saved whole, and charged for once if its request is sent again, and that no step or bundle is added twice without a warning, even if its form has gone and come back (src/added_once.tests). A technician who types it again after a reload, or in another tab, adds a second step.
- That no other reply gives one customer another's job or messages. Ticket numbers and ids do show roughly how busy the shop is.
- The bench, the emails, the accounts, and the page's figures, lists and buttons.
- That the bench still opens with 40,000 jobs of the longest descriptions on it, that a job of ten of the largest bundles can be approved and turned down, that one can be filled with the largest steps as already done, and that a manager who has left 10,000 invitations can be disabled (test/flood.mjs).
- What's on a printed bill. Opening the print dialog and breaking a long bill into pages aren't tested.

Run them with `stet test`, which needs Chromium for the printed bill and a phone's layout. `.ci/run` runs the proofs and the tests in full.

## Stet's parts
The page uses the look, data_table, tabs, dialog, menus, toasts, combobox, relative_time, avatar and icons. A job's steps are a plain list and not a data_table, since their order is the rule and mustn't be sorted away. The question before a turn-down is a dialog.AlertDialog and not `dialog.confirm`, which would close without saying why if the step were started meanwhile. So is the one before a stop, since `dialog.confirm` can't change its words while it's open. The meter is drawn by hand, as there's no part for charts.

## Putting it online
Jobs that were saved before there were bundles open as they were. Once a bundle or a step that's already done has been added, or work turned down, a release from before that feature won't start on the data.

For a hosting service, run `stet release --verify --target x86_64-linux-gnu` and then `stet deploy docker`, which adds a Dockerfile and out/backup. Ship everything in out/, and give it these settings. `stet doc DEPLOY BACKUPS` has the rest.
- HOST=0.0.0.0 serves other machines, and PORT is 8080 by default. HOSTS lists the names that people call it by, separated by commas, such as notes.example.com or a router's nas.lan or nas.fritz.box. The server refuses any other, apart from an address or a local name such as localhost.
- STET_BEHIND_PROXY=https says that a proxy in front of it handles TLS. With no proxy, as on a local network, set it to `none`. Passwords and cookies then travel unencrypted.
- DATA is the folder that it saves in, which has to be on a disk that lasts. After the first start, set DATA_THERE=1, so that it won't start empty if that disk is missing. Back it up with `out/backup --from FOLDER --to NEW_FOLDER`, and never with cp.
- ADMIN_EMAIL and ADMIN_PASSWORD add a manager. Use an address that's yours, since its mail can reset the password. If no manager can sign in, a new address adds another.
- SMTP is the mail relay's HOST:PORT, and SMTP_LOGIN is user:password@HOST if it needs a login. MAIL_FROM is the sender's address, and SITE_URL is where a mail's links lead.
