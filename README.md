# Fix It Up To

This is a repair shop's portal, which lets the shop keep working without asking about every part. A customer checks in a computer and names a *ceiling*, the most that may be spent on it. Technicians add *steps*, and those that fit are *cleared* to start, in order. The rest wait until the customer raises the ceiling, turns work down or stops the job. Steps that are no use without each other can be added as a *bundle*, and a quick step can be added as already done. Both sides see the same figures and history, and can write to each other.

## Try a repair
You need Stet, and Node 22.15 or later. This starts the server with one manager, who can work on jobs and invite technicians at /people.

    ADMIN_EMAIL=you@example.com ADMIN_PASSWORD=a-long-password stet run --watch

1. Open http://127.0.0.1:8081, and sign in with that address and password. This window is the shop.
2. Open the same address in a private window, to be the customer. Press "Create an account", enter ann@example.com, the name Ann and a long password, and press "Join". The terminal prints each email, so copy the code from there and press "Join" again.
3. As Ann, press "Check in a computer". Enter ThinkPad, say what's wrong, put 100 in "Fix it up to", and press "Check it in".
4. As the shop, open ThinkPad on the bench. Add the step Diagnosis, at a cost of 40. It fits, so press "Start" and then "Finish".
5. Add Screen, at 120. The form says "It's $60.00 over the ceiling, so it will wait.", and the step has no "Start" button.
6. Ann's page now says "1 step is waiting for you". She has spent $40.00, and could walk away for that. Press "Raise to $160.00".
7. As the shop, start and finish Screen, and press "Mark as ready". Ann is told that there's $160.00 to pay.
8. The app takes no payments, so Ann pays at the counter. Press "Hand it back", and then "Paid and handed back".

The amount *spent* counts the finished steps. The *bill* adds those that are started, and the amount *cleared* adds those that may be. A step is *in line* while it's waiting or cleared, and hasn't been started.

## What's proved
`stet prove` shows the following, trusting Stet's store to make changes one at a time and its server to say who is calling. The proofs say nothing of the page, or of a call that panics, which saves nothing.

**Clearing** (share/plan.stet)
- What's cleared, started or finished never comes to more than the ceiling.
- No step is cleared while an earlier one waits, or another of its bundle. The first step or bundle that waits really doesn't fit.
- The amount spent, the bill, the amount cleared and the room that's left each count just the right steps.
- "Raise to $X" is a raise, and is the least that clears every waiting step. The ceiling that one step or bundle is said to need is the least that clears it.

**Every change that's saved,** even by code that's added later (src/job_rules.stet, src/history_rules.stet and src/state.stet)
- Only a job's customer changes its ceiling, turns down its work or stops it. The ceiling always covers the work already started.
- Only staff add, price or work on steps, mark a job ready, reopen it or hand it back, and never on their own job. Only they set suggested prices or someone else's name.
- A new step goes last, at its quoted cost. No step is removed, moved, regrouped, reworded or made dearer.
- Only a cleared step is started, and it then stays on the bill. A step is only added as done if it's in no bundle and leaves nothing waiting. A step that's finished, withdrawn, dropped or turned down stays so.
- A turn-down takes all of a bundle's steps in line, and changes neither the bill nor the ceiling. Those steps are never billed.
- Only an open job gains steps or has its bill go up, and not while its customer is disabled. A stop drops every step in line and is final, and a ready job has no work left.
- A job is never deleted or given away, and what was checked in never changes. Nothing changes once it's collected.
- Every change to a job adds a line to its history, with its real author and time. No line is rewritten, or added by a stranger.

**One request's decision** (src/decisions.stet)
- A stop or a handing back only goes through at the bill that the person was shown. At that bill, a signed-in customer can always stop their open job, and the shop can always hand back someone else's that's ready or stopped.
- A check-in, a raise or a new ceiling saves just the amount that was chosen, and only replaces the ceiling that the customer was shown.
- A turn-down takes just the work that the customer saw, and only if none of it has been started or repriced since.
- From an up-to-date screen of their open job, a customer can set any ceiling that covers the started work, take any raise that's offered, and turn down anything in line. That leaves out their daily limit (see "Limits").
- The shop can add a step as already done just when it may add one and that step would be cleared. The job gains just that step.

**An email's facts** (src/notices.stet)
- "Ready", "isn't ready after all" and "waiting for you" are only written if they're true of the job, and have its amounts. The last names the first step or bundle that waits.

**Who sees what** (src/main.stet, src/access.stet, src/jobs.stet and src/privacy.stet)
- A job or its history is only opened for its customer or for staff, apart from the server's own rules, indexes and email.
- When a customer asks for a job or its history, the answer doesn't depend on anyone else's job. Their list has only their own.

## What's checked as it runs
The rules for every change are checked again as it's saved, along with the daily limit. An email about a job is judged again just before its last line is sent. A new release won't start unless each saved job's status agrees with its steps, which the proof of that rule relies on. The other rules for changes aren't checked on what an earlier release saved.

## What's only tested
`stet test` runs the tests, some of which need Chromium. `.ci/run` runs the proofs and the tests in full.
- Any other fair request is accepted, and saves and records what was asked for. src/model.tests compares the server with a plain model for that, on random actions.
- The page shows the right amounts, sends what was on the screen, and offers just the buttons that would work. Its notes, warnings, refusals and marks for "Customer" and "Shop" are right.
- The right changes cause an email, which reaches the right person after an outage, in the right words and with the facts as they are then. A late message says so if the shop has written again.
- If two people act at once, each gets the right answer. A lost request, a crash or a restart never adds a step twice without a warning.
- The daily limit never refuses a stop, a turn-down or the shop.
- No other reply gives away another customer's job, and no answer depends on another job's history.
- Accounts, roles, invitations, suggestions, the bench and the printed bill work as NOTES.md says.
- The built server copes with 40,000 jobs, a job of 200 of the largest steps, and dismissing a manager who left 10,000 invitations (test/flood.mjs).

Opening the print dialog and breaking a long bill into pages aren't tested.

## Limits
- Typing a step again after a reload, or in another tab, adds a second one.
- The shop can add work that was turned down as a new step, even as already done, and bill that.
- A customer's daily limit can refuse any change of ceiling, even a lower one.
- A job's page loads its whole history, so it won't open with some 20,000 of the longest messages.
- An email can't be called back once the relay has it.
- Ticket numbers and ids show roughly how busy the shop is.
- Any manager can demote or disable another. Staff whom the dismissed one had invited stay if they've joined, and aren't pointed out.

## Putting it online
For a hosting service, run `stet release --verify --target x86_64-linux-gnu` and then `stet deploy docker`, which adds a Dockerfile and out/backup. Ship everything in out/, and give it these settings. `stet doc DEPLOY BACKUPS` has the rest.
- HOST=0.0.0.0 serves other machines, and PORT is 8080 by default. HOSTS lists the names that people call it by, separated by commas, such as notes.example.com or a router's nas.lan or nas.fritz.box. The server refuses any other, apart from an address or a local name such as localhost.
- STET_BEHIND_PROXY=https says that a proxy in front of it handles TLS. With no proxy, as on a local network, set it to `none`. Passwords and cookies then travel unencrypted.
- DATA is the folder that it saves in, which has to be on a disk that lasts. After the first start, set DATA_THERE=1, so that it won't start empty if that disk is missing. Back it up with `out/backup --from FOLDER --to NEW_FOLDER`, and never with cp.
- ADMIN_EMAIL and ADMIN_PASSWORD add a manager. Use an address that's yours, since its mail can reset the password. If no manager can sign in, a new address adds another.
- SMTP is the mail relay's HOST:PORT, and SMTP_LOGIN is user:password@HOST if it needs a login. MAIL_FROM is the sender's address, and SITE_URL is where a mail's links lead.

Jobs and queued emails from earlier releases still open. Once a bundle or a step that's already done has been added, or work turned down, a release from before that feature won't start on it. Early releases didn't withdraw a dismissed manager's invitations, so those work until they expire or are withdrawn at /people.

## Changing it
NOTES.md has the rules, and AGENTS.md says how to work here. Start at share/plan.stet, which decides what's cleared. Then read src/job_rules.stet, which every change to a job has to pass, and src/access.stet, which says who may see and do what.

The page, in site/, uses Stet's look, data_table, tabs, dialog, menus, toasts, combobox, relative_time, avatar and icons. The steps aren't a data_table, since their order mustn't be sorted away. The questions before a stop and a turn-down aren't a `dialog.confirm`, which can't change its words while it's open, and would close without saying why. The meter is drawn by hand, as there's no part for charts.
