# Fix It Up To

A repair shop's portal. A customer checks in a computer and names a ceiling, the most that may be spent on it. Technicians add steps, and those that fit are cleared at once, in order. The rest wait until the customer raises the ceiling or stops the job. Both sides see what's spent, what's cleared and the bill for walking away, along with their messages and the job's history.

    ADMIN_EMAIL=you@example.com ADMIN_PASSWORD=a-long-password stet run --watch

Open http://127.0.0.1:8081. Those two settings add a manager, who can work on jobs and invite technicians at /people. To be a customer, create another account in a private window. `stet run` prints each email, with the code to join, and needs Node 22.15 or later. Managers can demote or disable each other.

NOTES.md has the rules, and the questions that the brief left open. In the code, start at share/plan.stet, which decides what's cleared. Then read src/job_rules.stet, which every change to a job has to pass, and src/access.stet, which says who may see and do what. The page is in site/.

## What's proved
`stet prove` shows these, trusting Stet's store to make changes one at a time.

Of the function that clears steps, for any steps and any ceiling that covers those already started:
- What's cleared, started or finished never comes to more than the ceiling.
- No step is left cleared to start while an earlier one waits, and the first one that waits really doesn't fit.

Those two are also checked whenever a job's plan is made, so a mutation that skipped that function couldn't save one that breaks them.

Of every mutation, including any that's added later:
- Only a job's customer changes its ceiling or stops it, and the ceiling is never less than the work already started.
- Only staff add, reprice, start, finish or withdraw steps, and never on their own computer's job.
- Only a cleared step is started, and it then stays on the bill. No step is removed, moved, reworded or made dearer.
- A stopped job is never reopened, and its bill never goes up. A job doesn't change once it's collected.
- No job is deleted or given to someone else, and no line of its history is rewritten.

Apart from the rules and the store's indexes, only one function can look inside a saved job or its history, and it does so only for the customer or for staff. What's done with its answer is only tested.

## What's only tested
- That a fair request is accepted, that it saves what was asked for, and that a refusal says why.
- That a stop, an approval or a handing back is refused if its amount has changed since it was shown.
- Two people acting at once, lost and late requests, crashes and restarts.
- That no reply gives one customer another's job. Ticket numbers and ids do show roughly how busy the shop is.
- That every change to a job adds to its history, which is also checked on every change.
- The amount spent, the ceiling that a waiting step needs, the bench, the emails, the accounts, and the page's figures, lists and buttons. Printing a bill isn't tested.

Run them with `stet test`. `.ci/run` runs the proofs and the tests in full.

## Stet's parts
The page uses the look, data_table, tabs, dialog, menus, toasts, combobox, relative_time, avatar and icons. A job's steps are a plain list and not a data_table, since their order is the rule and mustn't be sorted away. The meter is drawn by hand, as there's no part for charts.

## Putting it online
For a hosting service, run `stet release --verify --target x86_64-linux-gnu` and then `stet deploy docker`, which adds a Dockerfile and out/backup. Ship everything in out/, and give it these settings. `stet doc DEPLOY BACKUPS` has the rest.
- HOST=0.0.0.0 serves other machines, and PORT is 8080 by default. HOSTS lists the names that people call it by, separated by commas, such as notes.example.com or a router's nas.lan or nas.fritz.box. The server refuses any other, apart from an address or a local name such as localhost.
- STET_BEHIND_PROXY=https says that a proxy in front of it handles TLS. With no proxy, as on a local network, set it to `none`. Passwords and cookies then travel unencrypted.
- DATA is the folder that it saves in, which has to be on a disk that lasts. After the first start, set DATA_THERE=1, so that it won't start empty if that disk is missing. Back it up with `out/backup --from FOLDER --to NEW_FOLDER`, and never with cp.
- ADMIN_EMAIL and ADMIN_PASSWORD add a manager. Use an address that's yours, since its mail can reset the password. If no manager can sign in, a new address adds another.
- SMTP is the mail relay's HOST:PORT, and SMTP_LOGIN is user:password@HOST if it needs a login. MAIL_FROM is the sender's address, and SITE_URL is where a mail's links lead.
