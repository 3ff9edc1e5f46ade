# The Next Country

A launch checklist in which work for one language or currency counts for every country that shares it. The expansion lead lists countries and defines tasks, and the team claims and finishes the jobs that result. The app shows each country's days left, what finishing it would take off the others, and a launch order that always takes the closest country next.

    ADMIN_EMAIL=you@example.com ADMIN_PASSWORD=choose-a-password stet run --watch

Open http://127.0.0.1:8081 and sign in with those details, as the lead. Invite the rest of the team under People. `stet run` prints their mail instead of sending it, and needs Node 22.15 or later.

    stet prove --thorough
    stet test --thorough --scripts    # also needs Python 3 and Chromium
    stet accept                       # after a saved type changes

## What's proved
No mutation can break these (src/rules.stet):
- Only the lead changes countries, tasks and estimates, or marks a country launched.
- A country isn't launched while any job for it, its languages or its currencies is reopened or unfinished. While it's launched, it isn't removed, and keeps its languages and currencies.
- Only the lead takes a job from its owner, or gives it to someone else.
- Only its owner finishes a job. Only they or the lead reopen it, and it stays reopened until it's finished again.

Given the unfinished days for each language, currency and country, and which countries need them (src/effort.stet, src/launch_order.stet):
- A combined total counts shared work once.
- Finishing one country takes just the work that they share off another.
- The order has each country once, and each has the least work left when its turn comes. Their days add up to the combined total.

## What's only tested
- Getting those days from the saved rows, and drawing them. Page tests read back the figures, lists and bars, and a script compares the built server with a plain model on the largest plan allowed. There, the slowest query takes about a second.
- That a shared job is listed once. It's saved under its task and its language or currency, with one field for an owner. That each language and currency has one spelling is checked on every change.
- That what's allowed does succeed, how ties are broken, and the words of each refusal.
- That a visitor learns nothing of the plan, and a member nothing of anyone's email address.
- Screens that are out of date, people who act at once, lost replies and restarts.

## Reading the code
NOTES.md has the rules and the open questions. In src/, start with rows, rules and access.stet. checklist.stet derives the jobs, and survey.stet turns them into figures. The screens are in site/src/.

The page uses Stet's look, data table, combobox, dialogs, menus, toasts, tooltips and icons. Stet has no chart part, so the bars are CSS. Checklists, tasks, people and the launch order are plain lists and not data tables, since each is read in one fixed order. extra/sortable is left out because the order is worked out, and never dragged.

## Putting it online
For a hosting service, run `stet release --verify --target x86_64-linux-gnu` and then `stet deploy docker`, which adds a Dockerfile and out/backup. Ship everything in out/, and give it these settings. `stet doc DEPLOY BACKUPS` has the rest.
- HOST=0.0.0.0 serves other machines, and PORT is 8080 by default. HOSTS lists the names that people call it by, separated by commas, such as notes.example.com or a router's nas.lan or nas.fritz.box. The server refuses any other, apart from an address or a local name such as localhost.
- STET_BEHIND_PROXY=https says that a proxy in front of it handles TLS. With no proxy, as on a local network, set it to `none`. Passwords and cookies then travel unencrypted.
- DATA is the folder that it saves in, which has to be on a disk that lasts. After the first start, set DATA_THERE=1, so that it won't start empty if that disk is missing. Back it up with `out/backup --from FOLDER --to NEW_FOLDER`, and never with cp.
- ADMIN_EMAIL and ADMIN_PASSWORD add the lead. Use an address that's yours, since its mail can reset the password. If no lead can sign in, a new address adds another. Leads can demote or disable each other.
- SMTP is the mail relay's HOST:PORT, and SMTP_LOGIN is user:password@HOST if it needs a login. MAIL_FROM is the sender's address, and SITE_URL is where a mail's links lead.
