# The Next Country

The Next Country helps a marketplace's team decide which country to launch in next. It's a launch checklist in which work for one language or currency counts for every country that shares it.

The expansion lead lists countries, and defines tasks that are done once per language, per currency or per country. The team claims and finishes the jobs that result. The app shows each country's days left, what finishing it would take off the others, and a launch order that always takes the closest country next.

## Try it
You need Stet, and Node 22.15 or later. Start the app from this folder:

    ADMIN_EMAIL=you@example.com ADMIN_PASSWORD=choose-a-password stet run --watch

1. Open http://127.0.0.1:8081, and sign in with that address and password. You're the lead.
2. Under **Tasks**, add a language task called Translate that takes 8 days, a currency task called Payouts that takes 5, and a country task called Tax that takes 3.
3. Under **Countries**, press **Add country**, type Austria and pick the suggestion, which fills in German and EUR. Press **Add**. Do the same for Mexico (Spanish, MXN) and Spain (Spanish, EUR). Each has 16 days left.
4. Open **Roadmap**. It suggests Austria (16 days), then Spain (11), then Mexico (8), since each gains from the work before it. That's 35 days in all.
5. Open Mexico's checklist. On the Spanish card, press **Claim** beside Translate, and then **Finish**. Mexico now has 8 days left, and so does Spain, which shares that job.
6. Open **Roadmap** again. The order is now Mexico (8 days), Spain (8) and Austria (11), which is 27 days in all.

Once a country has no days left, the lead can press **Mark launched** on its checklist. The lead can also waive a job, for one country or everywhere, and add a country like another, with copies of its waivers. Invite the rest of the team under **People**. `stet run` prints their mail instead of sending it.

## What's proved
A country *has* a job for each task and each of its languages, its currencies and itself. It *needs* those that aren't waived for it.

No change can break these rules (src/rules.stet):
- Only the lead changes countries, languages' names, tasks, estimates or waivers, launches a country or undoes that, or takes a job from its owner or gives it to someone else.
- Only its owner finishes a job. Only they or the lead reopen it, and it stays reopened until it's finished again. An unfinished job only goes to someone on the team, and never gives them more than 10,000.
- A country isn't launched while a job that it needs is reopened or unfinished. A launched country isn't removed, and keeps its languages and currencies.
- A job that no country needs isn't started, estimated, finished, reopened or given an owner. A job is removed just when its task is, or its country if it's that country's own.
- A waiver is for a job that its country has, or that some country has if it's waived everywhere. It's in its lead's name, is never edited, and changes no job's owner, progress or estimate. A reopened job gets no new one. A waiver ends with its task, or when its country no longer has the job.
- Nobody is given someone else's name. A new title or reason, or a new name for a person or a country, has something visible in it.
- Nothing is added to the activity unless a job's owner, progress or waivers, or a launch, has changed. Each of those changes raises a count, by which the server can tell that a screen is out of date.

Three of the lead's changes have proofs of their own:
- Waiving or restoring a job for one country changes no other country's days left or readiness (src/waivers.stet).
- Adding a country like another changes no other country, no task or job, and no waiver but the new country's. If it's refused, it adds no country or waiver. The new country gets just the waivers that the original has for itself: a shared job's if it has that job too and the job isn't reopened, and an own job's on its own job of that task. Each copy has the same reason, and is in the name of the lead who adds it. A waiver everywhere isn't copied (src/countries.stet).
- Renaming a language changes that one name, and no country, task, job or waiver (src/languages.stet).

The figures are proved for any saved plan, where they're worked out (src/survey.stet and what it calls):
- The list of jobs has each job that some country has exactly once, with its days, owner and progress, and just the countries that need it.
- A country's days left are those of the unfinished jobs that it needs. A combined total counts each such job once. Finishing a country shortens just the unlaunched ones that share those jobs, by their days.
- The order has each unlaunched country once, and each has the least work left when its turn comes.
- A country has no days left, and is ready or launched with no follow-up, just when every job that it needs is finished. A lead whose screen is up to date can launch any country that's ready (src/launches.stet).

The proofs are about the server, and mostly say what can't happen. They take Stet's store and accounts at their word, treat each saved language as a different one, and say nothing of time or memory.

## What's checked on every change
The server refuses a change that breaks one of these rules. That the app never tries to is only tested.
- Nobody joins on an invitation whose recorded sender is disabled or no longer a lead.
- Nobody leaves the team with an unfinished job.
- No change adds a second spelling of a language, or renames one to another's name. A currency is three capitals.

## What's only tested
- **Everything on the page is only tested.** That includes that a form saves the languages that the lead meant, even through a rename or on a slow connection, that it warns of work that won't carry over, and that a screen shows what the server worked out.
- **The last step from the figures to a reply is only partly proved.** It's proved that a reply is right about whether a country is ready or has days left, that Countries and the roadmap list each of their countries once, that a combined total is right, and that the roadmap names its first country as the next and its days add up. Its jobs, days left, savings, order and other figures are only tested, as are searching, sorting and My work.
- **That an allowed change succeeds and does just what was asked is only tested,** unless it's said above. For example, tests show that a batch of waivers is saved whole or not at all, that a waiver lasts until it should end, that a lead's reopening doesn't undo a launch, and that Disable frees no more jobs than it asked about.
- **Accounts and privacy are only tested.** Only a lead invites, promotes or disables people, and each invitation records its sender. A visitor learns nothing of the plan, and a member nothing of anyone's email address.
- **Names and wording are only tested.** That covers which names count as the same, which characters are visible, repeated countries and titles, how ties are broken, and the words of each refusal and each line of activity.
- **Mishaps are only tested,** such as a screen that's out of date, a lost reply, a restart, or people who act at once.

The scripts in test/ also compare the built server with a plain model, through random changes and on the largest plans.

## Known limits
**Size.** A plan can have 250 countries and 100 tasks, which make up to 300,000 jobs. The slowest query then takes about a second, or about two with 600,000 waivers.

**Invitations.** Disabling or demoting a lead only stops their invitations that are still waiting, so anyone who has accepted one stays, with their role. An invitation from before senders were recorded can be accepted whoever sent it. So after removing a lead, look through People, and delete or send again any invitation that has no sender.

**Names.** The app can't tell that Deutsch is German, and letters that only look alike make different names, with no warning. German with a Cyrillic е is a second language with jobs of its own, and the same goes for countries, tasks and people. A name that's typed backwards, after an invisible character that reverses text, also counts as different. Two spellings that an early release saved aren't merged.

**Renames.** A rename frees the old name, which is then a new language whether it's typed or suggested. Picking Luxembourg still fills in French after that has become Français.

## Putting it online
For a hosting service, run `stet release --verify --target x86_64-linux-gnu` and then `stet deploy docker`, which adds a Dockerfile and out/backup. Ship everything in out/, and give it these settings. `stet doc DEPLOY BACKUPS` has the rest.
- HOST=0.0.0.0 serves other machines, and PORT is 8080 by default. HOSTS lists the names that people call it by, separated by commas, such as notes.example.com or a router's nas.lan or nas.fritz.box. The server refuses any other, apart from an address or a local name such as localhost.
- STET_BEHIND_PROXY=https says that a proxy in front of it handles TLS. With no proxy, as on a local network, set it to `none`. Passwords and cookies then travel unencrypted.
- DATA is the folder that it saves in, which has to be on a disk that lasts. After the first start, set DATA_THERE=1, so that it won't start empty if that disk is missing. Back it up with `out/backup --from FOLDER --to NEW_FOLDER`, and never with cp.
- ADMIN_EMAIL and ADMIN_PASSWORD add the lead. Use an address that's yours, since its mail can reset the password. If no lead can sign in, a new address adds another. Leads can demote or disable each other.
- SMTP is the mail relay's HOST:PORT, and SMTP_LOGIN is user:password@HOST if it needs a login. MAIL_FROM is the sender's address, and SITE_URL is where a mail's links lead.

## Working on it
NOTES.md has the rules, and AGENTS.md says where things are in the code.

    stet prove --thorough
    stet test --thorough --scripts    # also needs Python 3 and Chromium
    slow/most_waived.py               # takes some 20 minutes, and its top says how to run it
    stet accept                       # after a saved type changes

The page uses Stet's look, data table, combobox, dialogs, menus, toasts, tooltips and icons. Stet has no chart part, so the bars are CSS. Checklists, tasks, people and the launch order are plain lists and not data tables, since each is read in one fixed order. The ticks under Countries use the table's selection rules with checkboxes of their own, since its built-in ones drop the rows that a search hides. The table of a task's jobs to waive has no search, so it uses the built-in ones. extra/sortable is left out because the order is worked out, and never dragged.
