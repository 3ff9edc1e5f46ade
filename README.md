# The Next Country

A launch checklist in which work for one language or currency counts for every country that shares it. The expansion lead lists countries and defines tasks, and the team claims and finishes the jobs that result. The lead can waive a job that isn't needed, for one country or everywhere, and add a country like another, with copies of its waivers. The app shows each country's days left, what finishing it would take off the others, and a launch order that always takes the closest country next.

    ADMIN_EMAIL=you@example.com ADMIN_PASSWORD=choose-a-password stet run --watch

Open http://127.0.0.1:8081 and sign in with those details, as the lead. Invite the rest of the team under People. `stet run` prints their mail instead of sending it, and needs Node 22.15 or later.

    stet prove --thorough
    stet test --thorough --scripts    # also needs Python 3 and Chromium
    slow/most_waived.py               # takes some 20 minutes, and its top says how to run it
    stet accept                       # after a saved type changes

## What's proved
A country *has* a job for each task and each of its languages, its currencies and itself. It *needs* those that aren't waived for it.

These gaps apply to all of the proofs:
- They take Stet's store and accounts at their word, and say nothing of time or memory.
- They're about the server. That a form saves what was entered, and that a screen shows what the server worked out, is only tested.
- They mostly say what can't happen. That an allowed change succeeds, and touches only the job or country that it was meant for, is only tested unless it's said below.
- They treat each saved language as a different one. That two spellings don't become two languages, each with its own jobs, is checked on every change.

### Rules that no change can break
These are in src/rules.stet, and no change may skip its proof.

Who may do what:
- Only the lead changes countries, languages' names, tasks and estimates, waives or restores a job, or launches a country or undoes that. That only a lead can invite, promote or disable someone is only tested.
- Only the lead takes a job from its owner, or gives it to someone else. An unfinished job only goes to someone who is on the team, and never gives them more than 10,000.
- Only its owner finishes a job. Only they or the lead reopen it, and it stays reopened until it's finished again.

Launches:
- A country can't be marked launched while any job that it needs is reopened or unfinished.
- A later reopening doesn't undo a launch. That's proved when a member reopens the job, and only tested when the lead does.
- A launched country isn't removed, and keeps its languages and currencies, though they can change places and a language can be renamed.

Jobs:
- A job is only started if some country needs it. While none does, its progress and its own estimate stay as they are, and it can lose its owner but not get one.
- A job is only removed with its task, or with its country if it's done once per country, and it never outlasts them. The server won't start on saved jobs that do. Work on a language or a currency outlasts its last country on purpose.

Waivers:
- A reopened job gets no new waiver. A waiver is in the name of the lead who gave it, and is never edited.
- Waiving or restoring a job doesn't change its owner, progress or estimate.
- A job is only waived for a country that has it, and only waived everywhere if some country has it.
- A country's waiver ends when that country is removed or no longer has the job. Removing a task removes its waivers.

Names, activity and screens that are out of date:
- Nobody is given a name that someone else has. Which names count as the same is only tested, and "A limit on names" below has the exceptions.
- A new name for a person or a country, a new title and a new reason each have something visible in them. Which characters count as visible is only tested.
- Nothing is added to the activity unless a job's owner, progress or waivers, or a launch, has changed. That its words fit the change is only tested.
- Each of those changes also raises a count, by which the server can tell that a screen is out of date. That it then refuses the screen's call is only tested.

### What three of the lead's changes do
**Waiving or restoring a job for one country** changes no country, task or job. Every other country needs the same jobs as before, so its days left and its readiness stay the same (src/waivers.stet). What a batch changes is only tested, beyond the rules above.

**Adding a country like another** adds one unlaunched country. It changes no other country, no task or job, and no waiver but the new country's, so every other country's days left and readiness stay the same. If the form is refused, no country or waiver is added or changed (src/countries.stet).

The new country's own waivers are exactly these copies, each with the same reason and in the name of the lead who adds it:
- If a shared job is waived for the original itself, it's waived for the new country too, provided that country has the job and it isn't reopened. A waiver everywhere applies as it is, and isn't copied.
- If one of the original's own jobs is waived, so is the new country's job of the same task.

That goes by the languages that the new country is saved with. That they're the ones that the lead meant is only tested.

**Renaming a language** changes that one name, and no country, task, job or waiver. So the rename itself can't move a job or make a second one (src/languages.stet). That the screens then show the same figures, stages and order is only tested.

### The figures
These hold for any saved plan. src/meaning.stet defines their terms.
- The plan's list of jobs has each job that some country has exactly once, and no others. Each has its own estimate or else its task's days, its saved owner and progress, and just the countries that need it (src/checklist.stet).
- A country's days left are those of the unfinished jobs that it needs. A combined total counts an unfinished job once if any of its countries needs it, and otherwise not at all (src/survey.stet, src/effort.stet).
- Finishing a country is said to shorten just the unlaunched countries that share unfinished work with it, each by the days of that work.
- The order has each unlaunched country once, and each has the least work left when its turn comes (src/launch_order.stet).
- A country has no days left just when every job that it needs is finished. Only then is it ready, or launched with no follow-up. A lead whose screen is up to date can launch any country that's ready (src/launches.stet).

Those are proved where the figures are worked out. A last step copies them into the server's reply, and only these are proved of the reply itself:
- Whether a country is ready, and whether it has any days left.
- Countries lists every country once, and a combined total's days are right for the countries that were asked about.
- The roadmap lists each unlaunched country once and names the first as the next, and its days add up to its total.

So that the reply has the right jobs, days left, savings and order is only tested.

## What's checked on every change
A change that breaks one of these is refused. That the app never tries to is only tested.
- Nobody joins on an invitation whose sender is disabled or no longer a lead. It's proved that a sender who's recorded is the lead who made that change, but only tested that each invitation records one. "A limit on invitations" below has the exceptions.
- Nobody leaves the team with an unfinished job. It's proved that freeing someone's jobs leaves them none, but not that each way of leaving does so.
- No change adds a second spelling of a language, or renames one to another's name. The check compares letters, digits and accents with a function of its own (src/lookalikes.stet), and not the one that spells. It can't tell that "Deutsch" is German, or notice a lookalike letter from another alphabet, and it leaves alone any two spellings that were saved before it.
- A currency is three capitals.

## What's only tested
- The way from a form to the saved rows: that a country gets the languages that were entered, spelled as they were typed, and no suggestion that wasn't picked, and that a renamed language's old name starts with no work.
- That a language in an open country form stays that language when it's renamed. Renames, entries and outages are tried in random orders, in each of the three forms.
- That one press sends a country form, with what's still typed in it, and that none is refused as still loading. Each of the three is filled in at random while the server's answers are held back.
- That waiving saves the waivers that were asked for, with their reason, that a batch is refused whole and names a job, and that restoring takes off just one. So is that a waiver lasts until it should end, and that one everywhere keeps its language in the plan.
- That Add one like it starts with the original's languages and currencies, is refused if the original has gone, and adds one line of activity with the right count, or none.
- The country form's warning of work that won't carry over, which is compared with the jobs that saving then takes off. Chips are removed, typed over and put back in random orders.
- The way from the proved figures to the screens: each job's words and waivers, the count of waived jobs, which countries are ticked, searching, sorting, My work, and drawing. So are the days finished, the days that others share or that sharing saves, the parts of each bar, and whether a country is under way. Page tests read them back.
- test/changing_plan.py makes 2,000 changes to a small plan's countries, languages, tasks, jobs, waivers and launches, and compares the built server's figures and lists with a plain model after each. Only the lead works in it.
- test/largest_plan.py does that comparison on three plans of 250 countries and 100 tasks, with every text at its longest: one with 300,000 jobs, which is the most there can be, one with some sharing, and one in which every country shares everything. The slowest query takes about a second. It only works on some 1,200 jobs in each.
- test/largest_batches.py does it after ten batches of 3,000 jobs, and slow/most_waived.py, which the gate doesn't run, with up to 600,000 waivers. The slowest query then takes about two seconds.
- test/largest_copy.py does it after adding a country like one with 1,200 waivers, which takes about a tenth of a second.
- That Disable and Delete ask before they free someone's jobs, give the right number, and free no more than that.
- test/busiest_leaver.py gives one person as many of the largest plan's jobs as the server allows, and then disables them.
- That anything but a launch succeeds when it's allowed, how ties are broken, repeated countries and titles, the name that a lead gets at start-up, and the words of each refusal.
- That a visitor learns nothing of the plan, and a member nothing of anyone's email address.
- Screens that are out of date, lost replies and restarts.
- People who act at once. Three races over jobs and launches each run on the simulated server in about a hundred orders, two over names in fifty or more, four over waivers from five head starts each, three over invitations, disabling and renames from three or more, and five rival calls are tried in all 120 of theirs.

## A limit on invitations
Disabling or demoting a lead only stops their invitations that are still waiting. Anyone who has already accepted one stays, with their role. An invitation that was sent before senders were recorded has none under People, and can be accepted whoever sent it. So after removing a lead, look through People, and delete or send again any such invitation.

## A limit on names
Letters that only look alike make different names, and nothing warns of it. German with a Cyrillic е is a second language with jobs of its own, and so is Oʻzbek, whose ʻ is a letter, beside O'zbek. The same goes for the names of countries, tasks and people. A name that's typed backwards, after an invisible character that reverses text, also counts as different, though it's drawn the same.

A rename frees the old name. So once a page has heard of the rename, the old name is a new language there, with jobs of its own, whether it's typed or suggested. Picking Luxembourg still fills in French after that has become Français.

## Reading the code
NOTES.md has the rules and the open questions. In src/, start with rows, rules and access.stet. languages.stet maps languages' names to their ids, checklist.stet derives the jobs and who needs them, survey.stet turns them into figures, and listing.stet adds the words for those on a screen. The screens are in site/src/.

The page uses Stet's look, data table, combobox, dialogs, menus, toasts, tooltips and icons. Stet has no chart part, so the bars are CSS. Checklists, tasks, people and the launch order are plain lists and not data tables, since each is read in one fixed order. The ticks under Countries use the table's selection rules with checkboxes of their own, since its built-in ones drop the rows that a search hides. The table of a task's jobs to waive has no search, so it uses the built-in ones. extra/sortable is left out because the order is worked out, and never dragged.

## Putting it online
For a hosting service, run `stet release --verify --target x86_64-linux-gnu` and then `stet deploy docker`, which adds a Dockerfile and out/backup. Ship everything in out/, and give it these settings. `stet doc DEPLOY BACKUPS` has the rest.
- HOST=0.0.0.0 serves other machines, and PORT is 8080 by default. HOSTS lists the names that people call it by, separated by commas, such as notes.example.com or a router's nas.lan or nas.fritz.box. The server refuses any other, apart from an address or a local name such as localhost.
- STET_BEHIND_PROXY=https says that a proxy in front of it handles TLS. With no proxy, as on a local network, set it to `none`. Passwords and cookies then travel unencrypted.
- DATA is the folder that it saves in, which has to be on a disk that lasts. After the first start, set DATA_THERE=1, so that it won't start empty if that disk is missing. Back it up with `out/backup --from FOLDER --to NEW_FOLDER`, and never with cp.
- ADMIN_EMAIL and ADMIN_PASSWORD add the lead. Use an address that's yours, since its mail can reset the password. If no lead can sign in, a new address adds another. Leads can demote or disable each other.
- SMTP is the mail relay's HOST:PORT, and SMTP_LOGIN is user:password@HOST if it needs a login. MAIL_FROM is the sender's address, and SITE_URL is where a mail's links lead.
