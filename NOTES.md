# Notes

## Open questions
None.

## Rules that always hold
Who may see and do what:
- A visitor sees nothing of the plan. People join only when the lead invites them.
- Nobody joins on an invitation while whoever last sent it is disabled or no longer a lead, whichever link they use. Disabling or demoting a lead is never refused because of their invitations.
- There can be several leads, and “the lead” is any of them.
- A team member sees the whole plan, and claims, finishes, hands back and reopens their own jobs.
- Only the lead lists countries, renames languages, defines tasks, changes estimates, waives and restores jobs, and sees people's email addresses.
- No change gives a person a name that someone else has, counting those who are invited or disabled. Repeats that are already saved stay, and block nothing else.
- One of two people who were saved with the same name can keep it or take a free one, but can't change just its capitals or spacing.

Jobs:
- A shared job exists only once, however many countries need it, and however its language or currency is capitalized or spaced.
- A job has one owner at most. Only the lead can take it from them, or give it to someone else.
- A job belongs to a task that exists, and is only started if some country needs it. A job that's done once per country goes with that country.
- An unfinished job's owner is on the team.
- Disabling someone or deleting their invitation frees no more jobs than the lead was told of. If they have more by then, it's refused, and the next press asks again.
- Nobody is given more than 10,000 unfinished jobs, so that disabling them can always free them all.
- A job's revision goes up just when its owner or its progress changes, and a country's whenever it's launched or that's undone. That's how a late call is told from a new one.
- Nothing is reported as activity unless a job's owner, progress or waivers, or a launch, has changed.
- Only its owner can finish a job, and a finished job stays in their name.
- Only its owner or the lead can reopen a job, and it counts as reopened until it's finished again.

Waivers:
- A country has a job for each task and each of its languages, its currencies and itself. It needs those that aren't waived for it, there or everywhere.
- Waiving a job for one country changes no other country's days left or readiness, and the job still exists only once.
- Nobody gets round a reopening by waiving it: a reopened job gets no new waiver, not even a copy, until it's finished again. An earlier waiver stands.
- Waiving and restoring change no job's owner, progress or estimate. Restoring takes off one waiver, and leaves any others.
- A job is only waived if some country has it, and a batch is waived whole or not at all.
- While every country that has a job has it waived, it isn't claimed, assigned, estimated, finished or reopened. It can be handed back, and is freed if its owner leaves.
- Waiving or restoring is refused from a screen that's out of date about the job's owner, progress or waivers, even if they've since changed back.
- A waiver for one country ends when that country is removed, or no longer has that language or currency. A waiver everywhere outlasts its last country. Removing a task removes its waivers.
- Adding a country like another changes no other country's days left, readiness or waivers.
- A country form that's refused adds no country and no waiver.
- A country form that's shown is never refused for still loading, however slow the connection is.

Languages:
- A country gets only the languages and currencies that the lead entered or accepted.
- The form warns before a language's claimed, finished or reopened jobs are left behind, whether its chip is taken off or typed over. That goes by the work that its page has heard of.
- Renaming a language changes no country's days left, stage or place in the order, and no job's owner, progress, estimate, waivers or reason for reopening. It covers launched countries too.
- A rename never gives a language a second set of jobs. One that's in a country form stays that language, with its jobs and waivers, whether or not the page has heard.
- Renaming never merges. A name that counts as another language's is refused, even if that one is only kept for its work or its waivers.
- One of two saved spellings of a language can take any free name, but can't change just its capitals or spacing.

Launches:
- Only the lead can mark a country launched, or undo that.
- A country isn't launched while any job that it needs is reopened or otherwise unfinished.
- A job that's reopened, added or restored unfinished after a launch doesn't undo it, and is shown as follow-up.
- A country is shown as ready, and as having no days left, just when no job would stop its launch.
- A launched country can't be removed, or given other languages or currencies, until its launch is undone. The same ones can be saved in another order.

Figures:
- A country's days left are those of the unfinished jobs that it needs.
- A job counts once in a combined total if any of its countries needs it, and otherwise not at all. The total under Countries covers just the ticked countries, hidden or not.
- Finishing one country shortens another by the days of the unfinished jobs that both need.
- The suggested order has each unlaunched country once. Each has the least work left, once those before it are done.

## Other rules
- Effort is in whole days, from 1 to 365 for a job. A job counts in full until it's finished.
- Countries that tie in the suggested order go by name.
- Names count as the same whatever their capitals, spaces, invisible characters or full-width letters, and a language's whatever its punctuation. Accents count, and lookalike letters make different names.
- Two spellings of a language that are already saved aren't merged, and each keeps its own jobs.
- A new language is spelled as it was typed. If that has no capitals, each word gets one.
- Until it's renamed, a language keeps the spelling that it first had in the plan, for as long as another country has it or any of its jobs has been touched or has a waiver. Its name needs a letter or a digit.
- Rename is beside each language on a country's checklist, so one that's only kept for its work has to be given to a country first.
- A language's new name follows the rules for a new language, and may differ in just its capitals or spacing. After a larger change the old name is free, with no work behind it.
- Editing a country's languages carries no work over. Its form doesn't warn of waivers that would end. It says when a new spelling wouldn't be kept, once the server has answered, and Save doesn't wait for that.
- One press sends a country form, with whatever is still typed in its fields. If it's wrong, that press gives the real reason, and what was entered stays.
- An open country form shows a language's new name once its page has heard. Edit is stopped once if the country already has that language, and the other forms aren't stopped.
- A rename isn't reported as activity, and earlier activity keeps the name of its time.
- In the country form, Enter adds the language or currency that was typed, and nothing if the field is empty or has only spaces. It sends the form if the suggestions are closed. A suggestion is picked with a click or the arrow keys. A comma separates languages.
- A name, a title or a reason with nothing visible in it is refused, as a blank one is. Any that's already saved still opens, and has to be corrected when its form is next saved. A country's flag opens it too.
- A country lists its languages and currencies in the order that they were saved in. The cards on its checklist are in one order for the whole plan.
- A task stays per language, per currency or per country, as it was made.
- No two countries have the same name, and no two tasks of one kind have the same title.
- People says who last sent each invitation, and marks it while their being disabled or a member keeps it from being accepted. It doesn't mark one that has only expired. That person keeps their name and jobs, and any lead can invite them again or delete them. The same link works again if its sender is restored before it expires.
- Withdrawing an invitation frees its name. A lead who's added at start-up is “Expansion lead”, or the first free one of “Expansion lead 2” and so on.
- Assign opens at once, and shows each person's address beside their name when the team has loaded.
- A plan has up to 250 countries and 100 tasks. A country has 1 to 12 languages and 1 to 4 currencies.
- The lead can give one job its own estimate. Giving it the task's days makes it follow the task again.
- When someone is disabled or their invitation is withdrawn, their unfinished jobs become unclaimed. Disable and Delete first ask, with the name and the number of jobs, unless there are none. The number includes jobs that are waived, or that no country has now.
- A reopened job needs a reason. It goes back to whoever finished it, unless they've left or already have 10,000 unfinished jobs.
- Removing a task removes its jobs. Removing a country removes only its own, so work on a language or a currency counts again if a later country needs it.
- Assigning an unfinished job to whoever has it, or an unclaimed one to nobody, succeeds and changes nothing, even from a screen that's out of date. That's still refused if no country needs the job.
- A finished job can't be assigned or given its own estimate until it's reopened.
- A waiver needs a reason, which follows the rules for a reopening's.
- A country's own job has one kind of waiver, which its checklist shows as “here”. A batch gives it that one.
- A waiver that a job already has is refused, and so is a batch with such a job, which Tasks doesn't offer. To change a reason, restore the job and waive it again.
- A batch goes by each job as it was when it was ticked. If one has changed since, the first press is refused, and the next goes by what's shown then.
- Add one like it is on every country's checklist, launched or not, for the lead alone. It opens the form for a new country with the original's languages and currencies, and then the new country's checklist. Picking a suggested name replaces the languages and currencies, as in any country form.
- That country starts with the waivers that the original has for itself when the form is saved: a shared job's if it has that job too, and one for the original's own job on its own job of that task. Nothing else is copied, and saving is refused if the original has been removed.
- A reopened job's waiver isn't copied, and the form says so. The lead can waive that job once it's finished again.
- A copy has the same reason, is in the name of the lead who added the country, and has no tie to the original. A waiver everywhere isn't copied, but the original's own waiver of the same job is.
- A checklist says how many other countries a job is waived for, if this one needs it.
- A waiver doesn't put a screen out of date for claiming, finishing or any other work on a job that some country still needs.
- A job that no country needs has the status Waived under All jobs, whatever its progress. If it's finished, it stays among its owner's finished jobs, and if not, it still counts toward their 10,000.
- All jobs and My work show one waiver of a job that no country needs: the one that's everywhere, or else its first country's.
- A search of All jobs finds a shared job by the countries that need it, and not by those that it's waived for.
- My work puts follow-up for launched countries first, then goes by the launch order, and then by how many countries need a job.
- My work lists up to 200 jobs to do, 200 that are waived and 200 that are finished, and says how many more there are.
- A search of All jobs has up to 500 characters.
- A tick lasts through searching, filtering, sorting, paging and visits to other screens, until it's taken off, its country is removed or the page is reloaded. Clear ticks takes them all off.
- If the ticked countries' total has to load while Add country is open, it's blank until that's closed.
- Launched countries aren't listed among those that another would shorten.
- Only the last eight claims, finishes, reopenings, changes of owner, waivers, restorings and launches are kept as activity. A batch is one of them. So is adding a country like another, which names both and counts the copies, unless there are none. A waiver that ends with its country or its task isn't reported.
