# Notes

## Open questions
None.

## Rules that always hold
### People
- A visitor sees nothing of the plan, and people join only when the lead invites them. There can be several leads, and “the lead” is any of them.
- Nobody joins on an invitation while whoever last sent it is disabled or no longer a lead, whichever link they use. A lead's invitations never keep them from being disabled or demoted.
- A member sees the whole plan, and claims, finishes, hands back and reopens their own jobs. Only the lead changes countries, languages, tasks, estimates and waivers, launches a country or undoes that, and sees people's email addresses.
- No change gives a person a name that someone else has, counting those who are invited or disabled.

### Jobs
- A country *has* a job for each task and each of its languages, its currencies and itself. It *needs* those that aren't waived for it, there or everywhere.
- A shared job exists only once, however many countries have it, wherever it's waived, and however its language or currency is capitalized, spaced or renamed.
- A job belongs to a task that exists, and one that's done once per country goes with that country.
- While no country needs a job, it isn't claimed, assigned, estimated, finished or reopened. A waived one can be handed back, and any is freed if its owner leaves.
- A job has one owner at most, and only the lead can take it from them or give it to someone else.
- Only its owner can finish a job, which then stays in their name. Only they or the lead can reopen it, and it counts as reopened until it's finished again.
- An unfinished job's owner is on the team. Nobody is given more than 10,000 unfinished jobs, counting waived ones, so that disabling them can always free them all.
- Disabling someone or deleting their invitation frees no more jobs than the lead was told of. If they have more by then, it's refused, and the next press asks again.

### Waivers
- Waiving and restoring change no job's owner, progress or estimate. Restoring takes off one waiver, and leaves any others.
- Waiving a job for one country, or adding a country like another, changes no other country's days left, readiness or waivers.
- Nobody gets round a reopening by waiving it: a reopened job gets no new waiver, not even a copy, until it's finished again. An earlier waiver stands.
- A job is only waived if some country has it, and a batch is waived whole or not at all.
- A waiver for one country ends when that country is removed, or no longer has that language or currency. A waiver everywhere outlasts its last country. Removing a task removes its waivers.

### Languages
- Renaming a language covers every country, launched or not. It changes no country's days left, stage or place in the order, and no job's owner, progress, estimate, waivers or reason for reopening.
- Renaming never merges. A name that counts as another language's is refused, even if that one is only kept for its work or its waivers.

### The country forms
- A country gets only the languages and currencies that the lead entered or accepted, and a form that's refused adds no country and no waiver.
- A language in a form stays that language through a rename, with its jobs and waivers, whether or not the page has heard.
- The form warns before a language's claimed, finished or reopened jobs are left behind, whether its chip is taken off or typed over. That goes by the work that its page has heard of.
- A form that's shown is never refused for still loading, however slow the connection is. One press sends it, with whatever is still typed in its fields, or gives the real reason and keeps what was entered.

### Launches
- A country isn't launched while any job that it needs is reopened or otherwise unfinished. It's shown as ready, and as having no days left, just when there's no such job.
- A job that's reopened, added or restored unfinished after a launch doesn't undo it, and is shown as follow-up.
- A launched country can't be removed, or given other languages or currencies, until its launch is undone. The same ones can be saved in another order.

### Figures
- A country's days left are those of the unfinished jobs that it needs. Finishing it shortens another by the days of those that both need.
- A job counts once in a combined total if any of its countries needs it, and otherwise not at all. The total under Countries covers just the ticked countries, hidden or not.
- The suggested order has each unlaunched country once. Each has the least work left, once those before it are done.

### Late calls and activity
- A job's revision goes up just when its owner or its progress changes, and a country's whenever it's launched or that's undone. That's how a late call is told from a new one.
- Waiving or restoring is refused from a screen that's out of date about the job's owner, progress or waivers, even if they've since changed back.
- Nothing is reported as activity unless a job's owner, progress or waivers, or a launch, has changed.

## Other rules
### Limits and names
- A plan has up to 250 countries and 100 tasks. A country has 1 to 12 languages and 1 to 4 currencies. A job takes 1 to 365 whole days, and counts in full until it's finished.
- No two countries have the same name, and no two tasks of one kind have the same title.
- Names count as the same whatever their capitals, spaces, invisible characters or full-width letters, and a language's whatever its punctuation. Accents count.
- Two people or two languages that were already saved with the same name stay apart, each with its own jobs, and block nothing else. Either can keep its name or take a free one, but can't change just its capitals or spacing.
- A name, a title or a reason with nothing visible in it is refused, as a blank one is. Any that's already saved still opens, and has to be corrected when its form is next saved. A country's flag opens it too.

### People
- People says who last sent each invitation, and marks it while that sender keeps it from being accepted, but not when it has only expired. The invited person keeps their name and jobs, and any lead can invite them again or delete them. The same link works again if its sender is restored before it expires.
- Withdrawing an invitation frees its name. A lead who's added at start-up is “Expansion lead”, or the first free one of “Expansion lead 2” and so on.
- Before Disable or Delete leaves someone's unfinished jobs unclaimed, it asks, with their name and the number of jobs. That includes jobs that are waived, or that no country has now. If there are none, it doesn't ask.

### Tasks and jobs
- A task stays per language, per currency or per country, as it was made.
- Work on a language or a currency outlasts its last country, and counts again if a later country needs it.
- The lead can give one job its own estimate. Giving it the task's days makes it follow the task again.
- A finished job can't be assigned or given its own estimate until it's reopened.
- Reopening or waiving a job takes a reason, with the same rules for both. A reopened job goes back to whoever finished it, unless they've left or are at their limit of unfinished jobs.
- Assign opens at once, and shows each person's address beside their name when the team has loaded.
- Assigning an unfinished job that some country needs to whoever has it, or an unclaimed one to nobody, succeeds and changes nothing, even from a screen that's out of date.

### Waivers
- A country's own job has one kind of waiver, which its checklist shows as “here”. A batch gives it that one.
- A waiver that a job already has is refused, and so is a batch with such a job, which Tasks doesn't offer. To change a reason, restore the job and waive it again.
- A batch goes by each job as it was when it was ticked. If one has changed since, the first press is refused, and the next goes by what's shown then.
- A waiver doesn't put a screen out of date for claiming, finishing or any other work on a job that some country still needs.

### Languages
- A language's name needs a letter or a digit. A new name is spelled as it was typed, and if that has no capitals, each word gets one.
- Until it's renamed, a language keeps the spelling that it first had in the plan, for as long as another country has it or any of its jobs has been touched or has a waiver.
- A rename may change just the capitals or spacing. After a larger change the old name is free, with no work behind it.
- Rename is beside each language on a country's checklist, so one that's only kept for its work has to be given to a country first.

### The country forms
- Enter adds the language or currency that was typed, and nothing if the field is empty or has only spaces. It sends the form if the suggestions are closed. A comma separates languages.
- A suggestion is picked with a click or the arrow keys. Picking a country's name replaces the form's languages and currencies.
- Editing a country's languages carries no work over, and the form doesn't warn of waivers that would end. It says when a new spelling wouldn't be kept, once the server has answered, and Save doesn't wait for that.
- An open form shows a language's new name once its page has heard. Edit is stopped once if the country already has that language, and the other forms aren't stopped.

### Add one like it
- It's on every country's checklist, launched or not. It opens the form for a new country with the original's languages and currencies, says what will and won't be copied, and then opens the new checklist. Saving is refused if the original has been removed.
- The new country starts with the waivers that the original has for itself when the form is saved, as README.md sets out, even for a job that's also waived everywhere. Nothing else is copied, and a copy has no tie to the original.

### What the screens show
- Countries that tie in the suggested order go by name. Launched countries aren't listed among those that another would shorten.
- A country lists its languages and currencies in the order that they were saved in. The cards on its checklist are in one order for the whole plan.
- A checklist says how many other countries a job is waived for, if this one needs it.
- A tick under Countries lasts through searching, filtering, sorting, paging and visits to other screens, until it's taken off, its country is removed or the page is reloaded. Clear ticks takes them all off. If their total has to load while Add country is open, it's blank until that's closed.
- A job that no country needs has the status Waived under All jobs, whatever its progress, and a finished one stays among its owner's finished jobs. All jobs and My work show one of its waivers: the one that's everywhere, or else its first country's.
- A search of All jobs has up to 500 characters. It finds a shared job by the countries that need it, and not by those that it's waived for.
- My work puts follow-up for launched countries first, then goes by the launch order, and then by how many countries need a job. It lists up to 200 jobs to do, 200 that are waived and 200 that are finished, and says how many more there are.
- The activity keeps only the last eight claims, finishes, reopenings, changes of owner, waivers, restorings and launches, each with the language's name at the time. A batch is one of them. So is adding a country like another, which names both and counts the copies, unless there are none. A waiver that ends with its country or its task isn't reported.
