# Reviews

## 2027-01-08, of 4b2120b
The examples start from the plan in src/sample.tests, in which the lead has waived two jobs for Switzerland: Translate for French, and Tax. That leaves it 17 days.

### Bug
**1. A language that's renamed while Add one like it is open splits in two, and its waivers aren't copied.** Seen in a scene, and in Chromium against the built server.
- *Input.* On Switzerland's checklist, press Add one like it, and type the name Liechtenstein. In another tab, or as another lead, rename French to Français. Wait until the first tab has heard, and press Add, without having touched Languages.
- *Right answer.* Liechtenstein shares Switzerland's two languages, and has 2 waivers and 17 days left. The plan has 15 jobs, and the roadmap 57 days. Or else saving is stopped, and says what changed, as Edit does in the same situation. The lead accepted the original's languages, SPEC.md says that a shared job exists only once, and NOTES.md says that the copies are of the waivers that the original has when the form is saved.
- *What it did.* It saved with no warning, and gave Liechtenstein a new language, French, beside Français. It has 1 waiver and 25 days left, and comes fourth in the order instead of first. The plan has 17 jobs, and the roadmap 67 days. If Support for French was already finished, Liechtenstein gets a second one, unclaimed. Rename then refuses to merge the two.
- If the rename comes before anything is typed, the form follows it. Add country splits the language too, if French was entered before the rename.

### For the owner to decide
README.md or NOTES.md names each of these gaps, and each could hurt a user.
- **Picking a suggested name undoes what Add one like it filled in.** Click the suggestion Liechtenstein, and French is dropped, so 1 waiver is copied and it has 15 days left. Enter keeps French, with 2 and 17. The suggestions also ignore renames: once French is Français, picking Luxembourg brings in French as a second language, with jobs of its own and no waiver. Only the changed chips show it.
- **Editing a country's languages ends its waivers with no warning.** Take French off Switzerland, save, and put it back. It has 25 days left, the waiver and its reason are gone, and the activity says nothing.
- **A reopened job's waiver isn't copied** (the open question in NOTES.md). With Translate for French reopened, Liechtenstein has 25 days left to Switzerland's 17. The form states the rule, but nothing says that it applied, or to which job.
- **A member can appear under the lead's name.** Ann renames herself to U+202E, `dael noisnapxE`, U+202C. That's accepted, and the activity then reads "Expansion lead claimed “Support” for German", with only the avatar differing. README.md named just lookalike letters, and this uses none. Those work as it says: French with a Cyrillic е is a second language, and gets no waiver.

### Also tried, and nothing found
- **The form:** a double click, Cancel, a reload, Back, a copy of a copy, an original that's edited meanwhile, a language with a comma, one that's typed without Enter, and a phone's width.
- **Other screens:** a dialog whose row moves or leaves All jobs, a page past the end, odd page sizes, an assignee who is disabled while Assign is open, and names with markup, emoji or a lone accent.
- **The built server:** a visitor and a member calling the lead's exports and reading the served pages, a repeated call, eight calls at once for one name, and two leads disabling each other.
- **Size:** 249 countries with 1,200 waivers each, made by copying. No call that I timed took over 0.3 seconds, and the figures were the same after a kill and a restart. In Chromium, on the three largest plans, each screen, a copy and a batch of up to 2,988 jobs took under 3 seconds.

## 2027-01-08, of 981e618
The code is the same as in the review above, so its bug is still open. This one looked at the keyboard, accounts and upgrades. The examples start from the plan in src/sample.tests, with no waivers.

### Bug
**1. In a country form, Enter adds Arabic or AED when nothing is typed in the field.** Seen in Chromium against the built server, and the second input in a scene too.
- *Input.* Press Add country, and type the name Belgium without picking the suggestion. In Languages, type `Dutch, French,` and press Enter. In Currencies, type `EUR,` and press Enter. Press Add.
- *Right answer.* Belgium has Dutch, French and EUR, and 28 days left, and the roadmap has 73 days. That's what happens without the closing commas. NOTES.md says that Enter adds what was typed, that a comma separates languages, and that a suggestion is picked with a click or the arrow keys.
- *What it did.* It saved Dutch, French and Arabic, with EUR and AED. Belgium has 43 days left and the roadmap 88, with three jobs that nobody asked for. The suggestion was highlighted and then became a chip, but nothing else warned of it.
- *A second input.* On Austria's checklist, press Edit, click in Languages, and press Enter twice. The first adds Arabic and the second saves, so Austria goes from 18 days left to 28. If the field is reached with Tab, Enter saves the country unchanged.
- Add one like it does the same. So does typing a letter, erasing it and pressing Enter.

### For the owner to decide
- **One click on Disable takes away all of someone's unfinished jobs, and it can't be undone.** Ann claims three jobs, and the lead presses Disable and then Enable. All three are unclaimed. NOTES.md has the rule, but the button doesn't ask first or mention jobs, as removing a task does, and the activity says nothing. It's next to Make lead, which doesn't ask either.
- **A disabled lead's invitations still work.** Bo, a lead, invites a second address as a lead, and is then disabled. That link still sets a password, and the account is a lead. People lists the invitation, but not who sent it.
- **Removing a country takes a claimed job off its owner's list with no word.** Ann claims Translate for Spanish, and the lead removes Mexico. The job is gone from My work, and she can't hand it back. If Spain is added later, it's hers again. A job that's waived everywhere stays on her list, and can be handed back.
- **A launched country's languages count as changed if only their order has.** Launch Switzerland, press Edit, rename it Schweiz, and take German off and put it back. Saving is refused with "Undo its launch first", and following that advice loses the launch's date.

### Also tried, and nothing found
- **In Chromium:** double clicks on Claim, Finish, Make lead and Disable, a held Enter, Back with a dialog open or after signing out, a reload during Waive, the Stage filter, odd numbers in an estimate, languages that differ in an accent, and every signed-in screen at 320, 390 and 768 pixels with long names, none of which scrolls sideways.
- **Changes under an open page:** its user is disabled or demoted, someone else signs in there, the job is claimed or the invitation withdrawn while Assign is open, and the server restarts during a claim.
- **Accounts:** odd and repeated addresses, a used link, withdrawing someone who has accepted, and restarts with ADMIN_EMAIL naming a member, an invited person, or a lead who was demoted or disabled. None gained a role.
- **Saved data:** a plan made by c75b9bb, from before renaming and waivers, opens with the same figures, jobs and activity. A second server on the same folder is refused.
- **Two leads and two members at once,** making some 15,000 random changes, most of them refused. None got a 500, no member made a lead's change, and the figures then matched the checklists.
