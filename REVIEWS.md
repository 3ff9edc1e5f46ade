# Reviews

## 2027-01-08, of 4b2120b
The examples start from the plan in src/sample.tests, in which the lead has waived two jobs for Switzerland: Translate for French, and Tax. That leaves it 17 days.

### Bug
**1. A language that's renamed while Add one like it is open splits in two, and its waivers aren't copied.** Seen in a scene, and in Chromium against the built server.
- *Input.* On Switzerland's checklist, press Add one like it, and type the name Liechtenstein. In another tab, or as another lead, rename French to Français. Wait until the first tab has heard, and press Add, without having touched Languages.
- *Right answer.* Liechtenstein shares Switzerland's two languages, and has 2 waivers and 17 days left. The plan has 15 jobs, and the roadmap 57 days. Or else saving is stopped, and says what changed, as Edit does in the same situation. The lead accepted the original's languages, SPEC.md says that a shared job exists only once, and NOTES.md says that the copies are of the waivers that the original has when the form is saved.
- *What it did.* It saved with no warning, and gave Liechtenstein a new language, French, beside Français. It has 1 waiver and 25 days left, and comes fourth in the order instead of first. The plan has 17 jobs, and the roadmap 67 days. If Support for French was already finished, Liechtenstein gets a second one, unclaimed. Rename then refuses to merge the two.
- If the rename comes before anything is typed, the form follows it. Add country splits the language too, if French was entered before the rename.

### For the owner to decide
README.md or NOTES.md names each of these gaps, and each could hurt a user.
- **Picking a suggested name undoes what Add one like it filled in.** Click the suggestion Liechtenstein, and French is dropped, so 1 waiver is copied and it has 15 days left. Enter keeps French, with 2 and 17. The suggestions also ignore renames: once French is Français, picking Luxembourg brings in French as a second language, with jobs of its own and no waiver. Only the changed chips show it.
- **Editing a country's languages ends its waivers with no warning.** Take French off Switzerland, save, and put it back. It has 25 days left, the waiver and its reason are gone, and the activity says nothing.
- **A reopened job's waiver isn't copied** (the open question in NOTES.md). With Translate for French reopened, Liechtenstein has 25 days left to Switzerland's 17. The form states the rule, but nothing says that it applied, or to which job.
- **A member can appear under the lead's name.** Ann renames herself to U+202E, `dael noisnapxE`, U+202C. That's accepted, and the activity then reads "Expansion lead claimed “Support” for German", with only the avatar differing. README.md named just lookalike letters, and this uses none. Those work as it says: French with a Cyrillic е is a second language, and gets no waiver.

### Also tried, and nothing found
- **The form:** a double click, Cancel, a reload, Back, a copy of a copy, an original that's edited meanwhile, a language with a comma, one that's typed without Enter, and a phone's width.
- **Other screens:** a dialog whose row moves or leaves All jobs, a page past the end, odd page sizes, an assignee who is disabled while Assign is open, and names with markup, emoji or a lone accent.
- **The built server:** a visitor and a member calling the lead's exports and reading the served pages, a repeated call, eight calls at once for one name, and two leads disabling each other.
- **Size:** 249 countries with 1,200 waivers each, made by copying. No call that I timed took over 0.3 seconds, and the figures were the same after a kill and a restart. In Chromium, on the three largest plans, each screen, a copy and a batch of up to 2,988 jobs took under 3 seconds.
