# Reviews

## 2027-01-08, at 3220d87

I drove the released page in Chromium. It matched a separate model, which had every kind of condition, through 422 random changes, put backs, undos, limits, renames, additions and removals in 24 cities of up to 24 organizations and 200 applicants. I found no wrong trail, count or suggestion.

I also tried double clicks and taps at several speeds, the keyboard, two tabs, full storage, an unreadable saved city, a killed browser, replacing a city and getting it back, markup in a name, and files that were cut short, doubled, or had a repeated id or key. In the largest city, with 300 old entries, a put back took under a second.

Below, an *old file* is one from before Put back. I made those by taking `from_link` and `was_link` out of each entry.

### Bugs, worst first

**1. After one failed save and a save in another tab, a tab stops saving and doesn't catch up, even with room.**

- Input: open the sample in tabs A and B. Fill the site's storage (`set_storage_full(true)` also shows it), and make the first suggestion in A, which rightly says that it couldn't be saved. Free the storage. In B, remove Amara. In A, dismiss the warning, and make the first suggestion twice more. Reload A.
- Right: README says "Tabs share one city. One that has missed another's save catches up and says so". So A should say that another tab has changed the city, and not go on taking changes that it will never store. Without B's save, A's next change does store everything.
- Seen: A still shows Amara, and never mentions the other tab. It reports both later changes as made, up to 44 placed, with no new warning, and stores neither. The browser asks before the reload, and after it 21 are placed and all three changes are gone.

**2. A new organization takes a removed one's part in an old entry.**

- Input: an old file in which the first suggestion was made (Food Bank → Youth Corps, in place of Reading Buddies), and Reading Buddies was then removed. Open it, and add an organization named Reading Buddies, with no conditions.
- Right: the entry still has no button. README says "A new organization never takes a removed one's part, even under the same name", and its rule 13 called that proved. This one was added after the file was opened, so it can't be the one that the entry means. (README's next bullet, "until just one does", allows it, so the two disagree.)
- Seen: the entry gets the button. That makes Food Bank refer to the new organization, and says that 5 gained a place. Likewise, if Food Bank was the one removed, and a new Food Bank is added that refers to Night Shelter, the button changes the new one's referral to Reading Buddies.

**3. A file that isn't UTF-8 is said to be empty.** This is minor, and nothing is lost.

- Input: download the sample, save it again as Windows-1252 or UTF-16, as an editor may (it has "Repair Café"), and open it.
- Right: a refusal that's true, such as that the file couldn't be read as text. Otherwise the coordinator may throw away a whole city as empty.
- Seen: "That isn't a city that this page can open: must be JSON, but is empty".

### For the owner to decide

README names each of these gaps. I tried them, and each could hurt someone.

- **An old entry can change the wrong organization, with no warning.** Take an old file with the ticket's four changes, in which Food Bank had since been renamed Pantry, and Seed Garden renamed Food Bank. Putting back the first entry changes the former Seed Garden's referral, 10 lose a place, and Pantry still refers to Youth Corps. Should an old entry say that it goes by name alone?
- **One earlier rename leaves old entries with no button,** though the ticket says that Put back works on them. With Food Bank renamed City Food Bank in that file, two of the four have none. The only way out is to rename it back, which the page doesn't say. Should the coordinator be able to say which organization is meant?
- **A removal can strand entries for good.** In the ticket's case 5, remove Youth Corps. The seventh entry can never leave the list. The fourth has no button and gives no reason, though Animal Rescue and Parks Trust, which it would go back to, are both still there. This is README's open question.
- **A killed browser loses its latest saves without a word.** I made one change, and three more 8 seconds later, and killed Chromium 2 seconds after that. It reopened with only the first.

## 2027-01-08, second review, at a6f8943

I drove the released page in Chromium, and looked where the review above didn't. The code hasn't changed since that one, so its bugs still stand. I found no panic, and no wrong trail or count, but I didn't repeat its comparison with a model.

These held up:

- Files and saved cities made by three real earlier builds (b500a00, e3f4280 and e2afa48). A tab left open on one of those builds doesn't save over today's city, and says that it couldn't save.
- Blocked or cleared storage, an unreadable city with no room to set it aside, and going Back to the page after another tab has saved.
- The forms: odd numbers, a language that's typed but not picked, held keys, repeated Escape, and Ctrl+Z while one is open.
- Files with a byte order mark, huge or negative ids, emoji, control characters, deep nesting or 10 MB of text.
- The tables' sorting, search and filters, with punctuation in names. Dragging the zoomed map, edits during a replay, and dark mode.
- A ring of 24 organizations with 200 applicants, where typing and the replay kept up, and a save took 0.3 seconds.

Two saves that a script made at the same instant in two tabs kept only one, with no warning. A person can't do that, so I don't count it.

### Bugs, worst first

**1. Between two names in Arabic or Hebrew, a referral's arrow points the wrong way.**

- Input: in the sample, rename Food Bank to `بنك الطعام` and Youth Corps to `فيلق الشباب`. Open *Fix a referral*, and make the first suggestion.
- Right: in *Who could help most* and *Changes made here*, the arrow leads from the former Food Bank to the former Youth Corps, as the heading and the map say. The list is the coordinator's only record of who agreed to what, and they choose what to put back by it.
- Seen: in both lists the two names swap sides, and the arrow still points right. So it leads from Youth Corps to Food Bank, which is the opposite referral. Hebrew names do the same. The saved referral is right. In *Would refer to*, that choice's "(+10 −2)" also shows as "(2− 10+)".

**2. An open form's chosen organization turns into a different one, with no warning.**

- Input: open the sample in tabs A and B. In A, open Seed Garden's form, choose Night Shelter for *Sends everyone else to*, and don't save yet. In B, remove Night Shelter, and add an organization named Chess Club, with no conditions. Save A's form.
- Right: the form refuses, with "The organization that it referred to has gone. Choose another.", as it does if B only removes the organization. Nobody chose Chess Club.
- Seen: A's choice changes by itself to Chess Club, the form shows no warning, and it saves. Seed Garden now refers to Chess Club, and the number placed goes from 20 to 29. An applicant's *Asks first at* does the same: Amara, set to start at Night Shelter, is saved as starting at Chess Club, and is placed there.

**3. A large crowd on the map stands under and around other organizations.** This is minor, since the lists and trails are right.

- Input: add 12 organizations to the sample through the form. Have 200 applicants all start at Food Bank, and set the limit to 1.
- Right: the map says "Each dot is a person, where their trail ended", and README says that a dot can be picked. All 200 should show, at Food Bank.
- Seen: 29 dots are under two other organizations' doors or names, where a click reaches the organization and not the person. More stand round those two doors, as if their trails had ended there, though nobody asked at either.

**4. A table changes a name's first letter.** This is minor, and the saved name is right.

- Input: rename an organization `iMentor`, and look at *First stop* in Applicants.
- Right: "iMentor", as it was typed, and as that column's filter has it.
- Seen: "IMentor".

### For the owner to decide

- **A second press on *Make this change* can put back an unrelated change.** A *Put back* button may move under the pointer. At 1400 by 900, make the first suggestion twice. For the third, click the top right of the button, and click again 0.6 seconds later. Animal Rescue's change is put back, and 32 are placed in place of 44. A notice says so, and Undo mends it. A second click or tap within about half a second is rightly dropped. Should the list stay clear of that spot?
- **Two organizations can have names that look the same.** The form accepts `Food  Bank`, with two spaces, beside `Food Bank`, and the page can then propose "Have Food Bank refer to Food Bank". A file with a no-break or zero-width space in such a name opens too. README's rule for names allows this. Should such names count as the same?
- **"Replace your city?" promises more Undo than there is.** It says that Undo brings the city back "only until this page is reloaded". Any save in another tab ends that too, as README says: I started a blank city in A and set the limit in B, and neither tab could then bring the old city back. Should the question say so?
