# Reviews

## 2027-01-08, at 3220d87

I drove the released page in Chromium. It matched a separate model, which had every kind of condition, through 422 random changes, put backs, undos, limits, renames, additions and removals in 24 cities of up to 24 organizations and 200 applicants. I found no wrong trail, count or suggestion.

I also tried double clicks and taps at several speeds, the keyboard, two tabs, full storage, an unreadable saved city, a killed browser, replacing a city and getting it back, markup in a name, and files that were cut short, doubled, or had a repeated id or key. In the largest city, with 300 old entries, a put back took under a second.

Below, an *old file* is one from before Put back. I made those by taking `from_link` and `was_link` out of each entry.

### Bugs, worst first

**1. After one failed save and a save in another tab, a tab stops saving and doesn't catch up, even with room.**

- Input: open the sample in tabs A and B. Fill the site's storage (`set_storage_full(true)` also shows it), and make the first suggestion in A, which rightly says that it couldn't be saved. Free the storage. In B, remove Amara. In A, dismiss the warning, and make the first suggestion twice more. Reload A.
- Right: README says "Tabs share one city. One that has missed another's save catches up and says so". So A should say that another tab has changed the city, and not go on taking changes that it will never store. Without B's save, A's next change does store everything.
- Seen: A still shows Amara, and never mentions the other tab. It reports both later changes as made, up to 44 placed, with no new warning, and stores neither. The browser asks before the reload, and after it 21 are placed and all three changes are gone.

**2. A new organization takes a removed one's part in an old entry.**

- Input: an old file in which the first suggestion was made (Food Bank → Youth Corps, in place of Reading Buddies), and Reading Buddies was then removed. Open it, and add an organization named Reading Buddies, with no conditions.
- Right: the entry still has no button. README says "A new organization never takes a removed one's part, even under the same name", and its rule 13 called that proved. This one was added after the file was opened, so it can't be the one that the entry means. (README's next bullet, "until just one does", allows it, so the two disagree.)
- Seen: the entry gets the button. That makes Food Bank refer to the new organization, and says that 5 gained a place. Likewise, if Food Bank was the one removed, and a new Food Bank is added that refers to Night Shelter, the button changes the new one's referral to Reading Buddies.

**3. A file that isn't UTF-8 is said to be empty.** This is minor, and nothing is lost.

- Input: download the sample, save it again as Windows-1252 or UTF-16, as an editor may (it has "Repair Café"), and open it.
- Right: a refusal that's true, such as that the file couldn't be read as text. Otherwise the coordinator may throw away a whole city as empty.
- Seen: "That isn't a city that this page can open: must be JSON, but is empty".

### For the owner to decide

README names each of these gaps. I tried them, and each could hurt someone.

- **An old entry can change the wrong organization, with no warning.** Take an old file with the ticket's four changes, in which Food Bank had since been renamed Pantry, and Seed Garden renamed Food Bank. Putting back the first entry changes the former Seed Garden's referral, 10 lose a place, and Pantry still refers to Youth Corps. Should an old entry say that it goes by name alone?
- **One earlier rename leaves old entries with no button,** though the ticket says that Put back works on them. With Food Bank renamed City Food Bank in that file, two of the four have none. The only way out is to rename it back, which the page doesn't say. Should the coordinator be able to say which organization is meant?
- **A removal can strand entries for good.** In the ticket's case 5, remove Youth Corps. The seventh entry can never leave the list. The fourth has no button and gives no reason, though Animal Rescue and Parks Trust, which it would go back to, are both still there. This is README's open question.
- **A killed browser loses its latest saves without a word.** I made one change, and three more 8 seconds later, and killed Chromium 2 seconds after that. It reopened with only the first.
