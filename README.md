# Ending the Runaround

A referral explorer for a city's volunteer center. It follows would-be volunteers from one charity to the next, shows who gets sent in circles, and finds the one changed referral that would place the most. It runs in the browser, with no server.

    stet run --watch    # serves it at http://127.0.0.1:8080
    stet test           # needs Node 22.15 or later, and Chromium
    stet release        # writes the site to site/dist

It's written in Stet, whose pages are experimental. It has only been tried in Chromium.

## Using it

- **Follow someone.** Pick a name, or a dot on the map, to walk that person's trail and read every reason for each refusal. *Send everyone* walks them all at once.
- **Fix a referral.** See the best single change, with the names of those who would gain or lose a place. Make it, or try any other. Only a change that matches the best in both places and losses is said to be tied with it, and one that places as many says how many more people lose a place.
- **Put a change back.** If an organization backs out, *Put back* in *Changes made here* takes back that change alone, however long ago it was made.
- **Say when people give up.** Set the limit on Explore, beside a chart of how many each limit would place. The trail of someone who gave up says whether going on would have placed them, and each proposal gives the most refusals before a place, now and after.
- **Make it your city.** Edit, add or remove organizations and applicants, or start from a blank city. An organization's form says how many would gain or lose before you save. If removing one would give or cost anyone a place, the page names them and asks first. It goes by the saved city, and not by what's typed in the form, and a yes removes nothing if the city has changed since the question was asked.

The city is saved in the browser, and can be downloaded or opened as a file. Undo (Ctrl+Z) takes back the last 100 changes, until the page is reloaded or another tab saves. So the page asks before it replaces your city with another, and the browser asks before you leave a half-filled form or changes that it had no room to store. A browser that's killed may lose its last minute of saves.

If the saved city can't be read, the page opens with the sample, and a tab that's already open keeps the city that it had. The warning offers the text as a download, exactly as it was stored. The next change sets that text aside, and More then offers the latest that has been set aside.

Tabs share one city. One that has missed another's save catches up and says so, in place of saving over it. If a form's record is removed or renamed in another tab, saving the form adds a new record. If the organization that a form has chosen is removed there, or even just renamed, saving is refused until you choose again, and the rest of the form stays. One that's added later never takes its place, even under the same name.

While a tab has changes that couldn't be stored, a warning stays in view and offers that tab's city as a download. It can't be dismissed. Each change tries again, and the first that's stored ends it. If another tab saves meanwhile, the warning says so, and this tab takes no more changes until you press *Catch up*. That shows the stored city, and drops this tab's unstored changes with no question and no Undo, so download them first.

## Giving up

A city's setting, *People give up after*, is Never or 1 to 24 refusals. An applicant may have a limit of their own, which replaces the city's whether it's higher or lower. The sample, a blank city and anything saved before there were limits have Never. A form or a file with a limit out of range is refused.

- One organization's no is one refusal. Someone who has reached their limit tries no further door. That's still a dead end if the last organization refers nobody, and still a runaround if it sends them back. Otherwise they *gave up*, and count in no circle and on no arrow beyond that door.
- A limit only cuts a trail short. Raising or lifting one never takes away or moves anyone's place.
- Suggestions, proposals, forecasts, a removal's question and the tables all go by the limits, so someone can lose a place because their trail grew too long.
- No referral can help someone whose limit is 1 and whose first stop refuses them, so the page doesn't say that they could still be placed.
- Beside the setting are the numbers who would be placed under each city limit, from 1 to the first that places as many as Never. Applicants' own limits still apply in those.
- Changing the setting says how many gained and lost a place, and is one step of Undo. It isn't listed in *Changes made here*, whose entries keep their figures.

## Putting a change back

*Put back* makes an organization refer where it did before that change, or to nobody, even if its form has changed the referral since. The entry leaves the list, and the others keep their order and their figures. Only an organization's latest entry has the button.

- It asks no question, and is one step of Undo. A notice says where the organization now refers, and how many gained and lost a place in the city as it stands, under its limits. Both are 0 if it already referred there.
- For two seconds after *Make this change*, a click or a tap on that same spot does nothing, whatever has moved there. Asking for another proposal ends that sooner, and the keyboard isn't held up.
- An entry keeps the names that it was made with, but follows its organizations when they're renamed.
- If the organization or the one that it used to refer to has been removed, the entry says so and has no button. It isn't put back to nobody, and stays listed. A new organization never takes a removed one's part, even under the same name.
- An entry that was saved before there was a button has only names. It's matched once, by the names in the city as it's opened, and follows those organizations from then on. If no organization has such a name then, or several do, the entry says so and never gets the button, whatever is added or renamed, even back to its old name. The rule has a limit: a name that had already passed to another organization finds that one.

## The rules, and what's proved

These are proved for every city and under any limits, by the claims in site/src/rules/ and site/src/forms/. The proofs cover how the answers are worked out. Showing and saving them is only tested.

1. **An applicant is placed only where every stated condition is met,** and is placed at the first such organization on their trail. A refusal gives a reason for each condition that's unmet, and no other. Those who "would have said yes" are just the organizations whose conditions are all met.
2. **Returning to an organization already visited ends the trail as a runaround.** A trail follows the recorded referrals, asks nobody twice, and always ends. It's a dead end only where the last organization refers nobody. Every applicant is listed once, with their whole trail and the outcome that it really has.
3. **A change reports exactly how many applicants gain a place and how many lose one.** A proposal names each of them once, and nobody else. Making it logs those same two counts, and alters that one referral and nothing else. The gains and losses from a new city limit, or from removing an organization, are just as exact. So is the figure for "most refusals before a place", which is left out only where nobody is placed.
4. **No single change of referral places more than the first suggestion.** The suggestions are all the changes that would place more than are placed now, in order of places and then of fewer losses. The first is called the best, and no change is called so if another places more, or places as many with fewer losses. Taking a referral away never gives anyone a place.
5. **Every referral leads to another organization on record, and every applicant starts at one,** whatever is edited or removed.
6. **An edit changes only what it says.** A form that's saved records what its fields hold, and isn't saved while a language or an interest has been typed but not picked. It changes no record but the one with the id and the name that it was opened on, and saves a referral or a first stop only if an organization still has the id and the name that were chosen. A form opens with all that its record holds, and saving it untouched is accepted and leaves a valid city as it was. Setting the city's limit changes nothing else, and no other edit changes it. Removing an applicant removes nobody else. Removing an organization ends only the referrals to it, and moves only those who started there.
7. **A file is opened only if its city is valid, and every edit keeps a valid city valid.** That means that no two organizations and no two applicants share a name, no youngest age is above the oldest, every applicant has a language and a free time, no record lists a language, a time or an interest twice, and there are at most 24 organizations and 200 applicants. No valid city is refused, once its JSON has been read.
8. **Nobody is refused more times than their limit,** which is their own if they have one, and otherwise the city's. Someone gives up just when they've reached it and are being sent to a door they haven't tried, so with no limit nobody does.
9. **A limit only cuts a trail short.** When the city's or an applicant's is raised or lifted, the old trail is the start of the new one, and is all of it unless they had given up. So nobody's place is taken away or moved.
10. **Each limit's figure is just how many would be placed if it were set.** The figures stop at the first that equals Never's, or at 24, which cuts no trail short in a valid city.
11. **Someone without a place is counted among those who "could still be placed" just when one changed referral would place them.** The rest are those whom every organization refuses, and those whose limit is 1 and whose first stop refuses them.
12. **Putting back changes that one organization's referral and takes that one entry off the list, and changes nothing else.** It counts exactly who gained a place and who lost one. An entry can be put back just when it's its organization's latest, and both that organization and any that it used to refer to can be found. Making a change and putting it straight back leaves everything as it was.
13. **An entry stays about the same organizations, and keeps its words and figures, whatever is edited.** If the organization or the one that it used to refer to is removed, the entry can't be put back, whatever is added or renamed later. Nor does any edit let an entry find an organization that it couldn't find before.

### Where the proofs stop

- Finding everyone's trail, trying a change and searching for the best are proved to end without a panic. The other claims are about calls that return.
- On the map, the number of people that each arrow carries is proved, and so is that the circles' counts add up to everyone who gets the runaround. Which circle each is counted in is only tested.
- An entry from before there was a Put back button has only names. Rules 12 and 13 hold for the organizations that it finds by those names, but nothing proves that they're the ones it was made about. If a name had already passed to another organization when the city was opened, that one takes its part. Putting back then changes the wrong organization's referral, or refers to the wrong one.
- Rule 6 goes by ids and names. A new record's id is drawn at random from 2^48, and it's only tested that a namesake doesn't get a removed one's. If another tab opens a different city, an organization there with the same id and the same name counts as the same one.
- Rule 13 is proved for one edit at a time. That the page applies it to every edit is only tested.
- That no suggestion is listed twice is only tested, and so is the order of those that tie on both places and losses.
- That a form's controls show what it opened with, that it accepts any sound edit, and that a downloaded file reads back the same, are only tested.
- Rule 5 and each field's range are checked whenever a saved city or a file is read. A city that's already saved in the browser isn't checked for rule 7, so that work from an earlier version isn't lost. If it breaks that rule, its download won't open until it has been mended in the forms, and the page says so as it's downloaded.
- All that the page draws or does is only tested: its words, the map, saving, the warning about unstored changes, catching up, the order of Arabic and Hebrew names, slow double clicks, a removal's question, the Put back button and the wording of its notice, the downloads of an unreadable city, undo, other tabs, and which values it passes to the rules. So are the figures that the views work out themselves, which are the totals, the tables' counts, each organization's best change, the numbers in a change's heading, such as "tied with", and where going on would have placed someone who gave up, and after how many doors.

The tests read the page back against answers worked out separately for the sample, and against a plain model for eight random cities, two of them with limits. They also compare the rules with that model on generated cities and on generated runs of changes, edits and putting back, fill in the forms at random, draw runs of edits and full storage in two tabs, try the largest city, and click at random. In the model, only age is a condition.

## Where the brief was silent

- Each organization has one referral, or none. A refusal with no referral is a *dead end*, which is counted apart from runarounds.
- "Hours" is two conditions: when someone is free, and how many hours a week they offer.
- Age and hour limits include their ends. Where an organization lists several languages, times or interests, any one will do. Those are chosen from fixed lists.
- An organization never fills up, so one applicant's place doesn't affect another's.
- "Places the most" means the most in all, after losses. A tie goes to the change that costs fewer people their place, and then to the directory's order. Taking a referral away is never suggested, since it only cuts trails short.
- The figures for each limit show whatever the setting is, and end with one for Never. The setting's bar is picked out, unless it's past the last that's shown.
- Removing an organization ends the referrals to it. Those who started there start where it referred, or else at the first organization. The last one can't be removed.
- Two names are the same if they differ only in case, in spaces at their ends, or in how an accent was typed. An applicant may share a name with an organization.
- A name or an "About them" that's typed loses the spaces at its ends. One from a file keeps them until that field is changed.
- Names in Arabic or Hebrew keep the order that English ones have, so the organization that refers is on the left of its arrow. In a sentence or a list of choices, such a name may be followed by an unseen mark, which is never saved or downloaded.
- On the map, a circle's caption moves aside for the names, and a name is shortened where it would still run into another or into a caption. Its tip has all of it. Widths are estimated, so a very wide font could still overlap. Doors that a file puts on one spot get no names.
- A city has up to 24 organizations and 200 applicants. At that size, the slowest search took about half a second in our test.

## The code

| In site/src/ | |
|-|-|
| rules/ | Conditions, trails, impacts, suggestions, the figures for each limit, the list of changes and what makes a city valid, with their claims |
| state/ | What's saved, what's selected, and the replay's clock |
| views/, map/, forms/ | The screens, the map's layers and geometry, the two forms, and files |
| sample.stet, words.stet | The made-up city, and the English for conditions and refusals |

The page uses Stet's look, data_table, zoomable, undo, uploads, avatar and icons, and its dialog, toasts, tabs, menus, tooltips, shortcuts and combobox widgets. It leaves out range_slider, because an age limit may be absent and has to be exact. It leaves out panes, because the map has a fixed shape and stacks above the panel on a phone. The figures for each limit are bars drawn by hand, since this kit has no part for charts.
