# Ending the Runaround

People who offer to help a city's charities are often told to try somewhere else. This page lets a volunteer center's coordinator follow made-up applicants from one organization to the next, see who gets sent in circles, and find the one changed referral that would place the most. It runs in the browser, with no server.

    stet run --watch    # serves it at http://127.0.0.1:8080
    stet test           # needs Node 22.15 or later, and Chromium
    stet prove          # proves the claims
    stet release        # writes the site to site/dist

It's written in Stet, whose pages are experimental, and it has only been tried in Chromium.

## An example

The page starts with a sample city. If you've changed it, choose *Go back to the sample city* under *More*.

1. Read the headline: "48 people offered to help. 22 got the runaround."
2. Pick **Amara** from the names under the map. She's refused by Senior Center, Food Bank, Reading Buddies and Hospital Friends, and each gives its reasons, such as "Needs weekdays. Amara is free evenings and weekends." Her trail ends with "Runaround: back to Food Bank", though Parks Trust and Repair Café would have said yes.
3. Press **One changed referral would place 8 more**. The page proposes "Have Food Bank refer to Youth Corps". Ten people would gain a place, among them Amara, while Eleanor and Rosa would lose theirs. The total is "Placed: 21 → 29 of 48".
4. Press **Make this change**. Now 14 get the runaround, and the change is listed in *Changes made here*.
5. Pick **Amara** again. She goes from Food Bank to Youth Corps, and is "Placed at Parks Trust".

You can also pick a dot on the map, walk all the trails with *Send everyone*, or try any other referral. To make the city your own, edit, add or remove records under *Organizations* and *Applicants*, or start a blank city from *More*.

## The rules, and what's proved

A rule marked **Proved** holds for every city and under any limits, by the claims in site/src/rules/ and site/src/forms/. The proofs cover how answers are worked out. Everything else is only tested, including all that the page draws, says or saves, the totals and the tables' counts, and which values the page passes to the proved code.

Finding the trails, trying a change and searching for the best are proved to end without a panic. The other claims are about calls that return.

### Trails

An organization may state conditions on age, language, free times, hours a week and interests. Ages and hours include their ends. Languages, times and interests come from fixed lists, and where it names several, any one will do. It refers everyone whom it refuses to one other organization, or to nobody. It never fills up, so one applicant's place doesn't affect another's.

- **Proved:** An applicant is placed at the first organization on their trail whose conditions are all met, and nowhere else. A refusal gives a reason for each unmet condition, and no other. Those who "would have said yes" are just the organizations whose conditions are all met.
- **Proved:** A trail follows the recorded referrals and asks nobody twice. Returning to an organization ends it as a *runaround*. It's a *dead end*, which is counted apart, only where the last organization refers nobody. Everyone is listed once, with their whole trail and its real outcome.
- **Proved:** Each arrow on the map carries the number who are sent along it, and the circles' counts add up to everyone who gets the runaround. Which circle each is counted in is only tested.

### Giving up

The city's limit, *People give up after*, is Never or 1 to 24 refusals, and one organization's no is one refusal. The sample, a blank city and a city from before there were limits have Never. An applicant may have a limit of their own. All the page's figures go by the limits, so a change can cost someone a place by making their trail too long.

- **Proved:** Nobody is refused more times than their limit, which is their own if they have one, and otherwise the city's. Someone *gives up* just when they've reached it and are being sent to a door they haven't tried. So a last refusal that refers nobody is still a dead end, and one that sends them back is still a runaround.
- **Proved:** A limit only cuts a trail short. Raising or lifting one lets those who gave up go further, and never takes away or moves a place.
- **Proved:** Each figure beside the setting is how many that city limit would place, with applicants' own limits still applying. The figures run from 1 to the first limit that places as many as Never, or to 24, which cuts no trail short in a valid city.
- Those figures show whatever the setting is, and end with one for Never. The setting's bar is picked out if it's among them.
- Someone who gave up counts in no circle, and on no arrow beyond their last door. Their trail says whether going on would have placed them, where, and after how many doors.
- Changing the setting says how many gained and lost a place, and isn't listed in *Changes made here*.

### Changing a referral

- **Proved:** Gains and losses are exact, for a changed referral, a new city limit, a removed organization and a change that's put back. A list of those who gain or lose has each of them once, and nobody else.
- **Proved:** The suggestions are all the changes that would place more people in all, after losses. They're in order of places and then of fewer losses. The first is called the best, and no change that another beats is called so. Taking a referral away is never suggested, since it can't give anyone a place.
- **Proved:** A proposal's "most refusals before a place", now and after, is exact, and is missing only where nobody is placed.
- **Proved:** Making a change alters that one referral and nothing else, and lists it with its two counts.
- **Proved:** Someone without a place "could still be placed" just when one changed referral would place them. The rest are those whom every organization refuses, and those whose limit is 1 and whose first stop refuses them.
- No suggestion is listed twice, and the directory's order settles any tie that's left. A change is said to be tied with the best only if it matches in both places and losses. One that only places as many says how many more people lose a place.
- For two seconds after *Make this change*, a click or a tap on that spot does nothing, whatever has moved there. Asking for another proposal ends that sooner, and the keyboard isn't held up.

### Putting a change back

If an organization backs out, press *Put back* in *Changes made here*. The organization then refers where it did before that change, or to nobody, however old the change is and even if a form has altered the referral since. The page asks no question. A notice gives the referral, and how many gained and lost a place in the city as it stands.

- **Proved:** Putting back changes that one referral, takes that one entry off the list, and changes nothing else. Making a change and putting it straight back leaves no trace.
- **Proved:** An entry can be put back just when it's its organization's latest, and both that organization and any that it used to refer to can be found.
- **Proved:** Through any edit, an entry keeps its words and figures, and follows its organizations when they're renamed. Once it can't find one, it never finds another, even a namesake. That's proved for one edit at a time, and it's only tested that the page applies it to every edit.
- An entry that can't find one of its organizations stays listed, and says why it has no button.
- An entry from before there was a button has only names. It's matched once, by the names in the city as it's opened, and a name that no organization has then, or that several have, is never found. Nothing proves that a match is the organization that the entry meant.

### Editing the city

In a *valid* city, no two organizations and no two applicants share a name, and no youngest age is above the oldest. Every applicant has a language and a free time, and no record lists a language, a time or an interest twice. There are at most 24 organizations and 200 applicants. Names are the same if they differ only in case, in spaces at their ends, or in how an accent was typed. An applicant may share a name with an organization.

- **Proved:** Every edit keeps a valid city valid. In any city, every referral leads to another organization on record, and every applicant starts at one.
- **Proved:** A form opens with all that its record holds, and saving it records what its fields hold. Saving it untouched is accepted, and leaves a valid city as it was. It isn't saved while a language or an interest is typed but not picked. That its controls show those values, and that it accepts any sound edit, is only tested.
- **Proved:** An edit changes only what it says. A form changes no other record, removing an applicant removes nobody else, and only the setting changes the city's limit, which changes nothing else.
- **Proved:** Removing an organization ends the referrals to it, and moves only those who started there. They start where it referred, or else at the first organization. The last organization can't be removed.
- An organization's form says how many would gain or lose a place before you save. If a removal would give or cost anyone a place, the page names them and asks first. The question goes by the saved city, and a yes removes nothing if that has changed since.
- A form refuses a number that's out of range, such as a limit of 25. A name or an "About them" loses the spaces at its ends when it's typed, and one from a file keeps them until that field is changed.

### Saving, files and Undo

The city is saved in the browser, and can be downloaded or opened as a file. Each change of any kind is one step of Undo (Ctrl+Z), which takes back the last 100 until the page is reloaded or another tab saves. So the page asks before it replaces your own city with another, and the browser asks before you leave a half-filled form or unstored changes.

- **Proved:** Once its JSON has been read, a file is opened just when its city is valid. That a download reads back the same is only tested.
- Referrals, first stops and each field's range are checked whenever a city is read. One that's already in the browser needn't be valid, so that older work isn't lost. Its download won't open until it's mended in the forms, and the page says so as it's downloaded.
- If the saved city can't be read, the page opens with the sample, and a tab that's already open keeps its city. A warning offers the stored text as a download, exactly as it was. The next change sets that text aside, and *More* then offers the latest that was set aside.
- While the browser has no room for a tab's changes, a warning stays in view and offers that tab's city as a download. It can't be dismissed. Each change tries again, and the first that's stored ends it.

### Several tabs

Tabs share one city. One that has missed another's save catches up and says so, in place of saving over it.

- If another tab saves while this one has unstored changes, the warning says so, and this tab takes no more changes until you press *Catch up*. That shows the stored city, and drops the unstored changes with no question and no Undo, so download them first.
- **Proved:** A form takes a record to be the same only while it has the same id and name. So if another tab removes or renames the form's record, saving adds a new one. If it removes or renames the organization that the form has chosen, saving is refused until you choose again.
- A refused form keeps what was typed. A new record's id is drawn at random from 2^48, so a namesake isn't taken for a removed one.
- A change that you're trying goes by ids and names too. It gives way to the best change while either of its organizations is gone or renamed, in this tab or another.

### Names on the page

- Names in Arabic or Hebrew keep the order that English ones have, so the organization that refers is on the left of its arrow. Such a name may be shown with an unseen mark after it, which is never saved or downloaded.
- On the map, a circle's caption moves aside for the names. A name is shortened where it would still run into another or into a caption, and its tip has all of it. Doors that a file puts on one spot get no names.

## Known limits

- A file that isn't UTF-8 is refused as empty.
- The applicants' table shows a first stop named "iMentor" as "IMentor".
- A large crowd on the map can stand under or around other organizations.
- Names that differ only in inner or unseen spaces count as different, and look the same.
- "Replace your city?" doesn't say that another tab's save also ends Undo.
- An entry that can't be put back leaves its organization's earlier entries with no button and no reason.
- If a name in an entry from before Put back had already passed to another organization, putting it back changes the wrong organization's referral, or refers to the wrong one.
- If another tab opens a different city, a record there with the same id and name counts as the same one.
- A browser that's killed may lose its last minute of saves.
- The widths of names on the map are estimated, so a very wide font could overlap.

## The code

| In site/src/ | What it has |
|-|-|
| rules/ | Trails, gains and losses, suggestions, limits, the list of changes and validity, with their claims. pick.stet says whether a record is still the same one. |
| state/ | records.stet has the city's figures, and changes.stet has each way to change the city. Those go through `save` in saving.stet, which deals with full storage and other tabs. history.stet has Undo's steps, and stored.stet and unreadable.stet read what's stored. The rest hold what's selected, open or playing. |
| forms/ | The two forms, the question before a removal, and the file format. Each form has a draft, whose `read_in` checks it and whose `save_in` saves it. |
| views/, map/ | The screens and the storage warnings, and the map's layers and geometry. |
| sample.stet, words.stet, right_to_left.stet | The made-up city, the English for conditions and refusals, and how to show a name in Arabic or Hebrew. |
| helpers.tests, rules/fixtures.tests | The steps that the page's tests share, and small cities for any test. |

The tests read the page back against answers that were worked out separately for the sample, so don't change one to match the code. example.tests follows the example above. A plain model, in rules/model.tests, shares no code with the rules and has only age as a condition. The page is compared with it on eight random cities, and the rules on generated cities and runs of edits. Other tests fill in the forms at random, draw runs of edits and full storage in two tabs, click at random, and try the largest city, whose search takes under half a second.

The page uses Stet's look, data_table, zoomable, undo, uploads, avatar and icons, and its dialog, toasts, tabs, menus, tooltips, shortcuts and combobox widgets. It leaves out range_slider, because an age limit may be absent and has to be exact. It leaves out panes, because the map has a fixed shape and stacks above the panel on a phone. The limits' bars are drawn by hand, since this kit has no part for charts.
