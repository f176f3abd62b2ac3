# Ending the Runaround

A referral explorer for a city's volunteer center. It follows would-be volunteers from one charity to the next, shows who gets sent in circles, and finds the one changed referral that would place the most. It runs in the browser, with no server.

    stet run --watch    # serves it at http://127.0.0.1:8080
    stet test           # needs Node 22.15 or later, and Chromium
    stet release        # writes the site to site/dist

It's written in Stet, whose pages are experimental. It has only been tried in Chromium.

## Using it

- **Follow someone.** Pick a name, or a dot on the map, to walk that person's trail and read every reason for each refusal. *Send everyone* walks them all at once.
- **Fix a referral.** See the best single change, with the names of those who would gain or lose a place. Make it, or try any other.
- **Make it your city.** Edit, add or remove organizations and applicants, or start from a blank city. An organization's form says how many would gain or lose before you save.

The city is saved in the browser, and can be downloaded or opened as a file. Undo (Ctrl+Z) takes back the last 100 changes, until the page is reloaded or another tab saves.

## The rules, and what's proved

These are proved for every city, in site/src/rules/, of calls that return.

1. **An applicant is placed only where every stated condition is met,** and is placed at the first such organization on their trail. Nobody is refused without a reason. Which reasons are given is only tested.
2. **Returning to an organization already visited ends the trail as a runaround.** A trail follows the recorded referrals, asks nobody twice, and always ends. It's a dead end only where the last organization refers nobody.
3. **A change reports exactly how many applicants gain a place and how many lose one.** Everyone who gains or loses is named, and the two counts account for the whole difference in how many are placed.
4. **No single referral pointed elsewhere places more than the first suggestion.** Every suggestion places more than are placed now, and there's none only when no such change does. Making a change alters that one referral and nothing else.
5. **Every referral leads to another organization on record, and every applicant starts at one,** whatever is edited or removed. A saved city or a file is checked for this as it's read.

All that the page draws is only tested: its words and figures, the map, the forms, saving, undo and files. So are the order of tied suggestions, the counts on the circles and in the tables, and the list of organizations that "would have said yes". The tests read the page back against answers worked out separately, compare the rules with a plain model on generated cities, try the largest city, and click at random.

## Where the brief was silent

- Each organization has one referral, or none. A refusal with no referral is a *dead end*, which is counted apart from runarounds.
- "Hours" is two conditions: when someone is free, and how many hours a week they offer.
- Age and hour limits include their ends. Where an organization lists several languages, times or interests, any one will do. Those are chosen from fixed lists.
- An organization never fills up, so one applicant's place doesn't affect another's.
- "Places the most" means the most in all, after losses. A tie goes to the change that costs fewer people their place, and then to the directory's order. Taking a referral away is never suggested, since it only cuts trails short.
- Removing an organization ends the referrals to it. Those who started there start where it referred, or else at the first organization. The last one can't be removed.
- A city has up to 24 organizations and 200 applicants. At that size, the slowest search took about half a second in our test.

## The code

| In site/src/ | |
|-|-|
| rules/ | Conditions, trails, impacts and suggestions, with their claims |
| state/ | What's saved, what's selected, and the replay's clock |
| views/, map/, forms/ | The screens, the map's layers and geometry, and the two forms |
| sample.stet, words.stet | The made-up city, and the English for conditions and refusals |

The page uses Stet's look, data_table, zoomable, undo, uploads, avatar and icons, and its dialog, toasts, tabs, menus, tooltips, shortcuts and combobox widgets. It leaves out range_slider, because an age limit may be absent and has to be exact. It leaves out panes, because the map has a fixed shape and stacks above the panel on a phone.
