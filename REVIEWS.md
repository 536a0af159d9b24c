# Reviews

## 8 January 2027, at d3c1ca2 (after rest days)
I found two small bugs, both in reading a pasted list, and none in plans, saved walks or rest days.

### What I tried
- **Against a separate model, on the built server:** 493 random plans, in both directions and with closed periods, with their longer limits and later first days. Then 3,514 steps on saved walks, which added and removed rest days, moved the first day, took new plans and changed the hostels. All agreed.
- **On the page:** double clicks, lost replies, a page left open over midnight, other time zones and languages, a first day in 9999, two volunteers editing one period, pickers with 150 hostels, random presses, and a phone's width.
- **On the server:** a stranger's rest day, eight presses at once (three were accepted), a kill and a restart, inviting an address that's taken, odd addresses, and about 40 odd pasted lists. With 600 hostels of up to 20 periods each, no plan took over 0.11 s.

### Bugs
1. **A pasted line whose town is a number is accepted, unless that number is from 0 to 2,000 with at most one decimal.**
   - Input: as a volunteer, choose "Paste a list" and paste `Mill⇥45.65⇥24`, where ⇥ is a tab. That's a name, a distance and a number of beds, from the wrong three columns. Or paste `Inn, 1.200,5`, which lacks its town, or `Barn⇥31630⇥45`, which has a postcode.
   - Right answer: nothing is added, and the line is named. NOTES.md says "A line is refused if its town is a number", and `Cave⇥45.6⇥24` is refused so.
   - What it did: each was added. Mill is in the town "45.65" at km 24, Inn in "1.200" at km 5, and Barn in "31630". So the first two are at the wrong place on the route, with no warning.
2. **A curly ditto mark is saved as a town.**
   - Input: paste the two lines `Inn⇥Zubiri⇥46` and `Cave⇥”⇥46`. That mark is U+201D, which is what "smart" punctuation makes of a typed `"`.
   - Right answer: nothing is added, because of line 2. NOTES.md refuses a line "if its quotation marks don't pair up, as with a ditto mark", and a straight one is refused so.
   - What it did: both were added, and Cave is listed in the town `”`.

### Gaps for the owner to decide
README.md or NOTES.md allows each of these, so they aren't bugs. I saw each happen, and each could hurt a user. The walk is Ann's in the rest-days ticket: from Gate, by Mill on 10 March and Tower on 11 March, to Abbey on 12 March.

1. **A rest can't be recorded the morning after, and a warning is then missed.** Ann stays on at Mill on 11 March, and doesn't open the app. On 12 March a rest there is refused as too late. She'll really reach Abbey on 13 March, when it's closed, but she's told "These stops are still the best there are." Moving the first day would bring the warning, but misdates her past nights, which is what the ticket set out to end.
2. **A closed stop counts as slept in.** Tower is closed from 11 to 20 March, and there's no other plan. Ann is warned on 11 March, and stays at Mill. On 12 March the warning has gone, her day starts from Tower, and she's invited to rate it. Abbey is shown as 15 km away, which is her limit, and is really 30.
3. **Tonight's rest can make worse stops look like a better plan.** Take Bridge as unrated, Mill as 2.00, Tower as 5.00 and closed only on 11 March, and a Farm at km 25 as 3.00. Ann rests at Mill on 11 March, and has only nights of 5.00 after that. She's told "There's now a better plan", which gives up her rest, and Tower for Farm. This bears on the first open question in NOTES.md.
4. **A plan may crawl for months to wait for a hostel to open.** With hostels every 1.3 km for 779 km, and a destination that's closed from November to March, setting out on 1 November at 25 km a day gives a plan of 153 days, some of only 1.3 km. In June it takes 36. Since there is a plan, no later first day is offered.
5. **Removing the starting hostel condemns a walk whose stops are all fine.** Gate has no reviews, so a volunteer can remove it. Ann is then told "Your saved stops no longer work", and is offered no plan. Planning again loses her rest days.
6. **The night of someone's review can be worked out.** By moving one review of my own a day at a time, and watching the rating, I found the exact night of the fifth latest.
7. **A volunteer can get round the hiding of their own review.** One renamed the hostel, listed it again under its old name, and reviewed that. Their one star was then the new listing's whole rating.
