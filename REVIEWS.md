# Reviews

## 8 January 2027, at d3c1ca2 (after rest days)
I found two small bugs, both in reading a pasted list, and none in plans, saved walks or rest days.

### What I tried
- **Against a separate model, on the built server:** 493 random plans, in both directions and with closed periods, with their longer limits and later first days. Then 3,514 steps on saved walks, which added and removed rest days, moved the first day, took new plans and changed the hostels. All agreed.
- **On the page:** double clicks, lost replies, a page left open over midnight, other time zones and languages, a first day in 9999, two volunteers editing one period, pickers with 150 hostels, random presses, and a phone's width.
- **On the server:** a stranger's rest day, eight presses at once (three were accepted), a kill and a restart, inviting an address that's taken, odd addresses, and about 40 odd pasted lists. With 600 hostels of up to 20 periods each, no plan took over 0.11 s.

### Bugs
1. **A pasted line whose town is a number is accepted, unless that number is from 0 to 2,000 with at most one decimal.**
   - Input: as a volunteer, choose "Paste a list" and paste `Mill⇥45.65⇥24`, where ⇥ is a tab. That's a name, a distance and a number of beds, from the wrong three columns. Or paste `Inn, 1.200,5`, which lacks its town, or `Barn⇥31630⇥45`, which has a postcode.
   - Right answer: nothing is added, and the line is named. NOTES.md says "A line is refused if its town is a number", and `Cave⇥45.6⇥24` is refused so.
   - What it did: each was added. Mill is in the town "45.65" at km 24, Inn in "1.200" at km 5, and Barn in "31630". So the first two are at the wrong place on the route, with no warning.
2. **A curly ditto mark is saved as a town.**
   - Input: paste the two lines `Inn⇥Zubiri⇥46` and `Cave⇥”⇥46`. That mark is U+201D, which is what "smart" punctuation makes of a typed `"`.
   - Right answer: nothing is added, because of line 2. NOTES.md refuses a line "if its quotation marks don't pair up, as with a ditto mark", and a straight one is refused so.
   - What it did: both were added, and Cave is listed in the town `”`.

### Gaps for the owner to decide
README.md or NOTES.md allows each of these, so they aren't bugs. I saw each happen, and each could hurt a user. The walk is Ann's in the rest-days ticket: from Gate, by Mill on 10 March and Tower on 11 March, to Abbey on 12 March.

1. **A rest can't be recorded the morning after, and a warning is then missed.** Ann stays on at Mill on 11 March, and doesn't open the app. On 12 March a rest there is refused as too late. She'll really reach Abbey on 13 March, when it's closed, but she's told "These stops are still the best there are." Moving the first day would bring the warning, but misdates her past nights, which is what the ticket set out to end.
2. **A closed stop counts as slept in.** Tower is closed from 11 to 20 March, and there's no other plan. Ann is warned on 11 March, and stays at Mill. On 12 March the warning has gone, her day starts from Tower, and she's invited to rate it. Abbey is shown as 15 km away, which is her limit, and is really 30.
3. **Tonight's rest can make worse stops look like a better plan.** Take Bridge as unrated, Mill as 2.00, Tower as 5.00 and closed only on 11 March, and a Farm at km 25 as 3.00. Ann rests at Mill on 11 March, and has only nights of 5.00 after that. She's told "There's now a better plan", which gives up her rest, and Tower for Farm. This bears on the first open question in NOTES.md.
4. **A plan may crawl for months to wait for a hostel to open.** With hostels every 1.3 km for 779 km, and a destination that's closed from November to March, setting out on 1 November at 25 km a day gives a plan of 153 days, some of only 1.3 km. In June it takes 36. Since there is a plan, no later first day is offered.
5. **Removing the starting hostel condemns a walk whose stops are all fine.** Gate has no reviews, so a volunteer can remove it. Ann is then told "Your saved stops no longer work", and is offered no plan. Planning again loses her rest days.
6. **The night of someone's review can be worked out.** By moving one review of my own a day at a time, and watching the rating, I found the exact night of the fifth latest.
7. **A volunteer can get round the hiding of their own review.** One renamed the hostel, listed it again under its old name, and reviewed that. Their one star was then the new listing's whole rating.

## 9 January 2027, at 1ac0f42 (the same code, looking elsewhere)
I found four bugs. The first gives a poor plan, two give a wrong message, and one is only in the layout. None loses data or shows what's private. The two bugs above haven't been fixed.

### What I tried
All of it was on the built server, and the page was in Chromium.
- **Reviews and moderation:** 4,000 random writes, edits, deletions, hidings and restorings by 12 people, with 8 kills and restarts. The ratings, the five that count, who can read what and the count of edited reviews all agreed with a separate model. Of eight first reviews sent at once, one was accepted.
- **Accounts:** joining with an address that's invited or disabled, a volunteer inviting an admin again, two admins demoting each other at once, a changed password, being disabled while typing, another person signing in at that tab, and Back after signing out.
- **Forms and lists:** a review, hostel or picker changed under an open form, Back with a dialog open, a reload while typing, decimal commas, half-typed dates, odd addresses, sorting and paging, 27 spellings of names, and 38 more pasted lists.
- **Stored data:** files that were cut short, damaged or missing, a linked folder, a second server on one folder, and the three old stores. A damaged journal was refused. One that was cut short after a kill opened with what was left, and a warning in the log.
- **Size:** with 600 hostels and 24,000 reviews, half of them hidden, no plan or list that I timed took over 0.06 s.

### Bugs
1. **"Going all the way?" ends at whichever usable hostel in the last town was listed last, however bad, and that spoils the whole plan.**
   - Input: list these in order, with one review each but for Gate: Gate in Sarria at km 0, Mill at 14 (5 stars), Cave at 22 (1), Bridge at 30 (5), and then Abbey (5) and Shed (1), both in Santiago at km 45. On the first screen, follow "Plan Sarria to Santiago".
   - Right answer: Mill, Bridge, Abbey, with a worst night of 5.0. The link names only towns, so the app chose the hostel, and SPEC.md has it make the worst night as good as possible. That's the plan that it gives if Shed is listed before Abbey.
   - What it did: Cave, Shed, with a worst night of 1.0. Under "Could you sleep better?" it says "Not with this destination", and doesn't mention Abbey.
2. **A pasted list is refused for a line that has nothing wrong with it.**
   - Input: paste the three lines `Mill, Zubiri, 45.6`, `Inn, Larrasoaña, 51` and `Casa; Pamplona, 66`, the last with a semicolon typed for a comma. It's the same if the last is `Casa, Pamplona, 66⇥`, with a tab at its end that can't be seen, or has a semicolon inside a quoted name.
   - Right answer: if the list is refused, it's because of line 3. NOTES.md says "a refusal names the line".
   - What it did: "Nothing was added, because of line 1. It needs just a name, a town and a distance." Line 1 has just those, so the volunteer has nothing to mend there, and no clue to the real line.
3. **A saved walk's warning says that a hostel has moved when it hasn't, and doesn't name the one that has.**
   - Input: save Ann's walk, from Gate (km 0) by Mill (10) and Tower (25) to Abbey (40). As a volunteer, change Abbey to km 24. Or else change Gate to km 12.
   - Right answer: a true reason, such as that Abbey is now at km 24, or that Tower is now past the destination. NOTES.md says "the walker is told why".
   - What it did: its only reason was "Tower in Towerton is now listed at km 25.0, which is out of order", though Tower has always been there. With Gate moved, it says that of Mill, at km 10.0. The new plan that it offers is right.
4. **A web address in the reason for "Mark as closed" runs off a phone's screen.**
   - Input: close Tower with the reason `See https://www.alberguesdelcaminodesantiago.example/avisos/cierre_temporal_2027`. At a width of 360 pixels, open its page, or a saved walk that stops there.
   - Right answer: the reason wraps, as a hostel's notes do.
   - What it did: it ran out of its box, and made both pages about 565 pixels wide, so that they scroll sideways.

### Gaps for the owner to decide
These are besides the seven above. The documents don't rule them out, but I saw each happen, and each could hurt a user.

1. **One person can set a hostel's whole rating in a minute.** Tower's five latest reviews were all of one star. I joined as owner+0@example.com to owner+4@example.com, which most mail services deliver to one mailbox, and gave five stars for tonight from each. Its rating went from 1.0 to 5.0.
2. **An admin's invitations outlive their being disabled.** An admin invited another address as an admin, and was then disabled. The link still worked, and that new admin disabled the first one. So an admin who is removed can come back, unless someone also deletes their invitations.
3. **A first day with last year's date gets no warning.** On 9 January 2027 I planned and saved a walk for 1 May 2026, which is an easy slip in January. It was "Finished" at once, so its stops are never checked for closures.
4. **"End here" can offer a hostel that's closed for months.** With Abbey marked as closed, and Tower closed by a period for the next 200 days, Tower is the first that's offered in Abbey's place, with no sign of that. Following it gives no plan.
5. **A stretch hides a closed period that also prevents the plan.** At 12 km a day, with Abbey closed by a period for the next 100 days, the walker is shown only that Tower to Abbey is 3 km over their limit. No limit would give a plan, and the closure isn't mentioned.
