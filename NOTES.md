# Notes

## Open questions
The brief leaves these open. Each line says what the app does today.

- **Is the destination a night of the plan?** Yes. It has to be open and rated, and its rating can be the worst night. The starting hostel isn't a night, so a walk may set out from one that's closed or unrated.
- **What makes a review one of the "latest"?** The night that was spent there, and not the day it was typed. Of two reviews of the same night, the one written later is the later. Correcting a review's stars or words doesn't move it up.
- **Is it all right that a review's night can be worked out?** Going by the night means that someone can date their own review either side of another's, and watch which of them counts. The app accepts that, to keep rule 5 as it is. The review form warns of it, and README.md gives the limit. Going by the month, or by the day of writing, would end it.
- **How do five reviews become one rating?** Their average. A hostel with fewer is rated on those that it has, even one. Hidden reviews are passed over, so older ones take their places.
- **What if two plans tie on both the worst night and the days?** The one whose ratings add up to more wins, and then the one with the more even days.
- **Should it be harder to sway a rating?** Anyone can join, under any name, and review a hostel without having slept there. Moving a review's night to today puts it back among the five, so five accounts can hold a rating where they like. A disabled walker's reviews still count until each is hidden. The alternatives are to pass over those, to limit how often a night is moved, or to have only invited walkers.
- **May a volunteer remove a hostel where their own review was hidden?** Yes, once it has no reviews. So if theirs was the only one, they can delete it, remove the hostel, list it again and post the review unhidden, which gets round rule 8. The alternative is that another volunteer has to remove it.
- **Should a walk have rest days?** It has only a first day, which the walker moves after a rest. That moves the earlier nights too, so the date that's suggested for rating one is then late, and one that's already rated is shown as rated for another night.
- **Should a walker be taken to have slept at a stop that was closed?** They are, if they don't take a new plan by that midnight. The warning then goes, and the rest is planned from there. The alternative is to ask where they slept.
- **Should a volunteer's late decision be refused if others have made and undone one meanwhile?** It's accepted if the hostel or review is just as they saw it. So a delayed Close can undo a newer Reopen, and a delayed Restore a newer Hide with the same reason. Refusing it means saving a revision with each hostel and hiding.

## Rules that must always hold
Who may do what:

| | Visitor | Walker | Volunteer | Admin |
|-|-|-|-|-|
| See hostels and reviews, and plan a walk | yes | yes | yes | yes |
| Write, change and delete their own reviews | | yes | yes | yes |
| Save walks, and see their own | | yes | yes | yes |
| List, edit, close and remove hostels | | | yes | yes |
| Hide and restore other people's reviews | | | yes | yes |
| Invite and disable walkers | | | yes | yes |
| Give out roles | | | | yes |

Plans:
1. No day of a plan is longer than the walker's limit.
2. A plan never stops at a closed or unrated hostel.
3. No other choice of stops has a better worst night, and none that's as good takes fewer days.
4. If there's no plan, the walker is shown all that prevents it: a closed or unrated destination, and every stretch that's too long, at its full length.
5. A hostel's rating comes from its five latest reviews that aren't hidden, and from nothing else.

Reviews:

6. A walker has at most one review of a hostel.
7. Nobody but its author can write, change or delete a review. That includes volunteers and admins.
8. Only a volunteer can hide or restore a review, and never their own.
9. A hidden review can be read only by its author and by volunteers.
10. Nobody reviews a night that hasn't come yet, by the date in Spain.

Hostels and walks:

11. Only volunteers change the list of hostels.
12. A hostel that has reviews is never removed.
13. Nobody but its owner can see, change or delete a saved walk.

## Other rules
- A walk can go either way along the route, and every day moves toward the destination. A start and a destination at the same kilometre are refused.
- Distances are in tenths of a kilometre, up to 2,000 km. A daily limit is from 1 to 100 km, and a day of exactly the limit is allowed.
- A plan's address that gives no limit is answered for 25 km. One whose limit can't be read gets a warning and no plan.
- Two hostels in one town can't have the same name, whatever its capitals. Accents, and the spaces inside a name, do tell two apart.
- A pasted list of hostels is added whole or not at all, and a refusal names the line. A line is refused if its town is a number, or if its quotation marks don't pair up, as with a ditto mark.
- A closed hostel stays listed, with the reason, and can still be reviewed.
- Other people see the month of a reviewed night, and only its author is shown the date. So that their order doesn't give the date away, a hostel's reviews are listed by month, and within a month by when they were written or last given another night.
- A hidden review stays hidden until a volunteer restores it, even if its author edits it, or deletes it and writes another. Its author is shown the volunteer's reason.
- A saved walk keeps its stops, since beds may have been booked. If they come to break rule 1 or 2, the walker is told why and offered a new plan in their place. The saved stops are shown beside it.
- No new plan is offered if the destination, or the hostel that the walker next sets out from, has been removed or moved to the other's kilometre. The saved stops are still shown, and the walker has to plan another walk.
- If a saved walk has a first day, the nights before today are behind the walker. Those are neither checked nor planned again.
- A night that's behind the walker is marked as rated if their review is of that night. If it's of another, they're shown which.
- A walker can have up to 50 saved walks.
- Beside a plan are up to three longer limits that would raise its worst night, each at most 10 km over the walker's own. If there's no plan, the shortest limit that gives one is offered, however long it is, up to 100 km.
