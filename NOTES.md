# Notes

## Rules that must always hold
Who may do what:

| | Visitor | Walker | Volunteer | Admin |
|-|-|-|-|-|
| See hostels and reviews, and plan a walk | yes | yes | yes | yes |
| Write, change and delete their own reviews | | yes | yes | yes |
| Save walks, and see their own | | yes | yes | yes |
| List, edit, close and remove hostels | | | yes | yes |
| Hide and restore other people's reviews | | | yes | yes |
| Invite and disable walkers | | | yes | yes |
| Give out roles | | | | yes |

Plans:
1. No day of a plan is longer than the walker's limit.
2. A plan never stops at a closed or unrated hostel.
3. No other choice of stops has a better worst night, and none that's as good takes fewer days.
4. If there's no plan, the walker is shown all that prevents it: a closed or unrated destination, and every stretch that's too long, at its full length.
5. A hostel's rating comes from its five latest reviews that aren't hidden, and from nothing else.

Reviews:

6. A walker has at most one review of a hostel.
7. Nobody but its author can write, change or delete a review. That includes volunteers and admins.
8. Only a volunteer can hide or restore a review. Nobody hides, restores or clears the hiding of their own, by any path. Hiding all by one walker changes no review's stars, words or night, and hides nobody else's.
9. A hidden review can be read only by its author and by volunteers.
10. Nobody reviews a night that hasn't come yet, by the date in Spain.

Hostels and walks:

11. Only volunteers change the list of hostels.
12. A hostel that has reviews is never removed.
13. Nobody but its owner can see, change or delete a saved walk.

Saved data:

14. Everything that an earlier release saved still opens.

## Other rules
- A walk can go either way along the route, and every day moves toward the destination. A start and a destination at the same kilometre are refused.
- The destination is a night of the plan, so it has to be open and rated, and can be the worst night. The start isn't, and may be closed or unrated.
- Of two plans that tie on the worst night and the days, the one whose ratings add up to more wins, and then the one with the more even days.
- Distances are in tenths of a kilometre, up to 2,000 km. A daily limit is from 1 to 100 km, and a day of exactly the limit is allowed.
- A plan's address that gives no limit is answered for 25 km. One whose limit can't be read gets a warning and no plan.
- A hostel can't be added, pasted or renamed so that it has another's name and town. They're compared without capitals, accents (ñ is n) or invisible characters, with any run of spaces as one, and are shown as typed. A name or a town with nothing visible in it is refused.
- Hostels that were listed before that rule all stay. An edit is only held to it if it changes the name or the town, so one of two namesakes can be given another name, but not another spelling of the same one.
- A pasted list of hostels is added whole or not at all, and a refusal names the line. A line is refused if its town is a number, or if its quotation marks don't pair up, as with a ditto mark.
- A closed hostel stays listed, with the reason, and can still be reviewed.
- Anyone may join, under any name, and review any hostel. They may move their review to another night as often as they like.
- A rating is the average of the five latest reviews, or of as many as there are. Older reviews take the places of hidden ones.
- "Latest" goes by the night. Of two reviews of one night, the one written later is the later, and correcting its stars or words doesn't move it up. The form warns that a night can therefore be worked out.
- A night or a first day before 1 January 2000 is refused where it's entered or changed, with "Check the year." beside the field. One that's already saved stays until it's corrected or deleted, and that review's stars and words can still be changed.
- Other people see the month of a reviewed night, and only its author is shown the date. So that their order doesn't give the date away, a hostel's reviews are listed by month, and within a month by when they were written or last given another night.
- A hidden review stays hidden until a volunteer restores it, even if its author edits it, or deletes it and writes another. Its author is shown the volunteer's reason.
- From any review that they may hide or restore, a volunteer can choose "Hide all by this walker". They're told how many reviews that is, and give one reason. It hides every unhidden review that the account has when they confirm, even one written since they were told, and whether or not the account is disabled.
- Each of those is then an ordinary hidden review, and is restored singly. Reviews that were already hidden are left as they were, and a later review of another hostel isn't hidden.
- Disabling a walker hides nothing.
- While a hiding of someone's review stands at a hostel, even of a review since deleted, they can't remove that hostel, and are told that another volunteer has to. That goes for admins too. They can still edit, rename or close it.
- A volunteer's late decision is accepted if the hostel or review is just as they saw it, even if others have changed it and changed it back.
- A saved walk keeps its stops, since beds may have been booked. If they come to break rule 1 or 2, the walker is told why and offered a new plan in their place. The saved stops are shown beside it.
- No new plan is offered if the destination, or the hostel that the walker next sets out from, has been removed or moved to the other's kilometre. The saved stops are still shown, and the walker has to plan another walk.
- If a saved walk has a first day, the nights before today are behind the walker. Those are neither checked nor planned again, and the walker is taken to have slept at each, even one that was closed.
- A walk has no rest days. After a rest the walker moves its first day, which moves the earlier nights too.
- A night that's behind the walker is marked as rated if their review is of that night. If it's of another, they're shown which.
- A walker can have up to 50 saved walks.
- Beside a plan are up to three longer limits that would raise its worst night, each at most 10 km over the walker's own. If there's no plan, the shortest limit that gives one is offered, however long it is, up to 100 km.
