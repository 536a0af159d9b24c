# Notes

## Rules that must always hold
Who may do what:

| | Visitor | Walker | Volunteer | Admin |
|-|-|-|-|-|
| See hostels, their closed periods and reviews, and plan a walk | yes | yes | yes | yes |
| Write, change and delete their own reviews | | yes | yes | yes |
| Save walks, and see their own | | yes | yes | yes |
| List, edit, close and remove hostels | | | yes | yes |
| Add, change and delete closed periods | | | yes | yes |
| Hide and restore other people's reviews | | | yes | yes |
| Invite and disable walkers | | | yes | yes |
| Give out roles, and demote or disable other admins | | | | yes |

Plans:
1. No day of a plan is longer than the walker's limit.
2. A plan never stops at an unrated hostel, or at one on a night when it's closed. A saved walk that would, even for a rest day, always has a warning.
3. If the dates allow any plan, one is given. None that they allow has a better worst night, or ties in fewer days. Where no hostel has a closed period, the dates make no difference to a plan.
4. If there's no plan, the walker is shown all that prevents it: a destination that's marked as closed or is unrated, and every stretch that's too long even without closed periods, at its full length. If only periods prevent it, they're shown how far they can get.
5. A hostel's rating comes from its five latest reviews that aren't hidden, or from as many as it has, and from nothing else.
6. "Going all the way?" gives as good a worst night as any hostel in its last town would, of those within 10 km of the town's farthest.

Reviews:

7. A walker has at most one review of a hostel, and nobody else can write, change or delete it, not even an admin.
8. Only a volunteer can hide or restore a review. Nobody hides, restores or clears the hiding of their own, by any path. Hiding all by one walker changes no review's stars, words or night, and hides nobody else's.
9. A hidden review can be read only by its author and by volunteers.
10. Nobody reviews a night that hasn't come yet. Here and everywhere, today is the date in Spain.

Hostels and walks:

11. Only volunteers change the list of hostels, or their closed periods. Closing, reopening or editing a hostel leaves its periods alone.
12. A hostel that has reviews is never removed.
13. Nobody but its owner can see, change or delete a saved walk.
14. Adding or removing a rest day never changes a walk's stops, or the date of a night that's behind the walker.

Accounts and saved data:

15. Nobody gets in by an invitation whose sender has since been disabled or demoted, unless it's from a release that didn't record senders.
16. Everything that an earlier release saved still opens.

## Other rules
### Plans
- A walk can go either way along the route. A start and a destination at the same kilometre are refused.
- The first night is on the first day, and a plan never waits a day. The destination is a night of the plan, and can be the worst. The start isn't, and may be closed or unrated.
- Of two plans that tie on the worst night and the days, the one whose ratings add up to more wins, and then the one with the more even days.
- Distances are in tenths of a kilometre, up to 2,000 km. A daily limit is from 1 to 100 km, and a day of exactly the limit is allowed.
- A plan's limit and first day are in its address, and its links to other plans keep the first day. With no limit it's for 25 km, and with no first day it's for today, and says so. If either can't be read, there's a warning and no plan.
- Beside a plan are up to three longer limits that would raise its worst night, each at most 10 km over the walker's own. If there's no plan, the shortest limit that gives one is offered, up to 100 km.
- How far a walker can get is the farthest town short of the destination's kilometre where they could sleep, or else the start. Every hostel that's up to a day further on is listed, with all its closures. If no later first day gives a plan, they're told so.
- "Going all the way?" goes from the route's first hostel to the town of the last one that's rated and isn't marked as closed. Of the hostels that rule 6 names, it picks by the plan for the link's limit and first day, then by the higher rating, and then the farther one. If none has a plan, it picks the best rated that isn't marked as closed. A destination that the walker picks never changes.
- A town's farthest hostel may be closed or unrated, unless it's over 10 km past the last that's neither, when it's taken to be in another town of that name.
- A hostel's dot on the chart is green from a rating of 4, amber from 3 and red below that.

### Hostels
- Names and towns are compared without capitals, accents (ñ is n) or invisible characters, with any run of spaces as one, and are shown as typed. No hostel can be given another's name and town, or a name or a town with nothing visible in it.
- An edit is only held to that if it changes the name or the town. So namesakes from an earlier release stay, and one can be given another name, but not another spelling of the same one.
- A pasted list is added whole or not at all, and a refusal names the line. A line is refused if its quotation marks don't pair up, or if its town has no letter of any alphabet. A hostel that's entered singly needs no letter.
- A pasted list's first line that isn't blank settles its separator: a tab if it has one, or else a semicolon, or else a comma. One between quotation marks doesn't count, and nor does a tab at either end of the line.
- "Mark as closed" closes every night until the hostel is reopened. It stays listed, with the reason, and can still be reviewed.
- A hostel has up to 20 closed periods, which may overlap. Each has a reason, and a first and a last night, which are both closed. One that's over stays, and counts toward the 20, until it's deleted.
- A period that happens once has full dates, and can't end before it begins. One that comes every year goes by day and month, and may run over New Year. If an end is 29 February, in other years it begins on 1 March or ends on 28 February.
- The list of hostels says "Closed" of one that's marked so, and "Closed tonight" of one that a period closes. The chart and the pickers only show the mark.

### Reviews
- A walker may review any hostel, and may move their review to another night as often as they like.
- "Latest" goes by the night. Of two reviews of one night, the one written later is the later, and correcting its stars or words doesn't move it up.
- Only its author is shown a review's night, and the form warns that it can be worked out. A hostel's reviews are listed by month, and within a month by when they were written or last given another night.
- A hidden review stays hidden until a volunteer restores it, even if its author edits it, or deletes it and writes another. Its author is shown the volunteer's reason.
- "Hide all by this walker" is on any review that the volunteer may hide or restore. They're told how many reviews that is, and give one reason. It hides every unhidden review that the account has when they confirm, even if it's disabled. Each is then restored singly, and earlier hidings and later reviews are left alone.
- While a hiding of someone's review stands at a hostel, even of a review since deleted, they can't remove that hostel, and are told that another volunteer has to. They can still edit, rename or close it.

### Saved walks
- A walker can have up to 50. Each is saved with the first day that it was planned for. One with none is checked as if it set out today, and says so.
- If a walk has a first day, the nights before today are behind the walker, and are neither checked nor planned again.
- If its stops come to break rule 1 or 2, the walker is told why, with the night and the reason for each closure. Beside the saved stops, they're offered a new plan for the remaining dates, or shown what prevents one, but are offered no later first day.
- No new plan is offered if the destination, or the hostel that the walker next sets out from, has been removed or moved to the other's kilometre.
- The warning about last night's stop gives the night and the reason, and says that today's distance is measured from there. It links to the planner for today, with the destination and the limit but no start. It isn't in the list of walks, and changes no other warning or offer.
- Stops that still work are called the best, even if only a rest day makes them possible, unless there's a better plan or that warning. Tonight's rest counts toward the worst night that's left, but the same stops without it aren't a better plan.
- Taking a new plan drops the rest days that aren't behind the walker, including today's. They're told which beside the button, and it's refused if those have changed since.
- "Rest a day here" is at each stop that's still ahead, and at last night's if it's still listed, even when the walk has a warning or no first day. A stop can have three rest days, counting those behind the walker, and the start and the destination none. One can be removed until its night is behind the walker. Anything else is refused with the reason.
- A rest day is a numbered day, with its date and "Rest day" in place of a distance. It's added even if its night, or a later one that it moves, is closed. The chart has one dot for a stay, with the number of its first day that's left.
- A stay is listed once among the nights behind the walker, and its "Rate" gives its latest night before today. It's marked as rated if their review is of any of its nights, even tonight. If it's of another, they're shown which.

### Accounts, dates and late changes
- Anyone may join, under any name. Disabling a walker hides none of their reviews.
- Disabling someone, or lowering their role by any step, withdraws every unaccepted invitation that they were the last to send, even one that their new role could send. Those people leave the list, and can be invited again. Undoing it brings none back, and raising a role withdraws none.
- A review's night, a first day or a period's date before 2000 is refused with "Check the year." A night or a first day that's already saved stays until it's corrected or deleted, and that review's stars and words can still be changed.
- A volunteer's late decision is accepted if the hostel, period or review is just as they saw it, even if others have changed it and changed it back.
