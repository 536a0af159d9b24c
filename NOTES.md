# Notes

## Rules that must always hold
Who may do what:

| | Visitor | Walker | Volunteer | Admin |
|-|-|-|-|-|
| See hostels, their closed periods and reviews, and plan a walk | yes | yes | yes | yes |
| Write, change and delete their own reviews | | yes | yes | yes |
| Save walks, and see their own | | yes | yes | yes |
| List, edit, close and remove hostels | | | yes | yes |
| Add, change and delete closed periods | | | yes | yes |
| Hide and restore other people's reviews | | | yes | yes |
| Invite and disable walkers | | | yes | yes |
| Give out roles | | | | yes |

Plans:
1. No day of a plan is longer than the walker's limit.
2. A plan never stops at an unrated hostel, or at one on a night when it's closed. A saved walk that would, even for a rest day, always has a warning.
3. If the dates allow any plan, one is given. None that they allow has a better worst night, or ties in fewer days. Where no hostel has a closed period, the dates make no difference to a plan.
4. If there's no plan, the walker is shown all that prevents it: a destination that's marked as closed or is unrated, and every stretch that's too long even without closed periods, at its full length. If only periods prevent it, they're shown how far they can get.
5. A hostel's rating comes from its five latest reviews that aren't hidden, and from nothing else.
6. "Going all the way?" gives as good a worst night as any hostel in its last town would, of those within 10 km of the town's farthest.

Reviews:

7. A walker has at most one review of a hostel.
8. Nobody but its author can write, change or delete a review. That includes volunteers and admins.
9. Only a volunteer can hide or restore a review. Nobody hides, restores or clears the hiding of their own, by any path. Hiding all by one walker changes no review's stars, words or night, and hides nobody else's.
10. A hidden review can be read only by its author and by volunteers.
11. Nobody reviews a night that hasn't come yet, by the date in Spain.

Hostels and walks:

12. Only volunteers change the list of hostels, or their closed periods. Closing, reopening or editing a hostel leaves its periods alone.
13. A hostel that has reviews is never removed.
14. Nobody but its owner can see, change or delete a saved walk.
15. Adding or removing a rest day never changes a walk's stops, or the date of a night that's behind the walker.

Accounts:

16. Nobody gets in by an invitation whose sender has since been disabled or demoted, unless it's from a release that didn't record senders.

Saved data:

17. Everything that an earlier release saved still opens.

## Other rules
- A walk can go either way along the route, and every day moves toward the destination. A start and a destination at the same kilometre are refused.
- The destination is a night of the plan, so it has to be rated and open on that night, and can be the worst night. The start isn't, and may be closed or unrated.
- Of two plans that tie on the worst night and the days, the one whose ratings add up to more wins, and then the one with the more even days.
- Distances are in tenths of a kilometre, up to 2,000 km. A daily limit is from 1 to 100 km, and a day of exactly the limit is allowed.
- A plan's address that gives no limit is answered for 25 km. One whose limit can't be read gets a warning and no plan.
- "Going all the way?" goes from the route's first hostel to the town of the last one that's rated and isn't marked as closed. Of that town's hostels within 10 km of its farthest, it ends at the one with the best plan for the link's limit and first day: the best worst night, then the fewest days, then the higher rating, then the farther one. If none has a plan, it ends at the best rated that isn't marked as closed. A destination that the walker picks never changes.
- For that link, towns are compared as they are when a hostel is added. A town's farthest hostel may be closed or unrated, unless it's over 10 km past the last that's neither, when it's taken to be in another town of that name.
- A plan's first night is on its first day. A stop has to be open on its own night, and no other night matters. So a plan may take more, shorter days to reach a hostel after it opens, but it never waits a day.
- A plan's first day is kept in its address, and in its links to other plans. It may be in the past. One that can't be read, or is before 2000, gets a warning and no plan. With none, the plan is for setting out today, by the date in Spain, and says so, and its links have none either.
- If only periods prevent a plan, the walker is shown the farthest town short of the destination's kilometre where they could sleep, or else the start. Every hostel that's up to a day further on is listed, with all its closures. They're offered the earliest later first day that gives a plan, up to 365 days later, or told that there's none.
- A hostel can't be added, pasted or renamed so that it has another's name and town. They're compared without capitals, accents (ñ is n) or invisible characters, with any run of spaces as one, and are shown as typed. A name or a town with nothing visible in it is refused.
- Hostels that were listed before that rule all stay. An edit is only held to it if it changes the name or the town, so one of two namesakes can be given another name, but not another spelling of the same one.
- A pasted list of hostels is added whole or not at all, and a refusal names the line. A line is refused unless its town has a letter in it, of any alphabet, or if its quotation marks don't pair up, as with a ditto mark. The letter is only asked of a pasted line, and not of a hostel that's already listed or is entered singly.
- A pasted list's first line that isn't blank settles its separator: a tab if it has one, or else a semicolon, or else a comma. One that's between quotation marks doesn't count, and nor does a tab at either end of the line. On later lines, the other two are ordinary text.
- A closed hostel stays listed, with the reason, and can still be reviewed. "Mark as closed" closes every night until it's reopened.
- A hostel has up to 20 closed periods, which may overlap. Each has a first night, a last night and a reason, and both nights are closed. One that's over stays, and counts toward the 20, until it's deleted.
- A period that happens once has full dates, from 2000 on, and can't end before it begins.
- A period that comes every year closes each night whose day and month fall in it, and may run over New Year. Either end may be 29 February, so in other years it then begins on 1 March or ends on 28 February.
- The list of hostels says "Closed" of one that's marked so, and "Closed tonight" of one that a period closes, by the date in Spain. The chart and the pickers have no one night to go by, so they only show the mark.
- Anyone may join, under any name, and review any hostel. They may move their review to another night as often as they like.
- Disabling someone, or lowering their role by any step, withdraws every unaccepted invitation that they were the last to send, even one that their new role could send. Those people leave the list, and can be invited again. Undoing it brings none back. Accepted invitations stay, and raising a role withdraws none.
- A rating is the average of the five latest reviews, or of as many as there are. Older reviews take the places of hidden ones.
- "Latest" goes by the night. Of two reviews of one night, the one written later is the later, and correcting its stars or words doesn't move it up. The form warns that a night can therefore be worked out.
- A night or a first day before 1 January 2000 is refused where it's entered or changed, with "Check the year." beside the field, or for a plan, in its warning. One that's already saved stays until it's corrected or deleted, and that review's stars and words can still be changed.
- Other people see the month of a reviewed night, and only its author is shown the date. So that their order doesn't give the date away, a hostel's reviews are listed by month, and within a month by when they were written or last given another night.
- A hidden review stays hidden until a volunteer restores it, even if its author edits it, or deletes it and writes another. Its author is shown the volunteer's reason.
- From any review that they may hide or restore, a volunteer can choose "Hide all by this walker". They're told how many reviews that is, and give one reason. It hides every unhidden review that the account has when they confirm, even one written since they were told, and whether or not the account is disabled.
- Each of those is then an ordinary hidden review, and is restored singly. Reviews that were already hidden are left as they were, and a later review of another hostel isn't hidden.
- Disabling a walker hides nothing.
- While a hiding of someone's review stands at a hostel, even of a review since deleted, they can't remove that hostel, and are told that another volunteer has to. That goes for admins too. They can still edit, rename or close it.
- A volunteer's late decision is accepted if the hostel, period or review is just as they saw it, even if others have changed it and changed it back.
- A walk is saved with the first day that it was planned for, or with none if none was given. One with none is checked as if it set out today, and says so.
- A saved walk keeps its stops, even when its first day is changed, since beds may have been booked. If they come to break rule 1 or 2, the walker is told why, and is offered a new plan for the remaining dates or shown what prevents one. No later first day is offered there. The saved stops are shown beside it.
- For each saved stop that's closed on its own night, whether by a period or by the mark, the walker is told the night and the reason.
- No new plan is offered if the destination, or the hostel that the walker next sets out from, has been removed or moved to the other's kilometre. The saved stops are still shown, and the walker has to plan another walk.
- If a saved walk has a first day, the nights before today are behind the walker. Those are neither checked nor planned again, and the walker is taken to have slept at each, even one that was closed.
- If a walk has nights to come, and last night's stop was closed that night by a period, or is marked as closed, its page says so, with the night and the reason. It says that today's distance is measured from there, and doesn't call the stops the best. It links to the planner for today, with the destination and the limit but no start. The stops, other warnings and offers, and the list of walks, don't change for it.
- A saved walk offers "Rest a day here" at each stop that's still ahead, and at last night's if it's still listed, even when the walk has a warning or no first day. That adds a night there, and moves all that follows a day later. The planner never adds one.
- A stop can have three rest days, counting those behind the walker, and the start and the destination none. A rest day can be removed until its night is behind the walker. Anything else is refused with the reason, and so is a press on a page that shows another hostel for that day than the walk now has.
- A rest day is a numbered day, with its date and "Rest day" in place of a distance. It counts in the walk's days, and its night is checked like any other. If that night, or a later one that it moves, is closed, it's still added, and the walk gets a warning. Changing the first day keeps it. The chart has one dot for a stay, with the number of its first day that's left.
- A saved walk is offered a better plan just if that has other stops, and either a better worst night than the walk has left, or the same in fewer walking days. Otherwise, unless last night's stop was closed, its stops are called the best, even if only a rest day makes them possible. Tonight's rest counts toward the worst night that's left, but the same stops without it aren't offered as a better plan.
- Taking any new plan keeps the rest days that are behind the walker and drops the others, including today's. They're told which beside the button, and it's refused if those have changed since.
- A stay is listed once among the nights behind the walker, and its "Rate" gives its latest night before today. It's marked as rated if their review is of any of its nights, even tonight. If it's of another, they're shown which.
- A walker can have up to 50 saved walks.
- Beside a plan are up to three longer limits that would raise its worst night, each at most 10 km over the walker's own. If there's no plan, the shortest limit that gives one is offered, however long it is, up to 100 km. All of them are for the same first day.
- A hostel's dot on the chart is green from a rating of 4, amber from 3 and red below that, as its legend says.
