# No Bad Night

Pilgrims' hostel reviews, turned into a walking plan whose worst night is as good as the walker's daily distance allows.

- **Anyone** can choose a start, a destination, a daily limit and a first day, and get stops that are open on their nights, or see what prevents a plan. They're also told what a few more kilometres a day would do for their worst night, and if only the dates are in the way, when they could set out instead.
- **Walkers** rate their nights, save walks, and add rest days to them. A saved walk says when one of its stops is closed on its night, and offers a new plan for the days that are left.
- **Volunteers** list the hostels, one by one or from a spreadsheet, mark them closed, and give them closed periods, once or every year. They can hide a review, or all of one walker's at once, but can't rewrite one.

NOTES.md has the rules.

## Running it
It's written in Stet, and needs Node 22.15 or later for its tests and for `--watch`.

    ADMIN_EMAIL=you@example.com ADMIN_PASSWORD=a-long-password stet run --watch

Open http://127.0.0.1:8081, sign in, and add hostels on the Hostels screen. The app comes with none. Plans appear once the hostels have reviews. Anyone can join, with a code that's mailed to them, which `stet run` prints. An admin makes volunteers on the People screen, in the account menu, and any admin can demote or disable the others. That withdraws the invitations that they sent, unless those have been accepted.

    stet prove             # proves the claims
    stet test --scripts    # runs the tests, and tries the built server
    stet accept            # records the saved types, after they change

The server is in src/ and the page in site/. Start with src/plan_rules.stet, which says what a plan is, and src/planner.stet. src/state.stet has the data and its rules, and src/access.stet says who may see what.

## What's proved
The files named `*_rules.stet` in src/ say what these words mean, apart from the code that does the work.

**Ratings**
- A hostel's rating is the average of its five latest reviews that aren't hidden, or of all of those if there are fewer. With none, it has no rating.
- It's right to two places, and that rounding never changes which of two hostels is better.
- A hostel's page is sent those same reviews as the ones that count.

**Plans,** as the server answers a walker's question:
- Any two listed hostels at different kilometres get an answer. It's for that start, destination, limit and first day, or today if none is given, and goes by all the stored hostels, closures, periods and ratings. A first day before 2000 gets no plan.
- The stops end at the destination, no day is over the limit, and no stop is unrated, marked as closed, or in a closed period on its own night.
- If the dates allow any such plan, one is given. No other has a better worst night, and none that ties takes fewer days. That's among plans that move toward the destination every day.
- Where no hostel has a period, the first day makes no difference to the worst night or the number of days.
- If there's no plan, the walker is given the reason: a destination that's marked as closed or is unrated, stretches that are too long, or a dead end. None of those is given if there is a plan.
- A *stretch* is longer than the limit, and every hostel inside it is unrated or marked as closed, so periods play no part. It's given at its full length, between two hostels that are neither, or else from the start or to the destination. Every stretch is named, once and in order.
- A *dead end* is given just if closed periods are all that prevents a plan. It's the farthest hostel short of the destination's kilometre where the walker could sleep, or else the start.
- At a dead end, the later first day that's offered is the earliest of the next 365 that has a plan, with its best plan's worst night and days. If none is offered, none of them has one.
- If any of the hostels that "Going all the way?" chooses from has a plan for its limit and first day, the one that's chosen does. None of the others has a better worst night, or ties in fewer days. Finding those hostels is only tested, and so is the choice in a full tie or where none has a plan.

**Saved walks**
- A walk is saved with the start, limit and first day that were asked for. Its stops are the ones that the walker sent back, and are the best plan to the destination from that day, or from today if it has none, by what's stored at that moment.
- Taking a new plan keeps the nights that are behind the walker. The rest become the stops that they sent back, which are the best plan from where they are. Changing a walk's dates changes nothing else. Neither touches another walk.
- Its remaining stops *hold* just if they keep the limit, lead to the destination, and are rated and open on their own nights, and they and the hostel that the walker next sets out from are still listed. Those that hold are given as its plan.
- If they don't hold, it has a warning, both in the list and on its own page. So it always has one if a stop will be closed on its night, counted from the walk's first day, or from today if it has none. What the warning says is only tested, and so is that the list has every walk.
- Its page is sent a warning about last night just if it has nights to come, and last night's stop was closed that night by a period, or is marked as closed. What that says, and that the page then doesn't call the stops the best, is only tested.
- Its page is sent every remaining stop that's still listed, even when there's a warning. It's never offered a later first day.
- It's offered a better plan just if its stops hold, and the best plan has other stops, with a better worst night than it has left, or the same in fewer walking days.

**Rest days.** A rest day is one more night at the same hostel, so all that's said above of a saved walk's nights goes for these too.
- A walk's owner, and nobody else, can add one at any stop that has fewer than three, until a later stop's night is behind them. The start and the destination can have none. They can remove one until its night is behind them.
- Each adds or removes one night at that hostel, and moves the later nights by a day. Neither changes the stops, the first day, a night that's behind the walker, or another walk.
- A new plan drops only rest days that the page named in its request. That the walker was shown them is only tested.
- A walk that has none is checked by just the rules of a plan.

**From a page that's out of date,** a rest day is refused if the walk no longer has that day, at that hostel, as the page showed it. A new plan is refused unless each stop gets the day number that it was shown with.

**Who can read what**
- Every reply gets its reviews through the nine functions listed in src/main.stet, even a reply that's added later. They give a review's night only to its author, and the month to others. They give a hidden review only to its author and to volunteers, and leave it out of ratings.
- A hostel's page is sent only reviews that its caller may read, with the stars and words that were written. The five that count, and the rest, are each in order of month, and then of when they were written or last given another night. So the order doesn't show the day, though which five count can, as is explained below.
- The one function that can look inside a saved walk gives it only to its owner.

**Every change to the saved data**
- Only its author writes, changes or deletes a review. A walker can't have two of one hostel, since that pair is the review's key.
- Nobody reviews a night that hasn't come. No review is given a night before 2000, and no walk such a first day, though one that's already saved may stay.
- Only a volunteer hides or restores a review, and nobody changes or clears the hiding of their own. Nor do they remove a hostel where one stands.
- Only volunteers change the hostels or their periods, and one that has reviews isn't removed. No hostel is given a name or a town with nothing visible in it. Which characters are invisible is only tested.
- Only its owner saves, changes or deletes a walk.
- An invitation's sender is only ever recorded as the volunteer or admin who is making that change.

**Particular changes**
- A walker's first review of a listed hostel, for a night from 2000 to today, is saved as they wrote it. Correcting its stars or words doesn't make it later. Writing, changing or deleting one review leaves all the others alone.
- "Hide all by this walker" is accepted just from a volunteer who isn't that walker. It hides each unhidden review that the account has, with the reason given, and leaves every other hiding as it was. It changes no review.
- Hiding or restoring a review affects just that one. Marking a hostel as closed, or reopening it, is saved as asked, and editing a closed one leaves it closed. Editing, closing, reopening or removing one leaves the other hostels alone.
- Pasting a list never lists a hostel whose town has no letter in it. Which characters are letters is only tested.
- Closing, reopening or editing a hostel leaves its periods alone. A volunteer's new period is accepted just if the hostel is listed and has fewer than 20. Adding, changing or deleting a period affects just that one, and nothing else about any hostel.

**Where the proofs stop.** They trust Stet's store, its indexes and its sign-in. They're about calls that return, and end at the server's reply, before the page draws it. They take today's date in Spain from src/spain.stet, and each night's date from `night_after` in share/period.stet, which are only tested. The rules about changes are also checked as each is saved, apart from the one on a walk's first day. Two more are only checked then: that nobody but a volunteer sets another person's name, and that no hostel is given another's name and town.

## What's only tested
- The tie-breaks after the fewest days, against trying every choice of stops, and the longer limits and other destinations that are offered.
- That the search for a later first day never settles on a day with no plan. That's checked on every call, and would fail the request.
- Which hostels are listed at a dead end, and which are marked as closed tonight.
- That a period which ends before it begins, is before 2000, has no such day or has no reason is refused. Its type can't hold one.
- That 300 hostels with up to 20 periods each are planned within a second. test/long_route.py does that, on the built server.
- That a saved walk with a problem is offered a new plan, and how its past stays are listed and rated.
- That every review that doesn't count is on one of its hostel's pages, and that the closed and unrated hostels inside a stretch are listed.
- That disabling or demoting someone withdraws just the unaccepted invitations that they were the last to send, even in a race. The compiler checks that no other code invites, disables or demotes.
- The rest of reading a pasted list, and that one which an earlier release accepted is read the same if every town has a letter.
- Which spellings count as one name, and that an edit saves what was typed.
- The number of reviews that a volunteer is told "Hide all by this walker" will hide, or has hidden.
- That a store from the first release opens, and that its repeated hostels and its dates in the year 27 can be mended. test/old_data is one. test/undated_walk is from the last release without periods, and test/walk_before_rests from the last without rest days.
- That a review written later is stamped as later, which settles a tie between two of one night.
- That valid requests are accepted, other than a question, a first review, hiding all by a walker, a new period, adding or removing a rest day, and reading a hostel's reviews or one's own walk.
- That nothing leaks indirectly, as by a count or a refusal. Small scenes are played twice with a different secret, and outsiders then try every query and mutation. The secrets are an email address, what a hidden review says, a review's night within the limit below, and whether there's a saved walk, where it goes and when. How long a reply takes isn't compared.
- All that the page shows, reading the question from its address, and what happens with stale screens, races, lost replies and crashes.

## Limits
**Reviews**
- One person with five addresses can set a rating.
- Others see only the month of a review, but someone who's determined can work out the night, since it decides which five count. They can move a review of their own past it, and a volunteer can hide the later ones. A review also appears at once, which can show where its author is, and one whose night is corrected moves to the top of its month.
- A hiding belongs to one account and one listing. It doesn't cover a second account, or a hostel that a volunteer renames and lists again.

**Plans and lists**
- A plan may take many short days to reach a hostel after it opens. A first day in a past year gets no warning.
- "End here" and a stretch don't show closed periods.
- After a pasted list's first line, other separators are ordinary text, so a slip can misplace a hostel. In a list with commas, `Inn, Larrasoaña; 51,2` is put at km 2.
- A web address in a closing reason can overflow a phone's screen.

**Saved walks**
- The app takes a walker to have slept at each past stop, even one that was closed, and a rest day has to be added by the midnight that ends it.
- The warning about a closed stop that's behind them covers only last night, and goes by what's listed now. "Mark as closed" has no date, so a hostel that was marked after they left gets the warning, and one that has been reopened or removed doesn't.
- An "out of order" warning may name a hostel that didn't move. Removing a walk's starting hostel leaves it with no plan. Tonight's rest can make worse stops count as a better plan.
- A page that's out of date is checked by its stops and day numbers, and not by its dates. So a rest day or a new plan may be saved for other dates than were shown, if the first day was changed in another tab, or midnight has passed on a walk that has none.

## The page's parts
It uses Stet's look, data table, pagination, combobox, dialogs, menus, tabs, toasts and tooltips. A plan's days and a walk's saved stops are lists and not data tables, since they only make sense in one order, and so are reviews and a hostel's few closed periods, which are prose. The chart is drawn by hand, since Stet has no part for one. It isn't in extra/zoomable, since it's redrawn for whichever stretch is being planned.

## Putting it online
Stet's pages are experimental.

For a hosting service, run `stet release --verify --target x86_64-linux-gnu` and then `stet deploy docker`, which adds a Dockerfile and out/backup. Ship everything in out/, and give it these settings. `stet doc DEPLOY BACKUPS` has the rest.
- HOST=0.0.0.0 serves other machines, and PORT is 8080 by default. HOSTS lists the names that people call it by, separated by commas, such as notes.example.com or a router's nas.lan or nas.fritz.box. The server refuses any other, apart from an address or a local name such as localhost.
- STET_BEHIND_PROXY=https says that a proxy in front of it handles TLS. With no proxy, as on a local network, set it to `none`. Passwords and cookies then travel unencrypted.
- DATA is the folder that it saves in, which has to be on a disk that lasts. After the first start, set DATA_THERE=1, so that it won't start empty if that disk is missing. Back it up with `out/backup --from FOLDER --to NEW_FOLDER`, and never with cp.
- ADMIN_EMAIL and ADMIN_PASSWORD add an admin. Use an address that's yours, since its mail can reset the password. If no admin can sign in, a new address adds another.
- SMTP is the mail relay's HOST:PORT, and SMTP_LOGIN is user:password@HOST if it needs a login. MAIL_FROM is the sender's address, and SITE_URL is where a mail's links lead.

**Invitations that were sent before the app recorded their senders aren't withdrawn** when the sender is disabled or demoted. Each works until its week is up. So after upgrading, look through those who are "Invited" on the People screen, and delete them or invite them again. A release from before then won't open a store in which a sender has been recorded.

A release from before closed periods won't open a store that has any, so back it up before you upgrade. One from before rest days opens a store that has them, but warns that each is a stop out of order.
