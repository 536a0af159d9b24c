# No Bad Night

No Bad Night is a web app that plans a walk along a pilgrim route in northern Spain. You say where you'll start, where you'll end and how far you can go in a day. It uses walkers' reviews of the hostels to pick the stops that make your worst night as good as it can be.

Anyone can ask for a plan. Walkers who sign in can rate their nights, save a walk and add rest days to it, and they're warned if a saved stop closes. Volunteers list the hostels and say when each is closed. They can hide a review, but can't rewrite one. NOTES.md has the detailed rules.

## Planning a first walk
You need Stet, and Node 22.15 or later. Start the app from this folder:

    ADMIN_EMAIL=you@example.com ADMIN_PASSWORD=a-long-password stet run --watch

1. Open http://127.0.0.1:8081, choose "Sign in or join", and sign in with that address and password.
2. The app comes with no hostels. Go to "Hostels", choose "Paste a list", paste these lines, and choose "Add them all". Each line has a name, a town and the kilometres from the route's start.

       Gate, Sarria, 0
       Mill, Ferreiros, 14
       Cave, Portomarín, 22
       Bridge, Gonzar, 30
       Abbey, Palas de Rei, 45

3. A plan only stops at hostels that have a review. Open each of these from the list, pick its stars, and choose "Post review". Give Mill four stars, Cave one, Bridge five and Abbey five.
4. Go to "Plan". Start from Gate, walk to Abbey, leave the limit at 25 km, and choose "Plan my walk".

You get these stops, with a worst night of 4.0:

| Day | Stop | Distance | Rating |
|-|-|-|-|
| 1 | Mill | 14.0 km | 4.0 |
| 2 | Bridge | 16.0 km | 5.0 |
| 3 | Abbey | 15.0 km | 5.0 |

You could get there in two days, but only by sleeping at Cave, so the plan takes three.

Other people join with a code that's mailed to them, and `stet run` prints that mail. An admin makes them volunteers on the People screen, which is in the account menu.

## What's proved
Stet proves these statements for every input. Run `stet prove` to check them.

**Ratings**
- A hostel's rating is the average of its five latest reviews that aren't hidden, or of as many as it has. Rounding never changes which of two hostels is better.

**Plans**
- A plan ends at the destination and keeps to the daily limit. None of its stops is unrated, or closed on its night.
- If the dates allow a plan that moves toward the destination every day, you get one. No other has a better worst night, or the same in fewer days.
- If there's no plan, you get the true reason. The destination is unrated or marked as closed, or some stretches are too long, and each is named. Or else closed periods are in the way, and you're told how far you can get. You're then offered the earliest of the next 365 days that has a plan, if any does.
- Of the hostels that "Going all the way?" chooses from, none has a better plan than the one that it picks.

**Saved walks**
- A walk is saved with the stops that the page sent, and those are the best plan at that moment. Changing its dates changes nothing else, and taking a new plan keeps the nights that are behind you.
- It has a warning just when its remaining nights no longer keep the rules of a plan, or a hostel that it needs is no longer listed. While it's under way, its page also warns you if last night's stop was closed that night, or is marked as closed.
- It's offered a better plan just when its stops still work, and the best plan has other stops with a better worst night, or the same in fewer walking days.
- Adding or removing a rest day moves the later nights by a day, and never changes the stops or a night that's behind you. A new plan drops only the rest days that the page named when it asked.

**Who can see and change what**
- Only its owner is given a saved walk, or can change or delete it.
- Only its author can write, change or delete a review. Nobody has two reviews of one hostel, or reviews a night that hasn't come.
- A hostel's page gives a hidden review only to its author and to volunteers, and gives each review's month in place of its night.
- Only a volunteer can hide or restore a review, and never their own. "Hide all by this walker" hides all of that walker's reviews and nobody else's.
- Only volunteers change the hostels and their closed periods, and a hostel that has reviews is never removed.

The proofs end at the server's reply, and are about calls that return. They trust Stet's store and its sign-in.

## What's only tested
Run `stet test --scripts` to check these, and to try the built server.
- Everything that the page shows is only tested, including the wording of warnings, and so is what happens in races, crashes and lost connections.
- The proofs rely on today's date in Spain and on the date of each night. Working those out is only tested.
- The tests cover how plans that tie on the worst night and the days are told apart, which longer limits and other destinations are offered, and which hostels "Going all the way?" chooses from.
- They cover reading a pasted list, and which spellings count as one name. That no hostel is given another's name and town is checked whenever one is saved, and that a later first day really has a plan is checked whenever one is offered.
- They check that disabling or demoting someone withdraws their invitations, and that most kinds of valid request are accepted.
- They check that an email address, a hidden review, a review's night or a saved walk doesn't leak through a count or a refusal. They don't compare how long replies take.
- They open data that earlier releases saved, and check that 300 hostels with up to 20 closed periods each are planned within a second.

## Limits
**Reviews**
- One person with five addresses can set a rating.
- Others see only the month of a review, but someone who's determined can work out the night, since it decides which five count. They can move a review of their own past it, and a volunteer can hide the later ones. A review also appears at once, which can show where its author is, and one whose night is corrected moves to the top of its month.
- A hiding belongs to one account and one listing. It doesn't cover a second account, or a hostel that a volunteer renames and lists again.

**Plans and lists**
- A plan may take many short days to reach a hostel after it opens. A first day in a past year gets no warning.
- "End here" and a stretch don't show closed periods.
- After a pasted list's first line, other separators are ordinary text, so a slip can misplace a hostel. In a list with commas, `Inn, Larrasoaña; 51,2` is put at km 2.
- A web address in a closing reason can overflow a phone's screen.

**Saved walks**
- The app takes a walker to have slept at each past stop, even one that was closed, and a rest day has to be added by the midnight that ends it.
- The warning about a closed stop that's behind them covers only last night, and goes by what's listed now. "Mark as closed" has no date, so a hostel that was marked after they left gets the warning, and one that has been reopened or removed doesn't.
- An "out of order" warning may name a hostel that didn't move. Removing a walk's starting hostel leaves it with no plan. Tonight's rest can make worse stops count as a better plan.
- A page that's out of date is checked by its stops and day numbers, and not by its dates. So a rest day or a new plan may be saved for other dates than were shown, if the first day was changed in another tab, or midnight has passed on a walk that has none.

## Putting it online
The part of Stet that builds web pages is still experimental.

For a hosting service, run `stet release --verify --target x86_64-linux-gnu` and then `stet deploy docker`, which adds a Dockerfile and out/backup. Ship everything in out/, and give it these settings. `stet doc DEPLOY BACKUPS` has the rest.
- HOST=0.0.0.0 serves other machines, and PORT is 8080 by default. HOSTS lists the names that people call it by, separated by commas, such as notes.example.com or a router's nas.lan or nas.fritz.box. The server refuses any other, apart from an address or a local name such as localhost.
- STET_BEHIND_PROXY=https says that a proxy in front of it handles TLS. With no proxy, as on a local network, set it to `none`. Passwords and cookies then travel unencrypted.
- DATA is the folder that it saves in, which has to be on a disk that lasts. After the first start, set DATA_THERE=1, so that it won't start empty if that disk is missing. Back it up with `out/backup --from FOLDER --to NEW_FOLDER`, and never with cp.
- ADMIN_EMAIL and ADMIN_PASSWORD add an admin. Use an address that's yours, since its mail can reset the password. If no admin can sign in, a new address adds another.
- SMTP is the mail relay's HOST:PORT, and SMTP_LOGIN is user:password@HOST if it needs a login. MAIL_FROM is the sender's address, and SITE_URL is where a mail's links lead.

### Upgrading
Back up the data first. A new release opens all that earlier ones saved, but you may not be able to go back. A release from before closed periods won't open a store that has any, and nor will one from before invitations had senders, once a sender has been recorded. One from before rest days opens the store, but warns that each rest day is a stop out of order.

Invitations that were sent before the app recorded their senders aren't withdrawn when the sender is disabled or demoted, and each works until its week is up. So after upgrading, look through those who are "Invited" on the People screen, and delete them or invite them again.

## Working on it
AGENTS.md says where to start reading the code.

The page uses Stet's look, data table, pagination, combobox, dialogs, menus, tabs, toasts and tooltips. A plan's days and a walk's saved stops are lists and not data tables, since they only make sense in one order, and so are reviews and a hostel's few closed periods, which are prose. The chart is drawn by hand, since Stet has no part for one. It isn't in extra/zoomable, since it's redrawn for whichever stretch is being planned.
