# No Bad Night

Pilgrims' hostel reviews, turned into a walking plan whose worst night is as good as the walker's daily distance allows.

- **Anyone** can choose a start, a destination and a daily limit, and get the stops, or see the stretch that prevents a plan. They're also told what a few more kilometres a day would do for their worst night.
- **Walkers** rate their nights, and save walks. A saved walk says when one of its stops has closed, and offers a new plan for the days that are left.
- **Volunteers** list the hostels, one by one or from a spreadsheet, and mark them closed. They can hide a review, but can't rewrite one.

NOTES.md has the rules, and the questions that the brief leaves open.

## Running it
It's written in Stet, and needs Node 22.15 or later for its tests and for `--watch`.

    ADMIN_EMAIL=you@example.com ADMIN_PASSWORD=a-long-password stet run --watch

Open http://127.0.0.1:8081, sign in, and add hostels on the Hostels screen. The app comes with none. Plans appear once the hostels have reviews. Anyone can join, with a code that's mailed to them, which `stet run` prints. An admin makes volunteers on the People screen, in the account menu, and any admin can demote or disable the others.

    stet prove             # proves the claims
    stet test --scripts    # runs the tests, and tries the built server
    stet accept            # records the saved types, after they change

The server is in src/ and the page in site/. Start with src/plan_rules.stet, which says what a plan is, and src/planner.stet. src/state.stet has the data and its rules, and src/access.stet says who may see what.

## What's proved
For any list of hostels, with the ratings and closures that it's given:
- The planner's stops end at the destination, no day is over the limit, and no stop is closed or unrated.
- If there's any such plan, it finds one. No other has a better worst night, and none that ties takes fewer days. That's among plans that move toward the destination every day.
- If it finds none, then the destination is closed or unrated, or it names a stretch. Each stretch that it names is longer than the limit, and has no open and rated hostel inside it.
- A saved walk's remaining stops are only given as a plan while they still keep the first of these rules.
- The average of a hostel's stars is right to two places. Choosing its five latest reviews is only tested.

For every change to the saved data:
- Only its author writes, changes or deletes a review. A walker can't have two of one hostel, since that pair is the review's key.
- Only a volunteer hides or restores a review, and never their own.
- Only volunteers change the hostels, and one that has reviews isn't removed.
- Only its owner saves, changes or deletes a walk. The one function that can look inside a walk gives it only to its owner.

The proofs trust Stet's store and its sign-in. That nobody reviews a night in the future is checked on every change.

## What's only tested
- Which five reviews count, and that the planner is given the right hostels, ratings and limit.
- The tie-breaks after the fewest days, against trying every choice of stops, and the longer limits that are offered.
- That no reply gives away a hidden review, the exact night of a review, or where a saved walk goes. The search for such leaks can't make up arguments for a few mutations, which `stet test` names.
- All that the page shows, and what happens with stale screens, races, lost replies and crashes.

## The page's parts
It uses Stet's look, data table, pagination, combobox, dialogs, menus, tabs, toasts and tooltips. A plan's days are a list and not a data table, since they only make sense in one order, and so are reviews, which are prose. The chart is drawn by hand, since Stet has no part for one. It isn't in extra/zoomable, since it's redrawn for whichever stretch is being planned.

## Putting it online
Stet's pages are experimental.

For a hosting service, run `stet release --verify --target x86_64-linux-gnu` and then `stet deploy docker`, which adds a Dockerfile and out/backup. Ship everything in out/, and give it these settings. `stet doc DEPLOY BACKUPS` has the rest.
- HOST=0.0.0.0 serves other machines, and PORT is 8080 by default. HOSTS lists the names that people call it by, separated by commas, such as notes.example.com or a router's nas.lan or nas.fritz.box. The server refuses any other, apart from an address or a local name such as localhost.
- STET_BEHIND_PROXY=https says that a proxy in front of it handles TLS. With no proxy, as on a local network, set it to `none`. Passwords and cookies then travel unencrypted.
- DATA is the folder that it saves in, which has to be on a disk that lasts. After the first start, set DATA_THERE=1, so that it won't start empty if that disk is missing. Back it up with `out/backup --from FOLDER --to NEW_FOLDER`, and never with cp.
- ADMIN_EMAIL and ADMIN_PASSWORD add an admin. Use an address that's yours, since its mail can reset the password. If no admin can sign in, a new address adds another.
- SMTP is the mail relay's HOST:PORT, and SMTP_LOGIN is user:password@HOST if it needs a login. MAIL_FROM is the sender's address, and SITE_URL is where a mail's links lead.
