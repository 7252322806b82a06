# Wristbands and Gates

This web app works out which zones each festival crew's wristband has to open, and reroutes the crews when a gate closes.

Organizers draw the site as zones, each with a sensitivity score from 0 to 10, and join them with one-way or two-way gates. They give each crew a start and its jobs, and can put a zone off limits to one crew or to all. The app finds each job's route in and back out with the lowest score, and puts just those zones on the wristband.

Before organizers close a gate, or several together, they see who would be cut off or rerouted. They also print the wristbands, and see which to swap or take back. Crew members see their own wristband and directions on their phones, and those change as gates close.

## Try it
You need Stet, and Node 22.15 or later. Start the app from this folder:

    ADMIN_EMAIL=you@example.com ADMIN_PASSWORD=a-long-password stet run --watch

1. Once it prints `Open http://127.0.0.1:8081`, go there and sign in with that address and password.
2. Press **Load a sample festival**. You get a map of 13 zones and 17 gates, with its eight crews listed beside it.
3. Choose **Noodle Bar** from that list. Its route is drawn, and the panel says "6 zones on its wristband, scoring 11".
4. Choose the gate **Goods In** on the map. The panel says "1 crew will be cut off.", and names the Coffee Cart. The Noodle Bar is among four crews to be rerouted, with "Gains Backstage. Loses Loading Dock, Service Road."
5. Press **Close gate**. A notice says "Goods In is closed. Cut off: Coffee Cart. 4 crews rerouted." The Noodle Bar now scores 13.

To see a crew's side, invite someone into it on the People screen. `stet run` prints their link in place of mailing it. When you've finished with the sample, **Start over** on the Activity screen deletes it.

## Limits
A festival can have up to 60 zones, 200 gates and 200 crews, and each crew has one to five jobs. At those limits, a forecast or a closure usually takes about a second, for one gate or many. The slowest that we've measured took two.

Jobs are planned in their order, and each gets the route that adds the least score to those before it. If another order would score lower, the crew's screen offers organizers the lowest. Even that may not be the lowest possible score for all the jobs together, since no job takes a dearer route to save a later one more.

## What to watch for
- **A printed sheet can go out of date before it's handed out.** "Mark as handed out" records the wristband that the crew needs now, and not the one on the paper. If anything has changed since you printed, compare the two or print again.
- **Until the map is arranged, a gate's line can run behind another zone,** and seem to join that one. Press Arrange and drag the zones to match the site. On a very full map, markers can also cover each other. The Gates table and the directions are right either way.
- **Disabling or demoting an admin doesn't undo all that they did.** It withdraws the unaccepted invitations whose role as organizer or admin they gave last, and restoring them doesn't bring those back. Invitations as crew stay, and so does anyone who has accepted, so check the People screen.
- **The notice to hand in an old wristband doesn't say which is meant.** It lasts until every entry about that person is marked as taken back, so all of a deleted crew's people see it until its one entry is. Organizers and admins get no such notice.
- **Names that look much the same can still count as different.** `Back stage` and `Backstage` do, and so do names that differ in punctuation or accents, such as `Giriş` and `Giris`.
- **Earlier releases saved less.** An invitation whose role was given under one isn't withdrawn with its admin, and the people of a crew that was deleted under one get no notice. Wristbands of those who went before there was a list to take back have to be collected by hand. Two saved names that now count as alike, such as `Ana Giriş` and `ANA GİRİŞ`, both stay until you rename one.

## What's proved
The proofs cover the server, and take Stet's word for its store and its sign-in. They say what's true once a change is accepted.

**Routes and wristbands**
- After every change, each job's route leads from its crew's start to the job and back. It uses no closed gate, no one-way gate the wrong way, and no zone that's off limits to that crew. A job is only unreachable if there's no such route.
- No other route would add less score to the zones of the earlier jobs. The search itself isn't proved. Each route that it finds is checked against a proved floor, and one that missed would fail the whole change.
- A wristband has exactly the zones on those routes, and its score is theirs added up. Everyone in the crew is sent it, with the routes and the names of their zones and gates.
- A hand-out records the zones that the organizer saw, and that the routes need. That wristband is shown as current exactly when it still has just those that they need, under names that read the same as today's.
- Taking a better order gives the crew just the order, the score and the zones that the organizer saw. That it scores lower is checked at each offer.
- The list to take back has each cut-off crew that wears a wristband, each saved entry, and nothing else. Marking one changes no other, and is only accepted if it's still as the organizer saw it. A crew member is sent word of an old wristband exactly when a saved entry stands for them.
- No gate, start or job is left in a deleted zone, and nobody is left in a deleted crew.

**Closures**
- A forecast names exactly the jobs that would lose their route, and the crews that would be cut off. For one gate or zone, it's only tested that it tries out the right switch.
- A closure, or an edit of a gate, loses exactly the jobs and cuts off exactly the crews that the organizer was shown, whatever others have done meanwhile. That's checked at each change, and the check is proved.
- Just the chosen gates or zone are switched, and the way that the organizer meant. Ticked gates all change together, and only if each is as the organizer saw it.
- Editing a gate never opens or closes one, and deleting a gate loses no job.

**Who may do what**
- Only an organizer can change a zone, a gate, a crew, who is in one, the list to take back or someone else's name. Only an admin can clear the record of activity.
- A crew member is sent only their own crew, with just the zones and gates of its jobs and routes. A notice to swap also names zones on the old wristband, and that part is only tested.
- The answers to a crew member's queries say nothing of any other crew, not even whether it exists. This doesn't cover timing, such as when an open screen refreshes.

## What's checked at each save
These aren't proved, but a change that broke one would be refused.
- A wristband goes on the list to take back when its wearer leaves their crew or the crew is deleted, and a crew with a route doesn't lose its own. Until an admin starts over, a saved entry is never edited, and only goes with a line in the record. Listing a wristband when someone is disabled, or their invitation is withdrawn, is only tested.
- An invitation as organizer or admin has a working admin behind it.
- A crew has one to five jobs in different zones, it's only kept out of zones that exist, and an unreachable job has the right reason.

A new release also checks the saved routes before it starts.

## What's only tested
- A valid change is accepted and saved as it was entered, and a refused one saves nothing. Forecasts are right about the jobs that are rerouted or regained. Random days of changes are compared with a plain model.
- The search always finds its route, and breaks ties as NOTES.md says. The order on offer has all of a crew's jobs and is the lowest. Both are compared with trying every choice on small festivals.
- The advice on which gates matter and what would reconnect a job is right. So are the names that organizers are sent, what a swap changes, and which names read the same.
- A crew member learns nothing from a mutation or an organizer's query.
- The screens show what they're sent, and refuse a press that's out of date. The accounts and invitations work as described.
- Two organizers at once, lost replies, crashes and power cuts leave no change half made or made twice.
- Data from earlier releases still opens, and the app is as fast at its limits as is said above.

## Working on it
NOTES.md has the rules, and AGENTS.md says where things are in the code.

    stet test                        # runs the tests
    stet prove                       # proves the claims
    stet test --thorough --scripts   # also tries the built server on old data, and at its limits
    stet accept                      # records the saved types, after they change

The page uses Stet's look, data tables, sortable, zoomable, tabs, dialogs, toasts, menus and comboboxes. It leaves out extra/panes, since the map's panel has to move below the map on a phone, and extra/gestures, which pans a whole canvas, where Arrange drags one zone. The ticks use extra/data_table/selection, since the table's own `selectable` clears them at each search or filter.

## Putting it online
Stet's pages are experimental, and `stet doc KNOWN.pages` lists their known bugs.

For a hosting service, run `stet release --verify --target x86_64-linux-gnu` and then `stet deploy docker`, which adds a Dockerfile and out/backup. Ship everything in out/, and give it these settings. `stet doc DEPLOY BACKUPS` has the rest.
- HOST=0.0.0.0 serves other machines, and PORT is 8080 by default. HOSTS lists the names that people call it by, separated by commas, such as notes.example.com or a router's nas.lan or nas.fritz.box. The server refuses any other, apart from an address or a local name such as localhost.
- STET_BEHIND_PROXY=https says that a proxy in front of it handles TLS. With no proxy, as on a local network, set it to `none`. Passwords and cookies then travel unencrypted.
- DATA is the folder that it saves in, which has to be on a disk that lasts. After the first start, set DATA_THERE=1, so that it won't start empty if that disk is missing. Back it up with `out/backup --from FOLDER --to NEW_FOLDER`, and never with cp.
- ADMIN_EMAIL and ADMIN_PASSWORD add an admin, and without one nobody is an organizer. Use an address that's yours, since its mail can reset the password. If no admin can sign in, a new address adds another.
- SMTP is the mail relay's HOST:PORT, and SMTP_LOGIN is user:password@HOST if it needs a login. MAIL_FROM is the sender's address, and SITE_URL is where a mail's links lead.
