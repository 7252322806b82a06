# Wristbands and Gates

A festival planner. Organizers draw the site as zones with a sensitivity score, join them with one-way or two-way gates, and give each crew one to five jobs. The app finds each job's route in and back out, and from those the crew's one wristband.

- **Organizers** see which jobs a closure would lose or reroute before they make it, which gates or zones would reconnect a job, whose wristbands need swapping or taking back, and who changed what. They can tick several gates to close or open them in one change, and print the wristbands.
- **Crew members** see their own wristband and jobs, with directions and a map for each, which change on their phone as gates close. Someone who is moved or removed, or whose crew is deleted, is told to hand in their old wristband.

Jobs are planned in their order, and each gets the route that adds the least score to those before it. If another order would score lower, the crew's screen offers it to organizers. Even the best order isn't promised to give the lowest possible score for all the jobs together, since no job takes a dearer route to save a later one more.

NOTES.md has the rules, and the questions that are still open.

## What to watch for
- **A printed sheet can go out of date before it's handed out.** "Mark as handed out" records the wristband that the crew needs now, and not the one on the paper. If anything has changed since you printed, compare the two or print again.
- **Until the map is arranged, a gate's line can run behind another zone,** and seem to join that one. Press Arrange and drag the zones to match the site. The Gates table and the directions are right either way.
- **Disabling or demoting an admin doesn't undo all that they did.** It withdraws the unaccepted invitations whose role as organizer or admin they were the last to give, and restoring them doesn't bring those back. Invitations as crew stay, and so does anyone who has accepted. So do invitations whose role was given under an earlier release, which didn't record who gave it. Check the People screen for those.
- **The people of a crew that was deleted under an earlier release aren't told** to hand in their wristbands, since it didn't record who they were. The crew's entry is still on the list. Organizers and admins get no notice of their own either.
- **The notice lasts until every entry about that person is marked as taken back,** so a deleted crew's people all see it until its one entry is. It doesn't say which wristband is meant.
- **Names that look much the same can still count as different.** `Back stage` and `Backstage` do, as do names that differ in punctuation or in accents, such as `Giriş` and `Giris`. The exception is that i, ı, I and İ are one letter. A festival that already has two names which now count as alike, such as `Ana Giriş` and `ANA GİRİŞ`, keeps both until you rename one.

## Starting it

    ADMIN_EMAIL=you@example.com ADMIN_PASSWORD=a-long-password stet run --watch

Open http://127.0.0.1:8081, sign in, and press **Load a sample festival**. Try closing Goods In. To see a crew's side, invite someone into it on the People screen, and open the link that `stet run` prints in place of mailing it. The server also starts with no settings, but then nobody is an organizer. You need Node 22.15 or later.

    stet prove              # proves the claims
    stet test --scripts     # runs the tests, and tries the built server
    stet accept             # records the saved types, after they change

## What's proved
The proofs cover the server, from a request to its reply, and take Stet's word for its store and its sign-in. They say what's true once a change is accepted. It's only tested that a valid change is accepted, that it's saved as it was entered, and that the screens show what they're sent.

**Routes**
- After every change, each job's saved route leads from its crew's start to the job and back. It uses no closed gate, no one-way gate the wrong way, and no zone that's off limits to that crew. This covers any kind of change that's added later.
- No other such route would add less score to the zones of the jobs before it. That's checked each time a route is planned, and the check is proved.
- A job is only saved as unreachable if there's no such route at all.
- If an organizer takes a better order, the crew gets just the order, the score, and the zones gained and lost that they saw. That its score is lower is checked at each offer. That it keeps all the crew's jobs, and is the lowest order, is only tested.
- No gate, start or job is left in a deleted zone, and nobody is left in a deleted crew.

**Wristbands**
- A crew's wristband has exactly the zones on the routes of its reachable jobs, each once, and its score is theirs added up. Those include the start, each such job's zone and both sides of every gate on the way. Every other job is reported as unreachable. A crew that can reach none is cut off, and its wristband has no zones and no score.
- Everyone in a crew is sent its wristband and routes, with the name of each zone and gate on them. Organizers are sent every crew's too, but that they get the right names is only tested.
- Handing out a wristband records the zones that the organizer saw, and those are the ones that the routes need. That later changes leave this record alone is only tested.
- A recorded wristband is shown as current exactly when it has just the zones that the routes need, under names that read the same as today's. Otherwise it's to swap, or to take back if the crew is cut off. Which names read the same is only tested.
- The list to take back shows each cut-off crew that wears a wristband, each entry that was saved for a person or a deleted crew, and nothing else. Each has its zones as they were printed. That those entries get saved isn't proved (see below).
- A crew member is sent word of an old wristband exactly when a saved entry is for them, or names them among a deleted crew's people.
- A wristband can only be marked as taken back if it's still on the list as the organizer saw it. Marking changes no other entry or crew.

**Closures**
- A forecast for one gate, one zone or several ticked gates names exactly the jobs that would lose their route, and says of each whether its crew would be cut off. For one gate or zone, it's only tested that the forecast tries out that switch and no other.
- An accepted switch, or edit of a gate, loses exactly the jobs and cuts off exactly the crews that the organizer was shown, whatever others have done meanwhile. That's checked at each change, and the check is proved.
- One gate or zone is switched the way that the organizer meant, and nothing else opens or shuts.
- Ticked gates are only switched if each is still there, and as open or closed as the organizer saw it. All of them then end up as wanted. One that already was is untouched, as is every other gate and every zone. Every crew's routes are then those for the site with all of them changed.
- Editing a gate never opens or closes one. If nothing has changed since its forecast, the edit loses just the jobs that the forecast named. Deleting a gate loses no job.

That a refused change saves nothing, and that nobody sees one that's half made, rests on the store, and is tested.

**Who may do what**
- Only an organizer can change a gate, a zone, a crew, who is in one or the list to take back.
- A crew member is sent only their own crew, and a map and directions with only the zones and gates of its jobs and routes. A notice to swap also names zones on the crew's old wristband, and what it names is only tested.
- Nothing that a crew member's screens ask for tells them anything about another crew: its jobs, off-limits zones, wristband or people, or whether it exists. Of the list to take back, it tells them only whether a wristband of their own is on it. This doesn't cover timing, such as when an open screen refreshes.
- The compiler checks that a saved crew can only be read for its own members, for an organizer, or to check a save.

## What's checked as it runs
- **The lowest score, at each plan.** The search isn't proved. Each route that it finds is checked against a floor, and it's proved that no allowed route adds less than that. A route that missed the floor would fail the whole change.
- **At each change that plans the crews again,** that it loses just the jobs that the organizer was shown. It's refused otherwise, and the proofs about accepted closures and edits rest on that.
- **At each offer,** that its order scores lower, and has no job that isn't the crew's.
- **At each save,** that a crew has one to five jobs in different zones, that a job is unreachable for the reason that's shown, that a crew's off-limits zones exist, that only organizers set someone else's name, and that only an admin clears the record.
- **Also at each save,** that a wristband is put on the list when a person leaves its crew, or with the crew's people when that's deleted, that a crew with a route doesn't lose its own, and that a saved entry is never edited, and only goes with a line in the record. This leaves out disabling someone and withdrawing an invitation, which are only tested, and starting over.
- **Also at each save,** that whoever makes an invited person an organizer or admin is recorded, and is still an admin, and not disabled, for as long as that invitation is open.
- **When a new release starts,** that the saved rows meet what's proved of routes above, since another build may have saved them.

## What's only tested
- That the search always finds its route, how ties are broken, and that each way takes the fewest gates. These are compared with a slow model that tries every set of zones, on festivals of up to 9, with worn wristbands, last routes and earlier jobs. The search is also run on ones of up to 60.
- That the order on offer has all of a crew's jobs, is the lowest, and wins its ties as it should. It's compared with planning every order, on random festivals.
- That a valid change is accepted and saved as it was entered, and that a forecast is right about which jobs are rerouted or regained. A random day of changes to zones, gates, crews, people and wristbands is compared with that model after each step. So are the list to take back, its count, who a zone's panel names, how many crews a rename makes swap, and whose open screen says to hand in an old wristband.
- That crews go straight from their old routes when several gates change, so that no route from part of the way breaks a tie, and that the record gets one entry, with the right names in order. A crew also asks for its route during such a change, and the server crashes during one.
- That a change to one crew leaves no trace in another's saved row, and that a crew member learns nothing from a mutation or an organizer's query. Each is played in two worlds that differ in one secret.
- That a crew member can make no other query than the five that the proof covers, and that their open screen is sent nothing when another crew, or anyone else's entry to take back, changes.
- The lists of zones and gates that organizers are sent, the zones that a swap gains, loses and renames, and the advice on which gates matter and what would reconnect a job. That advice is compared with trying each change, on random festivals.
- That names which read the same are refused, and that every letter reads the same in capitals.
- That a second invitation replaces the first, and that removing an admin withdraws just the right ones. Random changes to accounts are compared with a plain model.
- That a press on ticked gates is refused just when one has changed under its tick. Random ticks, presses and changes by another organizer are compared with a plain model.
- That a gate's arrow points at the right zone. It's measured in Chromium, between every two of 14 kinds of name.
- Everything on the screens, the accounts, stale screens, lost replies and restarts. Closing a gate, closing it along with another, and making it one-way, are each raced against eight kinds of change by another organizer, in both orders and at once. So is marking a wristband as taken back, against five, and taking an offer against a closure.
- That no zone hides a gate's marker, on three maps of 30 zones and 45 gates. On a far fuller map, markers can cover each other or a zone's edge, and the Gates screen still leads to each.
- That data which was saved before there was a list to take back still opens, and lists its cut-off crews. So does data from when each crew had one job, with the same routes, wristbands and record, and data with old invitations, old entries and names that now count as alike.
- Speed. At the limits of 60 zones, 200 gates and 200 crews of five jobs each, with 1,000 wristbands to take back, a forecast or a closure took about a second, and at most 1.6, on four layouts. A script fails if that takes two, or if any query takes three times as long as a forecast. Changing twenty gates together, or all 200, took about as long as changing one, and a script fails if twenty take half as long again. The slowest was 2 seconds, for one gate or many, when opening them gave all 1,000 jobs their routes back.

## Reading the code
Start with src/route.stet, which says what a route is, src/jobs.stet, which says what several need together, and src/planner.stet, which finds one. src/better_order.stet tries the orders. src/closures.stet switches one gate or zone, and src/several_gates.stet the gates that are ticked. src/state.stet has the saved data and its rules, and src/valid_state.stet what's true of it after every change. src/take_backs.stet keeps the list to take back, and src/people.stet the accounts. src/access.stet says who may see what, and src/privacy.stet proves that crews are kept apart. The screens are in site/src/.

The page uses Stet's look, data tables, sortable, zoomable, tabs, dialogs, toasts, menus and comboboxes. It leaves out extra/panes, since the map's panel has to move below the map on a phone, and extra/gestures, which pans a whole canvas, where Arrange drags one zone. The Gates screen keeps its ticks in extra/data_table/selection, and not with the table's own `selectable`, which clears them at each search or filter.

## Putting it online
Stet's pages are experimental, and `stet doc KNOWN.pages` lists their known bugs.

For a hosting service, run `stet release --verify --target x86_64-linux-gnu` and then `stet deploy docker`, which adds a Dockerfile and out/backup. Ship everything in out/, and give it these settings. `stet doc DEPLOY BACKUPS` has the rest.
- HOST=0.0.0.0 serves other machines, and PORT is 8080 by default. HOSTS lists the names that people call it by, separated by commas, such as notes.example.com or a router's nas.lan or nas.fritz.box. The server refuses any other, apart from an address or a local name such as localhost.
- STET_BEHIND_PROXY=https says that a proxy in front of it handles TLS. With no proxy, as on a local network, set it to `none`. Passwords and cookies then travel unencrypted.
- DATA is the folder that it saves in, which has to be on a disk that lasts. After the first start, set DATA_THERE=1, so that it won't start empty if that disk is missing. Back it up with `out/backup --from FOLDER --to NEW_FOLDER`, and never with cp.
- ADMIN_EMAIL and ADMIN_PASSWORD add an admin. Use an address that's yours, since its mail can reset the password. If no admin can sign in, a new address adds another.
- SMTP is the mail relay's HOST:PORT, and SMTP_LOGIN is user:password@HOST if it needs a login. MAIL_FROM is the sender's address, and SITE_URL is where a mail's links lead.
