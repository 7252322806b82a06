# Wristbands and Gates

A festival planner. Organizers draw the site as zones with a sensitivity score, join them with one-way or two-way gates, and say where each crew works. The app finds each crew's route in and back out with the lowest total score, and from that its wristband.

- **Organizers** see who a closure would cut off or reroute before they make it, which gates would reconnect a crew, whose wristbands need swapping, and who changed what. They can print the wristbands.
- **Crew members** see their own wristband, directions and route map, which change on their phone as gates close.

NOTES.md has the rules, and the questions that the brief left open.

## Starting it

    ADMIN_EMAIL=you@example.com ADMIN_PASSWORD=a-long-password stet run --watch

Open http://127.0.0.1:8081, sign in, and press **Load a sample festival**. Try closing Goods In. To see a crew's side, invite someone into it on the People screen, and open the link that `stet run` prints in place of mailing it. The server also starts with no settings, but then nobody is an organizer. You need Node 22.15 or later.

    stet prove              # proves the claims
    stet test --scripts     # runs the tests, and tries the built server
    stet accept             # records the saved types, after they change

## What's proved
- A planned route leads to the job and back. It uses no closed gate, no one-way gate the wrong way, and no zone that's off limits to that crew.
- The planner only calls a job unreachable if there's no such route at all.
- A route's wristband has exactly the zones that it visits, each once.
- A wristband that was handed out counts as current just when it has the zones that the route needs.
- No call by anyone but an organizer changes a gate, a zone, a crew or who is in one.
- The crew that's looked up for a crew member is their own, and the part of the site that goes with it has only that crew's start, job and route. The compiler checks that the only other ways into a saved crew are an organizer's call and the check of each save.

## What's checked on every call
- **The lowest score.** The search isn't proved. Each route that it finds is checked against a floor, and it's proved that no allowed route scores below that. A route that missed the floor would fail the whole change.
- **No stale routes.** A save is refused if it leaves any crew with a route that it may not take, or cut off when there's a way.

## What's only tested
- That the search always finds its route. It's compared with trying every set of zones on festivals of up to 9, and run on ones of up to 60.
- That crews move to a cheaper route when one opens, how ties are broken, and that a forecast matches what then happens.
- That no reply gives away another crew's job or wristband.
- Everything on the screens, the accounts, and what happens with stale screens, two organizers at once, lost replies and restarts.
- Speed. At the limits of 60 zones, 200 gates and 200 crews, closing a gate took under half a second.

## Reading the code
Start with src/route.stet, which says what a route is, and src/planner.stet, which finds one. src/state.stet has the saved data and its rules, and src/access.stet says who may see what. The screens are in site/src/.

The page uses Stet's look, data tables, zoomable, dialogs, toasts, menus and comboboxes. It leaves out extra/panes, since the map's panel has to move below the map on a phone, and extra/gestures, which pans a whole canvas, where Arrange drags one zone.

## Putting it online
Stet's pages are experimental, and `stet doc KNOWN.pages` lists their known bugs.

For a hosting service, run `stet release --verify --target x86_64-linux-gnu` and then `stet deploy docker`, which adds a Dockerfile and out/backup. Ship everything in out/, and give it these settings. `stet doc DEPLOY BACKUPS` has the rest.
- HOST=0.0.0.0 serves other machines, and PORT is 8080 by default. HOSTS lists the names that people call it by, separated by commas, such as notes.example.com or a router's nas.lan or nas.fritz.box. The server refuses any other, apart from an address or a local name such as localhost.
- STET_BEHIND_PROXY=https says that a proxy in front of it handles TLS. With no proxy, as on a local network, set it to `none`. Passwords and cookies then travel unencrypted.
- DATA is the folder that it saves in, which has to be on a disk that lasts. After the first start, set DATA_THERE=1, so that it won't start empty if that disk is missing. Back it up with `out/backup --from FOLDER --to NEW_FOLDER`, and never with cp.
- ADMIN_EMAIL and ADMIN_PASSWORD add an admin. Use an address that's yours, since its mail can reset the password. If no admin can sign in, a new address adds another.
- SMTP is the mail relay's HOST:PORT, and SMTP_LOGIN is user:password@HOST if it needs a login. MAIL_FROM is the sender's address, and SITE_URL is where a mail's links lead.
