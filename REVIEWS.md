# Reviews

## 2027-01-09, of ac620ff
Two small bugs, both with names that aren't in English. I found no wrong route or wristband, no lost data, and nothing that a crew could see or change and shouldn't.

### Bugs
1. **A one-way gate is shown backwards if both its zones have Hebrew or Arabic names.**
   - Input: add the zones `חניה` (Parking) and `במה ראשית` (Main Stage), and a one-way gate from Parking to Main Stage. Open the Gates screen, or that gate's panel on the map. `مخيم` and `المسرح` do the same.
   - Right: the arrow points at Main Stage, since that's the only way that crews may go through.
   - Seen in Chromium: Main Stage is on the left, Parking is on the right, and the arrow between them points right, at Parking. The gate's marker on the map points the right way, so the two disagree. An organizer who trusts the table would turn a gate that was right, or leave one that's wrong. The page's text is in the right order, so it takes a picture to see this.
2. **Turkish names that differ only in case count as different.**
   - Input: add the zone `Ana Giriş`, and then `ANA GİRİŞ`, which is the same name in capitals. Or `Işık Kulesi` and `IŞIK KULESİ`. Also, rename the sample's Artist Village to `Ana Giriş`, hand out the Artist Liaison's wristband, and rename the zone to `ANA GİRİŞ`.
   - Right: the second zone is refused, and the wristband stays current, as with `Main Gate` and `MAIN GATE`. NOTES.md says that no two names may differ only in case, and that such a rename calls for no swap.
   - Seen: both zones are added, and the crew has to swap. The same rule also covers invisible characters, but `Tent` followed by U+2800, a blank, is accepted beside `Tent`, and so is U+2800 alone as a name.

### For the owner to decide
I saw each of these. They follow README.md and NOTES.md, or those leave them open, but they could hurt someone.
- **Someone who is moved to another crew isn't told to change their wristband.** With the sample handed out, move a medic to the Stagehands. Their phone shows the Stagehands' wristband and a route through Backstage, with no notice, though they still wear the Medics'. Someone who is removed isn't told to hand theirs in. Only organizers see the list to take back.
- **Several jobs can get a far dearer wristband than they need.** A crew starts in Camp, with jobs in A and B, and all three score 0. P (9) joins Camp to A, Q (9) joins Camp to B, and Hub (10) joins all three. The crew gets P and Q, for 18, and no offer, though Hub alone would do, for 10.
- **Editing a crew can cut it off with no warning.** Keep the Coffee Cart out of Service Road. It's saved at once, and its wristband goes on the list to take back.
- **Names that a steward would take for the same are accepted:** `Back stage` beside `Backstage`, `Bar1` beside `Bar 1`, `ΕΙΣΟΔΟΣ` beside `Είσοδος`, and `Artists’ Door`, with a curly apostrophe, beside `Artists' Door`. Does "differ only in spacing" cover the first two?
- **A ticked gate that another organizer has moved is still closed at the first press.** Tick Pit Steps and press Close gates, while another organizer makes it lead from Backstage. The dialog gives only its name. A switch or a deletion is refused, but a move that loses no other job isn't.

### What I tried
All of it was on the built server, and the screens were in Chromium.
- **Routes:** 847 random festivals of 8 zones, and 8,368 changes to them. Every route, tie, score and wristband matched a separate search of every set of zones. Every forecast for ticked gates came true.
- **Two organizers** switched the same two gates some 1,700 times while a crew read its route, with a `kill -9` in the middle. The crew never saw just one of them changed.
- **Stale screens:** another organizer's switch, edit or deletion under an open dialog, a slow or lost connection, a server that's down for 45 seconds, Back, reload and double clicks.
- **Access:** a visitor's and a crew member's calls to organizers' exports, and inviting, disabling and withdrawing people across roles.
- **The limits:** 60 zones, 200 gates and 200 crews of five jobs, with long Japanese names, and closing and opening all 200 gates at a phone's size. No screen or change took much over 2 seconds. The notice that names 200 cut-off crews covers most of a phone's screen while it lasts.
- Odd names, the printed sheet, and two zones on one spot of the map.

## 2027-01-09, of c9fcc82
The same code as above, so those two bugs stand. I looked where that review didn't, and found no new bug.

### For the owner to decide
I saw each of these. They follow README.md and NOTES.md, or those leave them open, but they could hurt someone.
- **A hand-out records today's wristband, even if an older one was printed.** Print the sample's sheet, close Truck Ramp, and then open the Stagehands' screen. It only says that they haven't collected theirs, and marking it makes it current. The printed one lacks Service Road, Food Court and Arena, so a steward would stop them, and no screen says so. The sheet has no time or number on it to check.
- **An admin's invitations outlast the admin.** One invites a second address of their own as an admin, and is then disabled. The link still works, and the new admin can disable the one who did that. The People screen shows the invitation, but not who sent it, and the record leaves it out.
- **The map can draw a gate between the wrong zones until it's arranged.** Add Car Park, Main Stage, Arena, Camp, Food Court and Cash Office, in that order, and a gate from Car Park to Arena. Its line runs behind Cash Office, and its marker is between Cash Office and Arena, so a route by it seems to cross Cash Office. A crew's own map does the same with the zones on its route. The directions are right.
- **Changing a zone's score makes crews swap with no warning,** though a new name has one. With the sample handed out, make Service Road score 10. Four crews are sent through Backstage and have to swap, and neither the form nor a notice says so. If the name's case is changed too, the form says "This name makes no crew swap its wristband."
- **The record doesn't show a rename, or what it did.** With the sample handed out, rename Arena to Main Field. Five crews have to swap. The entry is just "edited the zone Main Field, which scores 1", with no old name and no crews, on a screen that promises what each change did to them.
- **Removing someone by mistake can't be undone.** With the sample handed out, remove a medic, which takes one press, and add them back. They stay on the list to take back, and Arena's panel says that they "can still get in, and shouldn't". The only way to clear that is to record a taking back that never happened.
- **A crew that's deleted isn't told to hand in its wristbands.** Its people's phones say "You aren't in a crew yet". The list has one entry for the crew, and nothing shows any longer who was in it.

### What I tried
All of it was on the built server, and the screens were in Chromium.
- **Larger routes:** 233 random festivals of 12 to 60 zones, with nine gates in ten one-way, and many tied scores. The score that each of 27,260 planned jobs adds, or its being unreachable, matched a separate search. 42 better orders gave the score that they offered, and no forecast for closing unused gates moved a crew.
- **Forms:** 150 random edits of a crew's jobs, by dragging, keys, adding and removing, were saved as shown. I also tried two organizers editing one crew, a zone or crew that's renamed or deleted under an open form, saving before a slow forecast, odd scores, and double presses on lists.
- **Accounts:** two admins demoting each other at once, demoting or disabling someone whose screen is open, Back after signing out, odd addresses, and 1,500 invitations.
- **Many at once, at the limits:** 500 people asking for their routes together were all answered within 0.4 seconds. With nine organizers' forecasts open and three saves a second, a closure reached a crew's screen within a second. The record stayed quick after 40 changes that each rerouted 200 crews.
- **Saved data:** a second server on the same folder is refused. So is a file that's cut short after a clean stop. If it's cut short after a crash, the server starts without the lost changes, and warns in its log.
- Arranging the map by mouse, keys and touch, six gates between the same two zones, eight tabs in one browser, odd addresses of screens, searching the tables, and starting over while the record grows.
