# Reviews

## 2027-01-09, of ac620ff
Two small bugs, both with names that aren't in English. I found no wrong route or wristband, no lost data, and nothing that a crew could see or change and shouldn't.

### Bugs
1. **A one-way gate is shown backwards if both its zones have Hebrew or Arabic names.**
   - Input: add the zones `חניה` (Parking) and `במה ראשית` (Main Stage), and a one-way gate from Parking to Main Stage. Open the Gates screen, or that gate's panel on the map. `مخيم` and `المسرح` do the same.
   - Right: the arrow points at Main Stage, since that's the only way that crews may go through.
   - Seen in Chromium: Main Stage is on the left, Parking is on the right, and the arrow between them points right, at Parking. The gate's marker on the map points the right way, so the two disagree. An organizer who trusts the table would turn a gate that was right, or leave one that's wrong. The page's text is in the right order, so it takes a picture to see this.
2. **Turkish names that differ only in case count as different.**
   - Input: add the zone `Ana Giriş`, and then `ANA GİRİŞ`, which is the same name in capitals. Or `Işık Kulesi` and `IŞIK KULESİ`. Also, rename the sample's Artist Village to `Ana Giriş`, hand out the Artist Liaison's wristband, and rename the zone to `ANA GİRİŞ`.
   - Right: the second zone is refused, and the wristband stays current, as with `Main Gate` and `MAIN GATE`. NOTES.md says that no two names may differ only in case, and that such a rename calls for no swap.
   - Seen: both zones are added, and the crew has to swap. The same rule also covers invisible characters, but `Tent` followed by U+2800, a blank, is accepted beside `Tent`, and so is U+2800 alone as a name.

### For the owner to decide
I saw each of these. They follow README.md and NOTES.md, or those leave them open, but they could hurt someone.
- **Someone who is moved to another crew isn't told to change their wristband.** With the sample handed out, move a medic to the Stagehands. Their phone shows the Stagehands' wristband and a route through Backstage, with no notice, though they still wear the Medics'. Someone who is removed isn't told to hand theirs in. Only organizers see the list to take back.
- **Several jobs can get a far dearer wristband than they need.** A crew starts in Camp, with jobs in A and B, and all three score 0. P (9) joins Camp to A, Q (9) joins Camp to B, and Hub (10) joins all three. The crew gets P and Q, for 18, and no offer, though Hub alone would do, for 10.
- **Editing a crew can cut it off with no warning.** Keep the Coffee Cart out of Service Road. It's saved at once, and its wristband goes on the list to take back.
- **Names that a steward would take for the same are accepted:** `Back stage` beside `Backstage`, `Bar1` beside `Bar 1`, `ΕΙΣΟΔΟΣ` beside `Είσοδος`, and `Artists’ Door`, with a curly apostrophe, beside `Artists' Door`. Does "differ only in spacing" cover the first two?
- **A ticked gate that another organizer has moved is still closed at the first press.** Tick Pit Steps and press Close gates, while another organizer makes it lead from Backstage. The dialog gives only its name. A switch or a deletion is refused, but a move that loses no other job isn't.

### What I tried
All of it was on the built server, and the screens were in Chromium.
- **Routes:** 847 random festivals of 8 zones, and 8,368 changes to them. Every route, tie, score and wristband matched a separate search of every set of zones. Every forecast for ticked gates came true.
- **Two organizers** switched the same two gates some 1,700 times while a crew read its route, with a `kill -9` in the middle. The crew never saw just one of them changed.
- **Stale screens:** another organizer's switch, edit or deletion under an open dialog, a slow or lost connection, a server that's down for 45 seconds, Back, reload and double clicks.
- **Access:** a visitor's and a crew member's calls to organizers' exports, and inviting, disabling and withdrawing people across roles.
- **The limits:** 60 zones, 200 gates and 200 crews of five jobs, with long Japanese names, and closing and opening all 200 gates at a phone's size. No screen or change took much over 2 seconds. The notice that names 200 cut-off crews covers most of a phone's screen while it lasts.
- Odd names, the printed sheet, and two zones on one spot of the map.
