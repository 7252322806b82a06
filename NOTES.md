# Notes

## Open questions
- **Should an organizer or admin who leaves a crew be told to hand in its wristband too?** They aren't, since they have no screen for a wristband of their own. They see their entry on the list to take back.

## Rules that must always hold
- A wristband lists exactly the zones on the routes of its crew's reachable jobs, and every other job is reported as unreachable. One that's shown as current names exactly those zones, as they're called today.
- Until an admin starts over, every wristband that's out is shown as current, to swap or to take back.
- Only organizers see or change the list of wristbands to take back. A crew member learns only whether a wristband of their own is on it, and nothing of anyone else's.
- A job is only unreachable if there's really no way in and back out. A crew is only cut off if it can reach none of its jobs.
- No route uses a closed gate, goes the wrong way through a one-way gate, or enters a zone that's off limits to that crew.
- No job has another route that adds less score to the zones of the jobs before it.
- Only organizers change gates, zones and crews, or say who is in a crew.
- No invitation makes anyone an organizer or admin once the admin who gave that role is disabled or demoted, unless the role was given before the app recorded who gave it.
- A crew member sees only their own crew's wristband and routes. Someone who isn't in a crew sees none.
- An organizer sees every job that will be lost, and who will be cut off, before a gate closes, alone or with others, or is made one-way, turned or moved.
- Ticked gates change together or not at all, and no other gate changes.
- Ticked gates are refused if one of them, or the losses, have changed since the organizer looked.
- No crew is ever shown a route or a wristband for a site on which only some of the ticked gates have changed.

Who may do what:
- **A visitor** can sign in or create an account, and nothing else.
- **A crew member** sees their crew's wristband, jobs and routes, and changes nothing but their password.
- **An organizer** sees and changes the whole festival, and invites and disables crew members.
- **An admin** is an organizer who also gives out roles, can demote or disable another admin, and can delete the whole festival to start over.

## Other rules
- A score is a whole number from 0 to 10.
- A zone counts once toward a crew's score, however often it's crossed, and for however many jobs. So a crew may be sent out by a longer way, through zones that it needs anyhow.
- A zone can be off limits to everyone, or to one crew.
- A crew has one to five jobs, each in a different zone, in the order that an organizer gives them. Any other list is refused, and all that was entered stays.
- Each crew has one start. Each job has its own way in from there, and its own way back. The start and the zone of each reachable job are on the wristband, and count toward the score.
- A crew isn't added or saved while "Off limits to this crew" holds anything but spaces. The box says to pick a zone or clear it, and all that was entered stays.
- Editing a crew gives no warning that a job will be unreachable. The edit is saved, and the crew's screen then says so at once.
- Jobs are planned in their order. Of routes that add the same score, a job gets the one that adds the fewest zones to the wristband that the crew wears, then to that job's own last route, and then the one with the fewest zones. Each count leaves out the zones of the jobs before it. Within its zones and theirs, each way takes the fewest gates. An unreachable job has no last route.
- A job that's moved to another zone keeps its last route. A job in a new zone counts as moved if it takes the place in the list of one that the same edit removes. Any other new job has no last route.
- An unreachable job is shown with its reason, without being chosen, and adds no zones. A crew that can reach only some of its jobs is "Partly cut off". Its wristband is printed, handed out and swapped like any other, and isn't on the list to take back.
- If another order of its jobs would score lower, a crew's screen offers organizers the lowest. Of orders that tie, that's the one whose first job stands earliest in today's list, then its second, and so on. The zones that it gains and loses are counted from today's routes, whatever the crew wears.
- Taking that offer goes in the record of activity. It's refused if the offer's order, score or zones have changed since the organizer looked, or it has gone. The app never reorders jobs by itself.
- The map's warnings, the forecasts, the record of activity and the advice go by job. A forecast names each job that would be lost, and says whether that cuts its crew off or only partly.
- When a cheaper route opens, a crew is moved to it at once, even if that means swapping its wristband.
- Closing or opening a gate or a zone is refused if someone else has switched it meanwhile, or if it would lose other jobs or cut off other crews than the organizer was shown. They can press again. Renaming a crew or a zone, or reordering jobs, doesn't make them other ones.
- A closure is also refused if it loses the jobs that were shown, but they've since become all that a crew can reach, or the other way round.
- On the Gates screen, an organizer can tick any number of gates, and close them all or open them all. The screen names every ticked gate. Ticks stay through searching, filtering, sorting and paging, until they're cleared, the change is made or the organizer leaves the screen. A deleted gate loses its tick.
- A ticked gate that another organizer has switched keeps its tick. So trying again can undo that switch, once this organizer has been told and shown the new forecast.
- A ticked gate that's already as wanted is left alone. If they all are, that action isn't offered, and the server refuses it.
- Closing or opening the ticked gates first shows one forecast for them all, which the organizer confirms. Crews then go straight from their old routes to those for the site with all of them changed.
- That change is refused as a single gate's is, and if someone else has switched or deleted any ticked gate since the organizer looked. That includes one that would be left alone, or that has been switched back. The ticks stay, so they can try again.
- A gate that has been unticked holds up nothing, unless it changes the losses that were shown. Ticking it again counts as looking at it afresh. A deleted gate holds up nothing once no tick is left.
- It gets one entry in the record of activity, which names the gates that changed in alphabetical order. As in the table, that ignores case and accents, and puts Gate 2 before Gate 10.
- Editing a gate warns of the jobs that it would lose, and is refused in the same way if that has changed.
- A gate that's on a route has to be closed before it's deleted. A zone can't be deleted while it has gates, or a crew starts or has a job there. Deleting it lifts any crew's bar on it, so a new zone of the same name is open to all.
- A person is in one crew at most. Adding them to another moves them.
- A crew sees only the zones and gates of its own jobs and routes, and not the rest of the site.
- A one-way gate's arrow points at the zone that it leads to, whatever the names. In the Gates table and a gate's panel, it always points right, and each name reads in its own direction.
- No zone hides a gate's marker. On the organizers' map, a gate's name that has no room is shown when the gate is chosen or pointed at.
- Wristbands are handed out by crew, and not by person. Renaming a crew doesn't call for a swap.
- A wristband is to swap while a zone on it has a different name than was printed, unless the two are alike enough to count as duplicates. The notice gives both names. A zone that the swap loses goes by its printed name alone, since a crew sees only its own route.
- A zone's new name can't be saved until the form has said how many crews it would make swap. That counts those whose wristband is current, and not those that have to swap already.
- A hand-out is refused if the wristband's zones have changed since the organizer looked, or a name on it has changed in that way.
- A crew that's cut off and wears a wristband is on the list to take back, and its members are told to hand theirs in. If it gets a route first, the entry goes, and its wristband is current or to swap.
- A crew that's deleted while it wears one gets one entry, which stands for everyone who was in it.
- A person gets an entry, with the wristband that their crew wears, each time that they're disabled while in it, or leave it in any other way. That includes being moved, invited again into another crew or none, or having their invitation withdrawn. Someone who's already disabled gets none for leaving, even if they were never listed.
- While the list has an entry for a person, or for a crew that was deleted with them in it, their screen tells them to hand in their old wristband, and to collect the one that it shows, if any. That notice names no crew, zone or person. It replaces the usual one to collect a wristband, and their crew's notice to swap or hand in is shown as well.
- The list doesn't know of anyone who left or was disabled, or whose crew was deleted, before there was a list. Those wristbands are collected by hand.
- An entry for a person or a deleted crew stays as it was written until it's marked, or an admin starts over.
- "Mark as taken back" removes one entry, and goes in the record of activity. A cut-off crew then counts as never having had a wristband. It's refused if the entry has changed or gone since the organizer looked, even if one like it has come back.
- A zone's panel names everyone on the list whose wristband opens it, and each crew whose wristband opens it though none of its routes goes there. Its count of wristbands is those, and the crews whose routes have the zone.
- Stewards go by names, so a wristband opens any zone that has one of its names today. To be safe, it also counts as opening one that it was printed for under an earlier name.
- No two zones, gates or crews may have names that differ only in case, spacing, invisible characters or the form of a letter, such as "Main Stage" and "main  stage". The letters i, ı, I and İ count as one, and U+2800 counts as a space. A name of nothing but spaces and invisible characters is refused as empty.
- Names are different if one has a space where the other has none, as in "Back stage" and "Backstage", or if they differ in other accents or in punctuation. So are letters of different alphabets, even if they look alike.
- A zone, gate or crew can be edited under the name that it has, even if that would now be refused. Any new name for it is checked.
- Inviting someone again before they've accepted replaces their name, role and crew with the new ones, even if that's no crew.
- Disabling or demoting an admin withdraws, as if by hand, each unaccepted invitation whose role as organizer or admin was last given by them, whether by inviting or on the People screen. That includes one that has expired or been disabled. Restoring the admin doesn't bring it back.
- Anyone can create an account, with a code that's mailed to them.
- The sample can only be loaded while there are no zones.
- The record of activity leaves out moves on the map, and changes to people. Starting over is refused if the record has grown since the admin looked, so those two don't hold it up.
