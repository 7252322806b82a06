# Notes

## Rules that must always hold
- A wristband lists exactly the zones on the routes of its crew's reachable jobs, and every other job is reported as unreachable. One that's shown as current names exactly those zones, as they're called today.
- A job is only unreachable if there's really no way in and back out. A crew is only cut off if it can reach none of its jobs.
- No route uses a closed gate, goes the wrong way through a one-way gate, or enters a zone that's off limits to that crew.
- No job has another route that adds less score to the zones of the jobs before it.
- An organizer sees every job that will be lost, and who will be cut off, before a gate closes, alone or with others, or is made one-way, turned or moved.
- Ticked gates change together or not at all, and no other gate changes. They don't change if one of them, or the losses, have changed since the organizer looked. No crew is ever shown a route or a wristband for a site on which only some of them have changed.
- Until an admin starts over, every wristband that's out is shown as current, to swap or to take back.
- No invitation makes anyone an organizer or admin once the admin who gave that role is disabled or demoted, unless the role was given before the app recorded who gave it.
- Nobody may do more than their role allows:
  - **A visitor** can sign in, or create an account with a code that's mailed to them.
  - **A crew member** sees their own crew's wristband, jobs and routes, with just the zones and gates on those, and sees none while they aren't in a crew. Of the list to take back, they learn only whether a wristband of their own is on it. They change nothing but their password.
  - **An organizer** sees and changes the zones, the gates, the crews, who is in each and the list to take back, and invites and disables crew members.
  - **An admin** is an organizer who also gives out roles, can demote or disable another admin, and can delete the whole festival to start over.

## Other rules

### Routes
- Each crew has one start, and each job has its own way in from there and its own way back. The start and the zone of each reachable job are on the wristband.
- A zone counts once toward a crew's score, however often it's crossed, and for however many jobs. So a crew may be sent out by a longer way, through zones that it needs anyhow.
- Of routes that add the same score, a job gets the one that adds the fewest zones to the wristband that the crew wears, then to that job's own last route, and then the one with the fewest zones. Each count leaves out the zones of the jobs before it. Within its zones and theirs, each way takes the fewest gates.
- A job that's moved to another zone keeps its last route. It counts as moved if it takes the place in the list of one that the same edit removes. Any other new job has no last route, and nor has an unreachable one.
- When a cheaper route opens, a crew is moved to it at once, even if that means swapping its wristband.
- An unreachable job is shown with its reason, without being chosen. A crew that can reach only some of its jobs is "Partly cut off", and its wristband is printed, handed out and swapped like any other.
- Of orders of jobs that tie for the lowest score, the one on offer is that whose first job stands earliest in today's list, then its second, and so on. The zones that it gains and loses are counted from today's routes, whatever the crew wears. The app never reorders jobs by itself.

### Closures
- The map's warnings, the forecasts, the record of activity and the advice go by job. A forecast names each job that would be lost, and says whether that cuts its crew off or only partly.
- Closing or opening a gate, a zone or the ticked gates, or editing a gate, is refused if it would by then lose other jobs than the organizer was shown, or cut off other crews. Renaming a crew or a zone, or reordering jobs, doesn't make them other ones. Closing or opening is also refused if someone else has switched or deleted that gate or zone, or any ticked gate, even if it has been switched back or would be left alone. The organizer is told, and can press again.
- Any number of gates can be ticked, and the Gates screen names them all. Ticks stay through searching, filtering, sorting, paging and a refusal, until they're cleared, the change is made or the organizer leaves the screen. A deleted gate loses its tick. A switched one keeps it, so pressing again can undo that switch.
- A switch stops holding up the ticked gates once that gate is unticked, and ticking it again counts as looking afresh. A deletion stops holding them up once no tick is left.
- The ticked gates get one forecast, which the organizer confirms, and crews go straight from their old routes to the new. A gate that's already as wanted is left alone. If they all are, that action isn't offered, and the server refuses it.

### Zones, gates and crews
- A crew's jobs are each in a different zone, and "Off limits to this crew" has to hold nothing but spaces when the crew is saved. Otherwise the form says what's wrong, and keeps all that was entered.
- Editing a crew gives no warning that a job will be unreachable. The crew's screen says so once the edit is saved.
- A gate that's on a route has to be closed before it's deleted. A zone can't be deleted while it has gates, or a crew starts or has a job there. Deleting it lifts any crew's bar on it, so a new zone of the same name is open to all.
- No two zones, gates or crews may have names that differ only in case, spacing, invisible characters or the form of a letter, such as "Main Stage" and "main  stage". The letters i, ı, I and İ count as one, U+2800 counts as a space, and letters of different alphabets differ even if they look alike. A name of nothing but spaces and invisible characters is refused as empty. An edit may always keep the name that's saved.
- A one-way gate's arrow points at the zone that it leads to. In the Gates table and a gate's panel it always points right, and each name reads in its own direction.
- No zone hides a gate's marker. On the organizers' map, a gate's name that has no room is shown when the gate is chosen or pointed at.
- The sample can only be loaded while there are no zones.

### Handing out and swapping
- Wristbands are handed out by crew, and not by person. Renaming a crew doesn't call for a swap.
- A wristband is to swap while a zone on it has a different name than was printed, unless the two are alike enough to count as duplicates. The notice gives both names, but a zone that the swap loses goes by its printed name alone.
- A zone's new name can't be saved until the form has said how many crews it would make swap. That counts only those whose wristband is current.
- A hand-out is refused if the wristband's zones, or a name on it, have changed in that way since the organizer looked. So is taking a better order, if the offer's order, score or zones have changed, or it has gone.

### Taking back
- A crew that's cut off and wears a wristband is on the list to take back, and its members are told to hand theirs in. If it gets a route first, the entry goes, and its wristband is current or to swap.
- A crew that's deleted while it wears one gets one entry, which stands for everyone who was in it.
- A person gets an entry, with the wristband that their crew wears, each time that they're disabled while in it or leave it. That includes being moved, invited again into another crew or none, or having their invitation withdrawn. Someone who's already disabled gets none for leaving, even if they were never listed.
- An entry for a person or a deleted crew stays as it was written. Meanwhile each crew member that it stands for is told to hand in their old wristband, and to collect the one that their screen shows, if any. That notice names no crew, zone or person. It replaces the usual one to collect a wristband, and their crew's notice to swap or hand in is shown as well. Organizers and admins get no such notice.
- "Mark as taken back" removes one entry, and a cut-off crew then counts as never having had a wristband. It's refused if the entry has changed or gone since the organizer looked, even if one like it has come back.
- A zone's panel names everyone on the list whose wristband opens it, and each crew whose wristband opens it though none of its routes goes there. Its count of wristbands is those, and the crews whose routes have the zone. Stewards go by names, so a wristband opens any zone that has one of its names today, as well as those that it was printed for.

### People and the record
- A person is in one crew at most. Adding them to another moves them.
- Inviting someone again before they've accepted replaces their name, role and crew with the new ones, even if that's no crew.
- An invitation's role is given by inviting or on the People screen. When the admin who last gave it is disabled or demoted, the invitation is withdrawn as if by hand, even if it has expired or been disabled.
- The record of activity has every change to the festival, including a better order that's taken and a wristband that's taken back, but not moves on the map or changes to people. Starting over is refused if the record has grown since the admin looked.
- The ticked gates get one entry, which names those that changed in the table's order. That ignores case and accents, and puts Gate 2 before Gate 10.
