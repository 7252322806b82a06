# Notes

## Open questions
- **Should someone who is disabled, but was never listed, get an entry when they leave?** They don't, as nobody who's already disabled does. That's right if they were disabled before their crew's hand-out. But the app doesn't know of anyone who left, or whose crew was deleted, before there was a list, nor whether someone who was disabled by then had a wristband. Those have to be collected by hand.
- **Which zones does a wristband open after a rename?** Stewards go by names, so a zone's panel counts any wristband that has its name today. To be safe, it also counts one that was printed for it under an earlier name.

## Rules that must always hold
- A wristband lists exactly the zones on the crew's route in and out. One that's shown as current names exactly those zones, as they're called today.
- Until an admin starts over, every wristband that's out is shown as current, to swap or to take back.
- Only organizers see or change the list of wristbands to take back.
- A crew has a route, or is told that it's cut off. It's only cut off if there's really no way in and back out.
- No route uses a closed gate, goes the wrong way through a one-way gate, or enters a zone that's off limits to that crew.
- No other route has a lower total score.
- Only organizers change gates, zones and crews, or say who is in a crew.
- A crew member sees only their own crew's wristband and route. Someone who isn't in a crew sees none.
- An organizer sees who will be cut off before a gate closes, or is made one-way, turned or moved.

Who may do what:
- **A visitor** can sign in or create an account, and nothing else.
- **A crew member** sees their crew's wristband and route, and changes nothing but their password.
- **An organizer** sees and changes the whole festival, and invites and disables crew members.
- **An admin** is an organizer who also gives out roles, can demote or disable another admin, and can delete the whole festival to start over.

## Other rules
- A score is a whole number from 0 to 10.
- A zone counts once toward a route's score, however often it's crossed. So a crew may be sent out by a longer way, through zones that it needs anyhow.
- A zone can be off limits to everyone, or to one crew.
- Each crew has its own start, which it goes back to. That zone and the one where it works are on its wristband, and count toward the score.
- A crew isn't added or saved while "Off limits to this crew" holds anything but spaces. The box says to pick a zone or clear it, and all that was entered stays.
- Editing a crew gives no warning that it will be cut off. The edit is saved, and the crew's screen then says so at once.
- Of routes with the same score, a crew gets the one that adds the fewest zones to the wristband that it wears, then to its last route, and then the one with the fewest zones. Within those zones, each way takes the fewest gates. A crew that's cut off has no last route.
- When a cheaper route opens, a crew is moved to it at once, even if that means swapping its wristband.
- Closing or opening a gate or a zone is refused if someone else has switched it meanwhile, or if it would cut off different crews than the organizer was shown. They can press again. A crew that has only been renamed counts as the same crew.
- Editing a gate warns of who it would cut off, and is refused in the same way if that has changed.
- A gate that's on a route has to be closed before it's deleted. A zone can't be deleted while it has gates, or a crew starts or works there. Deleting it lifts any crew's bar on it, so a new zone of the same name is open to all.
- A crew has one job, and a person is in one crew at most. Adding them to another moves them.
- A crew sees only the zones and gates of its own route, and not the rest of the site.
- Wristbands are handed out by crew, and not by person. Renaming a crew doesn't call for a swap.
- A wristband is to swap while a zone on it has a different name than was printed, unless the two are alike enough to count as duplicates. The notice gives both names. A zone that the swap loses goes by its printed name alone, since a crew sees only its own route.
- A zone's new name can't be saved until the form has said how many crews it would make swap. That counts those whose wristband is current, and not those that have to swap already.
- A hand-out is refused if the wristband's zones have changed since the organizer looked, or a name on it has changed in that way.
- A crew that's cut off and wears a wristband is on the list to take back, and its members are told to hand theirs in. If it gets a route first, the entry goes, and its wristband is current or to swap.
- A crew that's deleted while it wears one gets one entry, and its people get none.
- A person gets an entry, with the wristband that their crew wears, each time that they're disabled while in it, or leave it in any other way. That includes being moved, invited again into another crew or none, or having their invitation withdrawn. Someone who's already disabled gets none for leaving.
- An entry for a person or a deleted crew stays as it was written until it's marked, or an admin starts over.
- "Mark as taken back" removes one entry, and goes in the record of activity. A cut-off crew then counts as never having had a wristband. It's refused if the entry has changed or gone since the organizer looked, even if one like it has come back.
- A zone's panel names everyone on the list whose wristband opens it, and each crew whose wristband opens it though its route doesn't go there. Its count of wristbands is those, and the crews whose route has the zone.
- No two zones, gates or crews may have names that differ only in case, spacing, invisible characters or the form of a letter, such as "Main Stage" and "main  stage". Letters of different alphabets count as different, even if they look alike.
- Inviting someone again before they've accepted replaces their name, role and crew with the new ones, even if that's no crew.
- Anyone can create an account, with a code that's mailed to them.
- The sample can only be loaded while there are no zones.
- The record of activity leaves out moves on the map, and changes to people. Starting over is refused if the record has grown since the admin looked, so those two don't hold it up.
