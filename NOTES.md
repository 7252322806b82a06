# Notes

## Open questions
- **Does a zone count twice if a crew crosses it on the way in and on the way out?** The brief says "lowest total score". We count each zone once, since a wristband opens a zone however often it's crossed. So a crew may be sent out by a longer way, through zones that it needs anyhow.
- **Is a zone off limits to everyone, or to one crew?** The brief doesn't say, so organizers can do both.
- **Where does a route begin?** Each crew has a zone that it starts from and goes back to, such as the crew campsite. That zone and the one where it works are on its wristband, and count toward the score.

## Rules that must always hold
- A wristband lists exactly the zones on the crew's route in and out.
- A crew has a route, or is told that it's cut off. It's only cut off if there's really no way in and back out.
- No route uses a closed gate, goes the wrong way through a one-way gate, or enters a zone that's off limits to that crew.
- No other route has a lower total score.
- Only organizers change gates, zones and crews, or say who is in a crew.
- A crew member sees only their own crew's wristband and route. Someone who isn't in a crew sees none.
- An organizer sees who will be cut off before a gate closes.

## Who may do what
- **A visitor** can sign in or create an account, and nothing else.
- **A crew member** sees their crew's wristband and route, and changes nothing but their password.
- **An organizer** sees and changes the whole festival, and invites and disables crew members.
- **An admin** is an organizer who also gives out roles.
