// The festival's grounds: its zones, and the gates between them.

// A form shows the message that follows each `where`.
pub type Name = Text
  where not it.is_blank() and it.char_count() <= 40, "Enter a name of up to 40 characters."

// How much it matters who gets into a zone. Anyone might be let into one that scores 0.
pub type Score = Int where 0 <= it <= 10, "Choose a score from 0 to 10."

pub type ZoneId = Int

// The work of finding a route grows with the cube of this.
pub const max_zones = 60

pub data Zone { name: Name, score: Score, is_off_limits: Bool = false }
