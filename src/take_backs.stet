// The wristbands that should no longer be worn.
import ./crew { Printed }

pub type Reason = cut_off | crew_deleted | left_crew | disabled

// Whoever wears it is a crew, or else a person who was in `crew`. The names are as they were when
// it was listed, since it may outlast any of them.
pub data TakeBack { wearer_id: Text, wearer: Text, crew: Text, reason: Reason, zones: List<Printed> }
