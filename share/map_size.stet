// The size of the festival's map, and of a zone on it, in the map's own units.
pub const map_width = 1200
pub const map_height = 760
pub const zone_width = 150
pub const zone_height = 62
