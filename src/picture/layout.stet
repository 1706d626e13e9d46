// How large the picture's panels are, in its own units.
import ./shopfront

pub const panel_height = 450
pub const stop_width = 240  // The tram stop, to the left of No. 1.
pub const min_lots = 5

pub fn width_of(lot_count: Size) -> Int { stop_width + lot_count * shopfront.width + 20 }
