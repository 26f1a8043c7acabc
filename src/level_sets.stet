// Sets of one feature's levels, which the searches narrow down.

// A bit for each level.
pub type LevelSet = u16

pub fn bit(level: u8) -> LevelSet { u16(1) << level }

pub fn all_of(level_count: Int) -> LevelSet { u16((1 << level_count) - 1) }
