// How much of the surface an amount of oil covers.
import math { pi }

pub const area_per_unit = 100.0

// A scrap of this much is too small to tear off as a drop, or to be missed if it's snipped away.
pub const scrap_area = 3.0 * area_per_unit

pub fn area_of(oil: Int) -> F64 { F64(oil) * area_per_unit }

pub fn radius_of(oil: Int) -> F64 { (area_of(oil) / pi).sqrt() }
