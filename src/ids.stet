// A report names several things by number. Each has its own type, so that they can't be mixed up.

pub type FishId = distinct Int
pub type FisherId = distinct Int
pub type GroundId = distinct Int
pub type ReportId = distinct Int
