// A report names several things by number. Each has its own type, so that they can't be mixed up.
import json { Json }
import sql { Row }

pub type FishId = distinct Int
pub FishId is Json, Row

pub type FisherId = distinct Int
pub type GroundId = distinct Int
pub type ReportId = distinct Int
