// A report names several things by number. Each has its own type, so that they can't be mixed up.
import json { Json }
import sql { Row }

pub type BoatId = distinct Int
pub BoatId is Json, Row

pub type FishId = distinct Int
pub FishId is Json, Row

pub type FisherId = distinct Int
pub FisherId is Json, Row

pub type GroundId = distinct Int
pub GroundId is Json, Row

pub type ReportId = distinct Int
pub ReportId is Json, Row

pub type TripId = distinct Int
pub TripId is Json, Row
