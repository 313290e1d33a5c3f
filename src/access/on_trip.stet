part of access

// The courier of the trip in the path, while it's under way. Anyone else gets 404.
pub check OnTrip { pub readonly trip: Trip }

pub data TripInPath { id: Int }

pub OnTrip is verbs.Caller<Text> {
  checks = ["on_trip"]

  fn admit(take by: http.SignedIn<Text>, given: TripInPath, edit tx: Tx) -> OnTrip {
    OnTrip { trip: error.found(tx.find<Trip>(trips_under_way(by), given.id)) }
  }
}

pub fn OnTrip.stays(self) -> sql.Rows<Stays> {
  Stays.rows().read_only().where("piece_id = {@trip.piece_id}")
}

// For the name of the place where their piece is.
pub fn OnTrip.places(self) -> sql.Rows<Places> { Places.rows().read_only() }
