// When a trip is over. That goes by the history as it stands, so a correction can end a trip or
// reopen it.
import sql { Row }
import ./access { Places, Stays }
import ./places
import ./trip_view { Trip }

// The end of a stay, and what the piece did next.
data StayEnd is Row {
  piece_id: Int,
  place_id: Int,
  left_at: Moment?,

  // The piece went to another place, or to none that's known. It didn't if its next stay begins
  // there and then, as when a correction splits a stay in two.
  has_left: Bool,

  // The stay was at a borrower, and the next one, even across a gap, isn't. A piece with no next
  // stay hasn't come home.
  has_come_home: Bool,
}

fn stay_ends(stays: sql.Rows<Stays>, borrowers: sql.Rows<Places>) -> sql.Rows<StayEnd> {
  """
    select stay.piece_id, stay.place_id, stay.left_at,
      (next.place_id, next.arrived_at) is distinct from (stay.place_id, stay.left_at) as has_left,
      stay.place_id in (select id from {borrowers}) and next.place_id is not null
        and next.place_id not in (select id from {borrowers}) as has_come_home
    from {stays} stay
    left join lateral (
      select place_id, arrived_at from {stays} later
      where later.piece_id = stay.piece_id and later.arrived_at >= stay.left_at
      order by later.arrived_at limit 1) next on true
    where stay.left_at is not null
    """
}

// Narrows the trips to those that are under way or still to come. A trip is over at `ends_at`, or
// once its piece, later than the trip's start, has left the trip's borrower or come home from any.
pub fn not_over(
  trips: sql.Rows<Trip>,
  stays: sql.Rows<Stays>,
  every_place: sql.Rows<Places>,
) -> sql.Rows<Trip> {
  // `offset 0` has Postgres look at each trip's own stays. Given thousands of trips, it would
  // otherwise compare each with every piece's.
  """
    select * from {trips} trip
    where ends_at > {Clock.now()} and not exists (
      select from {stay_ends(stays, places.borrowers_among(every_place))} ended
      where ended.piece_id = trip.piece_id and ended.left_at > trip.starts_at
        and (ended.has_come_home or (ended.place_id = trip.place_id and ended.has_left))
      offset 0)
    """
}
