# Reviews

## 2027-01-07, at 25d7142
I found one small bug. Nothing put a piece in two places, lost a record, or showed a courier a piece
that they had no trip for.

### What I tried
All of it was over HTTP, with the real server on Postgres.
- README.md's example. Leap seconds, the year 0, odd offsets, nulls, repeated fields, bad escapes,
  another list's `after`, and account names in several alphabets. Replaced and disabled codes.
- Couriers with an earlier loan, a diverted piece, two trips for one piece, and a retry after the
  piece's return.
- 3,200 random moves, corrections and forms, four at a time. Rooms and paged searches always agreed
  with the stays.
- 100 arrivals at once, 20 moves of one piece at once, one key sent ten times at once, and forms
  beside a stream of moves. A session, a retry and a page's `next` after the server was killed. A
  database with another time zone and date style.
- The largest form (1.3 s), and one for 200 pieces with 51 stays of the longest notes (2.7 s). Among
  a million stays, 23 searches and 24 rooms' lists, with their later pages (0.6 s at worst).

### Bugs
1. **A route that takes no body ignores one, and so can answer a different question.**
   - Input: after README.md's example,
     `api /pieces/1/location -X GET --json '{"at": "2020-02-01T00:00:00Z"}'`.
   - Right answer: 400 `unknown_name`, with `field` `at`. README.md says "A field that a route
     doesn't take, in its body or its query, gets 400 `unknown_name`".
   - What it did: 200 with East Hall, where the piece is now. On that day it was in the Vault.
   - Likewise, `GET /places/:id/contents` with `at` in its body lists today's pieces, and nothing in
     that reply says which instant it's for. `GET /moves` with `{"person": "nobody"}` lists
     everyone's moves. `DELETE /trips/:id` with `{"dry_run": true}` cancels the trip. `POST /logout`
     with `{"everywhere": true}` gets 204, and the other sessions go on. `/accounts/:id/enable` and
     `/reset` ignore a body too.

### For the owner to decide
NOTES.md or README.md allows each of these. I saw each happen, and it could hurt a user.
1. **A disabled registrar can act as a courier.** A registrar reset `cleo`, and was then disabled.
   Their code still set her password, and an arrival was then recorded in her name.
2. **A courier can see earlier loans of their piece.** With a trip from 2020, a borrower's contents
   at 2011-06-01 showed the piece's 2011 loan there, with both of its dates.
3. **A trip outlasts a piece that never reaches the borrower.** One went to another borrower, and
   then home to a gallery. Its courier was still told its room, and could record its arrival, which
   took it out of that room. A registrar has to cancel such a trip.
4. **So does a trip that starts at the instant when its piece leaves the borrower,** as a trip home
   might. With the trip's start and the return both at 2020-03-01T00:00:00Z, the courier saw the
   piece in storage, and could move it back to the borrower.
5. **A search of a room can miss a departure.** A piece left on March 1, for no known place. The
   room's moves from February 1 to April 1 were empty, even once it had arrived elsewhere on June 1.
6. **Texts that look the same can differ.** An accession number with a zero-width space at its end
   made a second piece, so one work could have two histories. `person=Émile` didn't find an Émile
   whose accent was a separate mark, and `IŞIK` didn't find Işık.
7. **A very long history can get 500.** Adding 700 stays to a piece with 38,500 did. A move and a
   smaller correction still worked.

The open question in NOTES.md, on whether a courier should see all that's at a borrower, still stands.
