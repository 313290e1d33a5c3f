# Reviews

## 2027-01-07, at 25d7142
I found one small bug. Nothing put a piece in two places, lost a record, or showed a courier a piece
that they had no trip for.

### What I tried
All of it was over HTTP, with the real server on Postgres.
- README.md's example. Leap seconds, the year 0, odd offsets, nulls, repeated fields, bad escapes,
  another list's `after`, and account names in several alphabets. Replaced and disabled codes.
- Couriers with an earlier loan, a diverted piece, two trips for one piece, and a retry after the
  piece's return.
- 3,200 random moves, corrections and forms, four at a time. Rooms and paged searches always agreed
  with the stays.
- 100 arrivals at once, 20 moves of one piece at once, one key sent ten times at once, and forms
  beside a stream of moves. A session, a retry and a page's `next` after the server was killed. A
  database with another time zone and date style.
- The largest form (1.3 s), and one for 200 pieces with 51 stays of the longest notes (2.7 s). Among
  a million stays, 23 searches and 24 rooms' lists, with their later pages (0.6 s at worst).

### Bugs
1. **A route that takes no body ignores one, and so can answer a different question.**
   - Input: after README.md's example,
     `api /pieces/1/location -X GET --json '{"at": "2020-02-01T00:00:00Z"}'`.
   - Right answer: 400 `unknown_name`, with `field` `at`. README.md says "A field that a route
     doesn't take, in its body or its query, gets 400 `unknown_name`".
   - What it did: 200 with East Hall, where the piece is now. On that day it was in the Vault.
   - Likewise, `GET /places/:id/contents` with `at` in its body lists today's pieces, and nothing in
     that reply says which instant it's for. `GET /moves` with `{"person": "nobody"}` lists
     everyone's moves. `DELETE /trips/:id` with `{"dry_run": true}` cancels the trip. `POST /logout`
     with `{"everywhere": true}` gets 204, and the other sessions go on. `/accounts/:id/enable` and
     `/reset` ignore a body too.

### For the owner to decide
NOTES.md or README.md allows each of these. I saw each happen, and it could hurt a user.
1. **A disabled registrar can act as a courier.** A registrar reset `cleo`, and was then disabled.
   Their code still set her password, and an arrival was then recorded in her name.
2. **A courier can see earlier loans of their piece.** With a trip from 2020, a borrower's contents
   at 2011-06-01 showed the piece's 2011 loan there, with both of its dates.
3. **A trip outlasts a piece that never reaches the borrower.** One went to another borrower, and
   then home to a gallery. Its courier was still told its room, and could record its arrival, which
   took it out of that room. A registrar has to cancel such a trip.
4. **So does a trip that starts at the instant when its piece leaves the borrower,** as a trip home
   might. With the trip's start and the return both at 2020-03-01T00:00:00Z, the courier saw the
   piece in storage, and could move it back to the borrower.
5. **A search of a room can miss a departure.** A piece left on March 1, for no known place. The
   room's moves from February 1 to April 1 were empty, even once it had arrived elsewhere on June 1.
6. **Texts that look the same can differ.** An accession number with a zero-width space at its end
   made a second piece, so one work could have two histories. `person=Émile` didn't find an Émile
   whose accent was a separate mark, and `IŞIK` didn't find Işık.
7. **A very long history can get 500.** Adding 700 stays to a piece with 38,500 did. A move and a
   smaller correction still worked.

The open question in NOTES.md, on whether a courier should see all that's at a borrower, still stands.

## 2027-01-07, a second look, at ab7efd5
The code is as it was for the review above, so its bug and its gaps still stand. I looked where it
didn't, and found one more bug, which does no harm. Nothing put a piece in two places, lost a
record, or made a change twice.

### What I tried
All of it was over HTTP, with the built server on Postgres.
- 240 moves, corrections and forms from four desks, with the database's connection cut 234 times,
  often at a commit. Each was retried with its key, and was made exactly once. Then a dump and a
  restore, after which searches agreed and a form could be entered.
- One key used for another piece, by another person and in a new session. A key after a refusal, a
  removal, a canceled trip and a piece's return.
- On two servers, 1,800 moves with no `at`, up to eight at once for one piece, and up to 16 forms at
  once for different pieces. All succeeded. With eight desks sending forms of 200 pieces, the
  slowest took 6.6 s. A form for 200 pieces with 400 stays each took 0.6 s.
- Among a million stays with notes, 504 combinations of a search's filters, and repeats of searches
  and rooms' lists. Then a million pieces that arrived at one instant, nearly all in one room, with
  Cyrillic names. The slowest question took 0.6 s.
- Taking over an invited account by a name that's like it, an admin disabling themselves by another
  spelling of their id, a courier's name as `ADMIN_NAME`, and very short and long passwords.
- Odd paths, queries and limits, `HEAD`, times finer than a microsecond, 1582 and the last instant of
  9999, searches for 500 different letters, and the longest notes made of control characters.

I didn't try a database whose encoding isn't UTF-8, since the development role can't create one.

### Bugs
1. **A form with a NUL in its text can get 409, and not 400.** Nothing is saved either way.
   - Input: after README.md's example, `api /forms --json '{"reason": "a\u0000",
     "accession_numbers": ["1921.4"], "place_id": 1, "at": "2020-01-04T00:00:00Z"}'`.
   - Right answer: 400. NOTES.md says "A text with a NUL gets 400", and "A form's 400s come before
     its 409".
   - What it did: 409 `form_refused`, with `already_there`. A NUL in `note` does the same. The 400
     comes only once the form fits.

### For the owner to decide
I saw each of these happen. None breaks a rule, but each could hurt a user.
1. **Deployed as README.md says, a stranger can keep someone from signing in.** It says to put the
   server behind TLS and set `HOSTS`, and then all callers count as one. After 31 wrong passwords for
   `cleo` from one forwarded address, her right one from another got 429, three times of three.
   With `STET_BEHIND_PROXY=https` she got in. The server's log asks for that, but README.md doesn't.
2. **Correcting a finished loan can give its courier the piece again.** A piece went to a borrower
   and came home, which ended the trip before its `ends_at`. A correction then changed that stay to
   another borrower, and the courier was told that the piece is in the Vault, and since when.
3. **A day away in the middle of a loan ends the trip.** A form put a piece in the lab for a day,
   and then back at its borrower. Its courier, who had no other trip, got 403 for the borrower's
   contents and 404 for the trip, though the piece was there.
4. **Removing a mistaken move leaves the piece in no known place,** from then until now. The stay
   before it stays ended, and the reply doesn't show that. The cure is to amend that stay with a
   `left_at` of null, which README.md doesn't mention.
5. **A place of the wrong kind can't be mended.** A borrower that was added as a `gallery` can have
   no trips, and its name can't be used again.
6. **A restore brings back the sessions that were in the backup.** A token from before the dump still
   worked, so one that was ended after it would too. `stet doc SQL-OPERATIONS.backups` has the step
   that ends them, and README.md says nothing about backups.
