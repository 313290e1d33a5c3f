# Notes

## Rules that must always hold
1. No piece is ever in two places at once.
2. A move or a correction that's refused leaves the history as it was.
3. Asking where a piece was gives the one stay that contains that instant, or says that none is
   known. A place's list for that instant agrees. A registrar's list has every piece that was there,
   whether or not they're on a trip, and a courier's has only those of them that are their own.
4. Recording a move never changes where a piece was before that move.
5. A recorded move changes only by a registrar's correction, and what that replaced is kept.
6. Nobody sees anything without signing in, and a courier reaches only the pieces that they're
   traveling with.
7. Once a piece has left a trip's borrower, or has come home from any borrower during the trip, that
   trip lets its courier neither see it nor move it, even by an arrival sent at the same moment.
8. No request is carried out with a field of its query or its body ignored. The health check is the
   exception.
9. There's always an admin who isn't disabled, once the first has been added.
10. A form never removes a recorded move, or changes its time, place, names or note. It changes where
    a piece was only during its new stay in the form's place.
11. A form is entered for all of its pieces or for none, even if the server stops partway.
12. No two new pieces have accession numbers that differ only by invisible characters.

## Other rules

### Histories
- A move, a correction or a form can't have a time in the future, by the server's clock. A question
  about the future gets the piece's open stay, as the last place known.
- A move that's refused as `before_last_move` names the piece's latest stay, whatever its date was.
  A registrar enters it as a form, or as a correction that says what happens to the stays around it.
- A correction may leave a gap, during which no place is known. Removing a stay doesn't lengthen
  its neighbors.
- Stays are never joined, even two that meet in one place, since a form may belong between them.
  Each counts as a move.
- `moved_by` is free text, since a handler may have no account, and defaults to the caller's name.
  `recorded_by` is the account that first entered the stay, and no correction changes it.
- No other program writes to the database. One that did could change a stay and leave no record.

### Pieces and places
- Pieces and places are never changed, merged or deleted. Accession numbers and places' names are
  unique, and are compared exactly.
- The rule for new accession numbers and place names isn't applied to stored ones, or to a form's.
  So a stored one that breaks it works as any other, and doesn't stop its plain twin from being
  added, and even a blank number on a form is looked up.

### Searches
- A search by place finds moves into it, and those out of it, even across a gap. If a piece left and
  hasn't arrived anywhere since, there's no move to find yet.
- A search by person finds part of `moved_by` or `recorded_by`, ignoring case in any alphabet, by
  Unicode's simple case folding. So σ finds ς, but ss doesn't find ß, and i finds neither İ nor ı.
  Accents count, and one that's typed as a separate mark differs from a ready-made letter.
- A search's order, `since` and `before` go by `at`. `since` includes its instant, and `before`
  doesn't.

### Couriers
- A trip is for one piece, one borrower and a span of time. Its courier, who may be a registrar, can
  use it only during that span, and can't date an arrival before it. A registrar records the return.
- A trip ends early only when a stay at a borrower ends later than the trip's start. At the trip's
  own borrower that's enough, unless another stay there follows with no gap. At any other, the piece
  has to have a next stay, even across a gap, that isn't at a borrower. This goes by the history as
  it stands, so a correction or a form can end a trip or reopen it.
- A courier's list has each piece for which they have a trip under way now, even a trip to another
  borrower. `at` never chooses the trips. So a piece whose trip is over is left out for every `at`,
  and one whose trip is under way is listed for an earlier loan to that borrower too.
- Nothing else tells a courier where their piece was before, or where another is. They can tell
  roughly how many stays and trips there are, from their ids.

### Accounts
- Accounts are never renamed, merged or deleted. A name has at most 64 bytes. A password needs 8
  characters, and can't be a common one.
- Another admin is added by starting the server with a new `ADMIN_NAME` and `ADMIN_PASSWORD`.
  Starting it with a disabled admin's name doesn't enable them.
- If two admins disable each other at once, one succeeds and the other gets 401.
- A code works once, within seven days. No mail is sent, so whoever adds or resets an account sees
  its code, and could use it to sign in as that person. Disabling someone doesn't end the codes that
  they gave out, so reset those accounts too.
- A session ends after seven days, or twelve hours without a request. An account has at most 20,
  and another sign-in ends the one that was least recently used.

### Refusals
- A request gets the first of these refusals that applies:
  1. 401 for a stranger.
  2. 403 for a courier, if the route is for registrars, or lists a place that they have no trip
     under way to, even one whose id isn't a number.
  3. 400 for its query's first unknown field.
  4. 413 for a body that's too large, or else 400 for one that its route doesn't take. A body that's
     only white space isn't empty.
  5. Those that depend on its values, or on what's stored. A form's 400s come before its 409, in
     this order: its accession numbers and other texts, a place that doesn't exist, a time in the
     future, and an `until` that isn't after `at`.
- A text with a NUL gets 400. In a move, an arrival, a correction or a form, that names the field, as
  in `add[0].note`, and comes before any 409 of the history's.
- A blank `at` is refused, as a blank filter is, but a blank `after` is the first page. Blank means
  empty, so a space is searched for like any other text.
- A retry with an `Idempotency-Key` gets 409 `already_done`, and not the first reply, if that was
  over 1 MiB, its stay has been removed, or its courier has lost the trip. A form's reply can be that
  large if it has 200 pieces and a long note.

### Sizes and speed
- A request's body has at most 64 KiB, but a form's may have 2 MiB, so that 200 of the longest
  accession numbers fit.
- A note has at most 4,000 characters. An accession number, a title, a reason or the name of a place
  or a mover has 500. Times are in the years 0 to 9999, and are kept to the microsecond.
- With a million stays, a search takes under a second. A form of 200 pieces, each with 50 stays,
  takes under three.
- A change loads all of its piece's stays, and gets 500 if that's too much work. That can happen from
  about 35,000 stays, or if a correction names some 20 MB of notes. A form loads those of all its
  pieces.
