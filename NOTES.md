# Notes

## Rules that must always hold
1. No piece is ever in two places at once.
2. A move or a correction that's refused leaves the history as it was.
3. Asking where a piece was gives the one stay that contains that instant, or says that none is
   known. A room's list for that instant agrees, though a courier's has only their own pieces.
4. Recording a move never changes where a piece was before that move.
5. A recorded move changes only by a registrar's correction, and what that replaced is kept.
6. Nobody sees anything without signing in, and a courier reaches only the pieces that they're
   traveling with.
7. Once a piece has left a trip's borrower, or has come home from any borrower during the trip, that
   trip lets its courier neither see it nor move it, even by an arrival sent at the same moment.
8. No request is carried out with a field of its query or its body ignored. The health check is the
   exception.
9. There's always an admin who isn't disabled, once the first has been added.
10. A form never removes a recorded move, or changes its time, place, names or note. It changes where
    a piece was only during its new stay in the form's place.
11. A form is entered for all of its pieces or for none, even if the server stops partway.
12. A piece on a courier's list was at that borrower at the instant that they asked about.
13. A registrar gets the same list of a place's contents whether or not they're on a trip.
14. No two new pieces have accession numbers that differ only by invisible characters.

## Other rules
- A move, a correction or a form can't have a time in the future, by the server's clock.
- A move that's dated before the piece's last one is refused. A registrar enters it as a form, or as
  a correction that says what happens to the stays around it.
- A form never joins stays, even two that then meet in one place, since another form may belong
  between them.
- A form's 400s come before its 409, in this order: its accession numbers and other texts, a place
  that doesn't exist, a time in the future, and an `until` that isn't after `at`.
- Forms and other changes that are sent at once act as if they took turns, whatever order the pieces
  are listed in.
- A form of 200 pieces, each with 50 stays, takes under three seconds.
- A question about the future gets the piece's open stay, as the last place known.
- A correction may leave a gap, during which no place is known. Removing a stay doesn't lengthen
  its neighbors.
- `moved_by` is free text, since a handler may have no account, and defaults to the caller's name.
  `recorded_by` is the account that first entered the stay, and no correction changes it.
- A search by place finds moves into it, and those out of it, even across a gap. If a piece left and
  hasn't arrived anywhere since, there's no move to find yet.
- A search by person finds part of `moved_by` or `recorded_by`, ignoring case in any alphabet, by
  Unicode's simple case folding. So σ finds ς, but ss doesn't find ß, and i finds neither İ nor ı.
  Accents count, and one that's typed as a separate mark differs from a ready-made letter.
- A search's order, `since` and `before` go by `at`. `since` includes its instant, and `before`
  doesn't.
- With a million stays, a search takes under a second.
- Each stay counts as a move, even one that a correction puts right after another in the same place.
- A trip is for one piece, one borrower and a span of time. During it, its courier can ask where the
  piece is, record its move to that borrower and list that borrower's contents, and no more. A
  registrar records its return.
- A courier's list has each piece for which they have a trip under way now, even a trip to another
  borrower. `at` never chooses the trips. So a piece whose trip is over is left out for every `at`,
  and one whose trip is under way is listed for an earlier loan to that borrower too.
- A trip is over at `ends_at`, or once its piece has left the borrower, for another place or for
  none known, later than the trip's start. Two stays at the borrower with no gap between them aren't
  a leaving.
- A trip is also over once its piece has come home: it left any borrower later than the trip's start,
  and its next stay, even across a gap, isn't at a borrower. Leaving another borrower for a borrower,
  or with no later stay, ends nothing.
- A trip's end goes by the history as it stands, so a correction or a form can end it or reopen it.
- A courier can't date an arrival before the start of their trip. A registrar can be a courier too.
- A courier can tell roughly how many stays and trips there are, from their ids.
- A query's unknown field is refused after a stranger's 401 and a 403 for a route that's for
  registrars, and before anything is looked up. If there are several, the first is named.
- A body that its route doesn't take is refused just after that. One that's only white space isn't
  empty, and one that's over 64 KiB gets 413.
- A courier with no trip under way to a place gets 403 for its contents, whatever fields are in the
  query or the body, and even if the place's id isn't a number.
- A blank filter of `/moves` or `/pieces` is refused, as is a blank `at`. Blank means empty, so a
  space is searched for like any other text. A blank `after` is the first page.
- A move that's refused as `before_last_move` names the piece's latest stay, whatever its date was.
- A retry with an `Idempotency-Key` gets 409 `already_done`, and not the first reply, if that was
  over 1 MiB, its stay has been removed, or its courier has lost the trip. A form's reply can be that
  large if it has 200 pieces and a long note.
- Pieces, places and accounts are never renamed, merged or deleted. Accession numbers and places'
  names are unique, and are compared exactly.
- A stored accession number or place name that would now be refused works as any other, on forms
  too, and doesn't stop its plain twin from being added.
- People manage only accounts of a lower role, except that an admin may disable and enable another
  admin. If two disable each other at once, one succeeds and the other gets 401.
- Another admin is added by starting the server with a new `ADMIN_NAME` and `ADMIN_PASSWORD`.
  Starting it with a disabled admin's name doesn't enable them.
- A code works once, within seven days. No mail is sent, so whoever adds or resets an account sees
  its code, and could use it to sign in as that person.
- Disabling someone doesn't end the codes that they gave out, so reset those accounts too.
- A session ends after seven days, or twelve hours without a request. An account has at most 20,
  and another sign-in ends the one that was least recently used.
- An account's name has at most 64 bytes. A password needs 8 characters, and can't be a common one.
- A request's body has at most 64 KiB, any other name, a title or a reason 500 characters, and a
  note 4,000. Times are in the years 0 to 9999, and are kept to the microsecond.
- A form's body may have 2 MiB, so that 200 of the longest accession numbers fit.
- A text with a NUL gets 400. In a move, an arrival, a correction or a form, that names the field, as
  in `add[0].note`, and comes before any 409 of the history's.
- An accession number on a form, if it has no NUL, is looked up as it is, even a blank one.
- A change loads all of its piece's stays, and gets 500 if that's too much work. That can happen from
  about 35,000 stays, or if a correction names some 20 MB of notes. A form loads those of all its
  pieces.
- No other program writes to the database. One that did could change a stay and leave no record.
