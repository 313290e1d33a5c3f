# Notes

## Open questions
- **Should a late move cut an earlier stay short by itself?** It doesn't. A move that's dated
  before the piece's last one is refused, and a registrar enters it as a correction that says what
  happens to the stays around it. The service never guesses where a piece went afterward.
- **What may a courier do?** The spec only says that they sign in while they travel. Here a
  registrar gives a courier a trip: one piece, one borrower and a span of time. During it they can
  ask where that piece is, and record its move to that borrower. A registrar records its return.

## Rules that must always hold
1. No piece is ever in two places at once.
2. A move or a correction that's refused leaves the history as it was.
3. Asking where a piece was gives the one stay that contains that instant, or says that none is
   known. A room's list for that instant agrees.
4. Recording a move never changes where a piece was before that move.
5. A recorded move changes only by a registrar's correction, and what that replaced is kept.
6. Nobody sees anything without signing in, and a courier reaches only the pieces that they're
   traveling with.

## Other rules
- A move or a correction can't have a time in the future, by the server's clock.
- A question about the future gets the piece's open stay, as the last place known.
- A correction may leave a gap, during which no place is known. Removing a stay doesn't lengthen
  its neighbors.
- `moved_by` is free text, since a handler may have no account, and defaults to the caller's name.
  `recorded_by` is the account that first entered the stay, and no correction changes it.
- A search by place finds moves into it and out of it. One by person finds part of `moved_by` or
  `recorded_by`, ignoring the case of A to Z only. `since` includes its instant, and `before` doesn't.
- A courier can't date an arrival before the start of their trip. A registrar can be a courier too.
- A move that's refused as `before_last_move` names the piece's latest stay, whatever its date was.
- A retry with an `Idempotency-Key` gets 409 `already_done`, and not the first reply, if that was
  over 1 MiB, its stay has been removed, or its courier has lost the trip.
- Pieces, places and accounts are never renamed or deleted. Accession numbers and places' names
  are unique, and are compared exactly.
- People manage only accounts of a lower role. Another admin is added by starting the server with a
  new `ADMIN_NAME` and `ADMIN_PASSWORD`.
- A code works once, within seven days. No mail is sent, so whoever adds or resets an account sees
  its code, and could use it to sign in as that person.
- A session ends after seven days, or twelve hours without a request. An account has at most 20,
  and another sign-in ends the one that was least recently used.
- An account's name has at most 64 bytes. A password needs 8 characters, and can't be a common one.
- A request's body has at most 64 KiB, any other name, a title or a reason 500 characters, and a
  note 4,000. Times are in the years 0 to 9999, and are kept to the microsecond.
