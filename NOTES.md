# Notes

## Open questions
- **Should a late move cut an earlier stay short by itself?** It doesn't. A move that's dated
  before the piece's last one is refused, and a registrar enters it as a correction that says what
  happens to the stays around it. The service never guesses where a piece went afterward.
- **What may a courier do?** The spec only says that they sign in while they travel. Here a
  registrar gives a courier a trip: one piece, one borrower and a span of time. During it they can
  ask where that piece is, and record its move to that borrower. A registrar records its return.

## Rules that must always hold
1. No piece is ever in two places at once.
2. A move or a correction that's refused leaves the history as it was.
3. Asking where a piece was gives the one stay that contains that instant, or says that none is
   known. A room's list for that instant agrees.
4. Recording a move never changes where a piece was before that move.
5. The past changes only by a registrar's correction, and what it replaced is kept.
6. Nobody sees anything without signing in, and a courier reaches only the pieces that they're
   traveling with.
