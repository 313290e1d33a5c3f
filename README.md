# Artwork Location History

An HTTP service on Postgres. Staff record each move of a gallery's pieces between rooms, storage, the lab and loans, and correct the past when a form turns up late. It answers where a piece was, and what was in a room, at any instant. Any number of copies can share the database.

## Running it
Build it with `stet build`, which writes tmp/main. It needs Postgres 14 or later, and makes its own tables. The first start on an earlier version's database indexes its moves, which takes about ten seconds for a million. Stop the earlier version first.

    ADMIN_NAME=admin ADMIN_PASSWORD='choose a long secret' kit/bin/with-database tmp/main

That uses a development database. For a real one, set `DATABASE_URL` and run the program by itself. It listens on `HOST` and `PORT`, which default to 127.0.0.1 and 8080. An admin is added only the first time that it starts with that name.

    TOKEN=$(curl -s 127.0.0.1:8080/login --json '{"name": "admin", "password": "choose a long secret"}' | sed 's/.*"token":"\([^"]*\)".*/\1/')
    api() { route=$1; shift; curl -s "127.0.0.1:8080$route" -H "Authorization: Bearer $TOKEN" "$@"; echo; }

    api /places --json '{"name": "Vault", "kind": "storage"}'
    api /places --json '{"name": "East Hall", "kind": "gallery"}'
    api /pieces --json '{"accession_number": "1921.4", "title": "Harbor at Dusk"}'
    api /pieces/1/moves --json '{"place_id": 1, "at": "2020-01-01T09:00:00Z"}'
    api /pieces/1/moves --json '{"place_id": 2, "at": "2020-03-10T09:00:00Z", "moved_by": "Bo Lind"}'

    # A late form says that it was hung on March 3. That changes both stays, in one correction.
    api /pieces/1/corrections --json '{"reason": "Form 112", "amend": [
      {"id": 1, "left_at": "2020-03-03T09:00:00Z"}, {"id": 2, "arrived_at": "2020-03-03T09:00:00Z"}]}'

    # Another says that it was then in the vault for two days in April. A form can list many pieces.
    api /forms --json '{"reason": "Form 113", "accession_numbers": ["1921.4"], "place_id": 1,
      "at": "2020-04-03T09:00:00Z", "until": "2020-04-05T09:00:00Z"}'

    api '/pieces/1/location?at=2020-03-05T00:00:00Z'
    api '/places/2/contents?at=2020-03-05T00:00:00Z'
    api '/moves?person=lind'

### Deploying it
When you deploy it, put it behind an HTTP proxy that handles TLS and adds each caller's address to the end of `X-Forwarded-For`. Set `HOSTS` to its names, and set `STET_BEHIND_PROXY=https`. Wrong passwords then hold up only the address that sent them. Without that setting all callers count as one, so a stranger's guesses hold up the account's owner.

**That setting is unsafe wherever a caller can choose the header's last address.** They could then guess passwords from ever new addresses without being slowed, or use someone else's to hold them up. So don't set it if:
- There's no proxy, or anyone else on this machine or its private network can reach the server's port. Let only the proxy reach it.
- The proxy passes the header on without adding to it, as a plain TCP or TLS tunnel does.

For two proxies in a row, use `https,2`, and never count more than there are. If the nearest proxy connects from a public address, use `https,1,public`, which trusts the header from anyone who can reach the port.

## Routes
Each move begins a *stay*, which runs from `arrived_at` up to, but not including, `left_at`. That's null while the piece is still there. A field with a `?` is optional.

| For registrars | Takes | Does |
|-|-|-|
| `POST /places` | `name`, `kind` | The kind is `gallery`, `storage`, `lab` or `loan`, which is a borrower |
| `POST /pieces` | `accession_number`, `title` | |
| `GET /places`, `/pieces`, `/pieces/:id` | `accession_number?` for `/pieces` | |
| `POST /pieces/:id/moves` | `place_id`, `at?`, `moved_by?`, `note?` | Ends the open stay, and begins another |
| `POST /pieces/:id/corrections` | `reason`, `amend?`, `add?`, `remove?` | Makes all of the changes or none |
| `POST /forms` | `reason`, `accession_numbers`, `place_id`, `at`, `until?`, `from_place_id?`, `moved_by?`, `note?` | Enters a paper form for 1 to 200 pieces, or for none of them. Returns their `corrections`, in the form's order |
| `GET /pieces/:id/location` | `at?` | The `place` and the `stay`, or nulls if none is known |
| `GET /places/:id/contents` | `at?` | The pieces that were there |
| `GET /pieces/:id/stays`, `/pieces/:id/corrections` | | The history, and each correction with its stays before and after |
| `GET /moves` | `piece_id?`, `place_id?`, `person?`, `since?`, `before?` | Searches moves, newest first. `from_place_id` and `left_at` are from the piece's previous stay, even across a gap, or null for its first |
| `POST /trips` | `courier_id`, `piece_id`, `place_id`, `starts_at`, `ends_at` | Sends a courier with a piece to a borrower |
| `GET /trips`, `DELETE /trips/:id` | | Lists or cancels trips |
| `POST /accounts` | `name`, `role` | Adds a `courier`, or for an admin, a `registrar`. Returns a `code` to hand over |
| `GET /accounts`, `POST /accounts/:id/disable`, `/enable`, `/reset` | | People manage accounts of a lower role, and an admin can also disable and enable another admin. A reset returns a new `code` |

In a correction, `add` lists stays, each with `place_id`, `arrived_at`, `left_at?`, `moved_by?` and `note?`. `amend` lists a stay's `id` with any of those fields, and `remove` lists ids.

A form's `at` falls in one of a piece's stays, or in a gap, which includes the time before its first stay and after its last.
- A new stay in the form's place runs from `at` to `until`, or without that, to the end of that stay or gap.
- A stay that contained `at` now ends there. If `until` is before its old end, the piece goes back, in a second new stay. In a gap, the time from `until` on stays unknown.
- New stays have the form's `note` and `moved_by`, which defaults to the caller. Each piece gets one correction, with the form's `reason`.

A form that doesn't fit gets 409 `form_refused`. Its `pieces` has the `accession_number` of each piece that's in the way, in the form's order, with the first `code` that applies:
1. `no_such_piece`. Numbers are matched exactly.
2. `already_there`: it was in the form's place at `at`.
3. `crosses_move`: one of its stays begins exactly at `at`, or `until` is after the end of that stay or gap.
4. `not_from_there`: at `at` it was in a place other than `from_place_id`. A gap contradicts nothing.

| For couriers | Takes | Does |
|-|-|-|
| `GET /trips` | | Their own trips that aren't over |
| `GET /trips/:id/location` | | Where the piece is now |
| `POST /trips/:id/arrival` | `at?`, `note?` | Records the move to the borrower |
| `GET /places/:id/contents` | `at?` | For the borrower of a trip of theirs that's under way, the pieces that were there, of those that they're traveling with now. It has a registrar's fields, order and pages. Any other place gets 403 |

A trip ends early if its piece leaves the trip's borrower, or comes home from any borrower. Home is any place that isn't a borrower. So a piece that stops at home between borrowers needs a new trip. If a loan is called off, cancel its trip, or the courier can still see and move the piece until `ends_at`.

| For everyone | Takes | Does |
|-|-|-|
| `POST /join` | `code`, `password` | Sets the account's password |
| `POST /login` | `name`, `password` | Returns a bearer `token` |
| `POST /password` | `old_password`, `new_password` | Ends the caller's sessions, and returns a new `token` |
| `POST /logout`, `GET /healthz` | | |

- Times are RFC 3339 with an offset, and `at` defaults to now. In a URL, write a `+` as `%2B`.
- A list has up to `limit` `items`, at most 200. Pass its `next` as `after` for more. A page of corrections also ends once it has 1 MiB.
- A refusal is `{"error": …}`, and some have a `code`. A history's are 409s: `two_places`, `no_time`, `no_such_stay`, `before_last_move` and `already_there`.
- A field that a route doesn't take, in its body or its query, gets 400 `unknown_name`, with its name in `field`. A route that takes no body accepts an empty one or `{}`, and any other gets 400. Only `/healthz` ignores its query and its body.
- A new accession number or place name can't begin or end with white space or an invisible character, and an accession number can't have an invisible one anywhere. That gets 400, naming the `field`. A character is invisible if Unicode lists it as a control (Cc) or as Default_Ignorable_Code_Point, as it does a tab or a zero-width space.
- Other look-alikes still differ, such as a Latin and a Cyrillic `a`, a space and a no-break space, or an accent typed in two ways. So they can make a second piece or place.
- A blank filter of `/moves` or `/pieces` gets 400, with its name in `field`.
- Send an `Idempotency-Key` header with a move, a correction or a form, and a retry within a day isn't made again. It gets the first reply, or 409 `already_done`. A later retry counts as new.

## What's proved, and what's tested
The rules' numbers are those in NOTES.md.

### Proved
Of a piece's history, once it's loaded:
- If the piece was never in two places at once, no move, correction or form makes it so (rule 1).
- A correction is accepted exactly when it leaves no stays overlapping, and none that ends as it begins or earlier. It changes just the stays that it names.
- A move is accepted exactly when it's after the piece's last arrival, isn't before its last departure, and isn't to where it already is.
- A refused move or correction leaves the history as it was (rule 2).
- A move never changes where the piece was before that instant (rule 4). It ends the open stay, and changes nothing else in any earlier one, including its note and its names (rule 5).
- A move adds exactly one stay.
- Any other change to a recorded stay is a correction. A record is made of it, with every field of each stay that it names, before and after (rule 5). That this record is then passed on to be saved is proved for `POST /pieces/:id/corrections`, and only tested for a form.
- A form never removes a move, or changes its time, place, names or note (rule 10). Each stay that it adds has the form's names and note.

Of a form and one piece's history, if the piece was never in two places at once:
- The form is refused exactly when `already_there`, `crosses_move` or `not_from_there` applies, with the first that does, and then changes nothing.
- Otherwise it adds a stay in its place, from `at` to `until`, or without that, to the piece's next arrival or departure. At every other instant, the piece is where it was before, or still nowhere known (rule 10).

Of requests:
- A move, a courier's arrival or a stay that a correction adds has the place, times, mover and note that were sent, and the caller's name. An amendment changes only the fields that it gives, and never `recorded_by`.
- A form is applied as it was sent, and its corrections are given its reason and the caller's name. If the reply says that it was entered, there are as many corrections as pieces.
- Asking for a piece's location or a room's contents builds a filter that matches exactly the stays which contain the instant asked about. That the answer comes from those stays is only tested (rule 3).
- Every route is declared for registrars alone, apart from signing in and out, joining, changing a password, the health check and the four that couriers may use. Only signing in, joining and the health check are open to strangers. Who counts as a registrar is only tested (rule 6).
- An arrival moves only the trip's piece, to its borrower, and isn't dated before the trip (rule 6).

The compiler also checks that only moves, arrivals, corrections and forms reach the code that changes a history, and that no function writes to the database unless src/main.stet lists it. The libraries' own writes, such as to accounts, aren't counted, nor is the trigger that indexes moves by place.

### Where the proofs stop
A proof can't see what SQL does, and trusts the libraries. So these are only tested:
- Reading a request's JSON, looking up the caller's name, taking a missing `at` as now, choosing unused ids, and the checks that come before a change, such as that no text has a NUL, no time is in the future and no stay is named twice.
- Refusing unknown fields and a body that its route doesn't take (rule 8), and blank filters.
- Refusing invisible characters in a new accession number (rule 14), or at the ends of a new place's name.
- Locking and loading a history, passing it to the proved code untouched, saving what that leaves, saving a correction's record in the same transaction, and rolling both back after a refusal or a failure.
- That the reply to a change shows what was saved.
- Finding a form's pieces, saving each one's own record in full, the order of its reply, and that it's entered for all of them or none (rule 11).
- That changes which are sent at once take turns.
- The SQL that the filter for an instant becomes, and the rest of each query: choosing the piece or the room, and what the reply shows. Searches, their index of places, and lists aren't proved at all.
- Signing in, roles and accounts, including that an admin always remains (rule 9), and that the settings above keep a stranger from holding up a sign-in.
- Whether a courier is on a trip, including that it's over once the piece has left its borrower or come home from any (rule 7).
- Which borrowers a courier may list, that their list has only their own pieces and that borrower's stays (rules 6, 7 and 12), and that a registrar's list doesn't depend on their trips (rule 13).
- That nothing else in a reply tells a courier where another piece is, or where theirs was before, apart from its stays at a borrower that they may list. They can tell roughly how many stays and trips there are, since ids are counted across all pieces.

### Checked as it runs
Postgres checks at every commit that no stays overlap, and that no correction's record is changed or deleted. That covers other programs' writes too. Nothing stops another program from changing a stay without a record.

### The tests
They compare every field of two pieces' stays, corrections, rooms and searches, and a courier's list, with a day-by-day calendar, as three people change them. They try a form for every span of a week. They ask about each microsecond around a move. They try every route as a courier, and compare what one is sent with and without a secret. They check a courier's access and list in every history of four days, send every route every field of a query or a body, search for every cased letter, and try every character in a new accession number and place name. They also inject crashes and lost replies, race desks, couriers and admins against each other, race two real servers, and kill one during a form of 200 pieces. slow/million_stays.py, which the gate doesn't run, times searches, a form and couriers' lists among a million stays.
