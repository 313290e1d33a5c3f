# Artwork Location History

This service tells a gallery where each of its pieces is, and where it was at any instant in the past, for when an insurer, a lender or a conservator asks years later. Registrars record each move between rooms, storage, the lab and loans, and correct the past when a paper form turns up late. Couriers record a loan's arrival at its borrower. A change that would put a piece in two places is refused.

It's an HTTP service, and keeps its data in Postgres.

## Trying it
You need Stet, Postgres 14 or later, and curl 7.82 or later. Build the server and start it:

    stet build
    ADMIN_NAME=admin ADMIN_PASSWORD='choose a long secret' kit/bin/with-database tmp/main

That starts a development database, makes its tables and adds the admin. The server runs until you stop it, so leave it in its own terminal.

In a second terminal, sign in and record a piece's history. The ids here assume that the database is new.

    TOKEN=$(curl -s 127.0.0.1:8080/login --json '{"name": "admin", "password": "choose a long secret"}' | sed 's/.*"token":"\([^"]*\)".*/\1/')
    api() { route=$1; shift; curl -s "127.0.0.1:8080$route" -H "Authorization: Bearer $TOKEN" "$@"; echo; }

    api /places --json '{"name": "Vault", "kind": "storage"}'
    api /places --json '{"name": "East Hall", "kind": "gallery"}'
    api /pieces --json '{"accession_number": "1921.4", "title": "Harbor at Dusk"}'
    api /pieces/1/moves --json '{"place_id": 1, "at": "2020-01-01T09:00:00Z"}'
    api /pieces/1/moves --json '{"place_id": 2, "at": "2020-03-10T09:00:00Z", "moved_by": "Bo Lind"}'

    # A late form says that it was hung on March 3. That changes both stays, in one correction.
    api /pieces/1/corrections --json '{"reason": "Form 112", "amend": [
      {"id": 1, "left_at": "2020-03-03T09:00:00Z"}, {"id": 2, "arrived_at": "2020-03-03T09:00:00Z"}]}'

    # Another says that it was then in the vault for two days in April. A form can list many pieces.
    api /forms --json '{"reason": "Form 113", "accession_numbers": ["1921.4"], "place_id": 1,
      "at": "2020-04-03T09:00:00Z", "until": "2020-04-05T09:00:00Z"}'

Then ask where the piece was on March 5:

    api '/pieces/1/location?at=2020-03-05T00:00:00Z'

It was in East Hall. The answer comes on one line, and is spread out here.

    {"at": "2020-03-05T00:00:00.000Z",
     "place": {"id": 2, "name": "East Hall", "kind": "gallery"},
     "stay": {"id": 2, "piece_id": 1, "place_id": 2,
              "arrived_at": "2020-03-03T09:00:00.000Z", "left_at": "2020-04-03T09:00:00.000Z",
              "moved_by": "Bo Lind", "recorded_by": "admin", "note": ""}}

You can also list everything that was in the hall that day, or search for the moves that Bo Lind made:

    api '/places/2/contents?at=2020-03-05T00:00:00Z'
    api '/moves?person=lind'

## Routes
Each move begins a *stay*, which runs from `arrived_at` up to, but not including, `left_at`. That's null while the piece is still there. A field with a `?` is optional.

| For registrars | Takes | Does |
|-|-|-|
| `POST /places` | `name`, `kind` | The kind is `gallery`, `storage`, `lab` or `loan`, which is a borrower |
| `POST /pieces` | `accession_number`, `title` | |
| `GET /places`, `/pieces`, `/pieces/:id` | `accession_number?` for `/pieces` | |
| `POST /pieces/:id/moves` | `place_id`, `at?`, `moved_by?`, `note?` | Ends the open stay, and begins another |
| `POST /pieces/:id/corrections` | `reason`, `amend?`, `add?`, `remove?` | Makes all of the changes or none |
| `POST /forms` | `reason`, `accession_numbers`, `place_id`, `at`, `until?`, `from_place_id?`, `moved_by?`, `note?` | Enters a paper form for 1 to 200 pieces, or for none of them. Returns their `corrections`, in the form's order |
| `GET /pieces/:id/location` | `at?` | The `place` and the `stay`, or nulls if none is known |
| `GET /places/:id/contents` | `at?` | The pieces that were there |
| `GET /pieces/:id/stays`, `/pieces/:id/corrections` | | The history, and each correction with its stays before and after |
| `GET /moves` | `piece_id?`, `place_id?`, `person?`, `since?`, `before?` | Searches moves, newest first. `from_place_id` and `left_at` are from the piece's previous stay, even across a gap, or null for its first |
| `POST /trips` | `courier_id`, `piece_id`, `place_id`, `starts_at`, `ends_at` | Sends a courier with a piece to a borrower |
| `GET /trips`, `DELETE /trips/:id` | | Lists or cancels trips |
| `POST /accounts` | `name`, `role` | Adds a `courier`, or for an admin, a `registrar`. Returns a `code` to hand over |
| `GET /accounts`, `POST /accounts/:id/disable`, `/enable`, `/reset` | | People manage accounts of a lower role, and an admin can also disable and enable another admin. A reset returns a new `code` |

In a correction, `add` lists stays, each with `place_id`, `arrived_at`, `left_at?`, `moved_by?` and `note?`. `amend` lists a stay's `id` with any of those fields, and `remove` lists ids. To undo a mistaken latest move, send one correction that removes its stay and sets the previous stay's `left_at` to null.

A form's `at` falls in one of a piece's stays, or in a gap, which includes the time before its first stay and after its last.
- A new stay in the form's place runs from `at` to `until`, or without that, to the end of that stay or gap.
- A stay that contained `at` now ends there. If `until` is before its old end, the piece goes back, in a second new stay. In a gap, the time from `until` on stays unknown.
- New stays have the form's `note` and `moved_by`, which defaults to the caller. Each piece gets one correction, with the form's `reason`.

A form that doesn't fit gets 409 `form_refused`. Its `pieces` has the `accession_number` of each piece that's in the way, in the form's order, with the first `code` that applies:
1. `no_such_piece`. Numbers are matched exactly.
2. `already_there`: it was in the form's place at `at`.
3. `crosses_move`: one of its stays begins exactly at `at`, or `until` is after the end of that stay or gap.
4. `not_from_there`: at `at` it was in a place other than `from_place_id`. A gap contradicts nothing.

| For couriers | Takes | Does |
|-|-|-|
| `GET /trips` | | Their own trips that aren't over |
| `GET /trips/:id/location` | | Where the piece is now |
| `POST /trips/:id/arrival` | `at?`, `note?` | Records the move to the borrower |
| `GET /places/:id/contents` | `at?` | For the borrower of a trip of theirs that's under way, the pieces that were there, of those that they're traveling with now. It has a registrar's fields, order and pages. Any other place gets 403 |

A trip ends early if its piece leaves the trip's borrower, or comes home from any borrower. Home is any place that isn't a borrower. So a piece that stops at home between borrowers needs a new trip. Even a day away from the borrower ends a trip, and a new trip that starts once the piece is back gives the courier the piece again. A trip that starts just as its piece leaves the borrower stays open. If a loan is called off, cancel its trip, or the courier can still see and move the piece until `ends_at`.

| For everyone | Takes | Does |
|-|-|-|
| `POST /join` | `code`, `password` | Sets the account's password |
| `POST /login` | `name`, `password` | Returns a bearer `token` |
| `POST /password` | `old_password`, `new_password` | Ends the caller's sessions, and returns a new `token` |
| `POST /logout`, `GET /healthz` | | |

- Times are RFC 3339 with an offset, and `at` defaults to now. In a URL, write a `+` as `%2B`.
- A list has up to `limit` `items`, at most 200. Pass its `next` as `after` for more. A page of corrections also ends once it has 1 MiB.
- A refusal is `{"error": …}`, and some have a `code`. A history's are 409s: `two_places`, `no_time`, `no_such_stay`, `before_last_move` and `already_there`.
- A field that a route doesn't take, in its body or its query, gets 400 `unknown_name`, with its name in `field`. A route that takes no body accepts an empty one or `{}`, and any other gets 400. Only `/healthz` ignores its query and its body.
- A new accession number or place name can't begin or end with white space or an invisible character, and an accession number can't have an invisible one anywhere. That gets 400, naming the `field`. A character is invisible if Unicode lists it as a control (Cc) or as Default_Ignorable_Code_Point, as it does a tab or a zero-width space.
- Other look-alikes still differ, such as a Latin and a Cyrillic `a`, a space and a no-break space, or an accent typed in two ways. So they can make a second piece or place.
- A blank filter of `/moves` or `/pieces` gets 400, with its name in `field`.
- Send an `Idempotency-Key` header with a move, a correction or a form, and a retry within a day isn't made again. It gets the first reply, or 409 `already_done`. A later retry counts as new. A key that's reused for a different request gets 409 `key_reused`.

## Deploying it
For a real database, set `DATABASE_URL` and run the program by itself. It listens on `HOST` and `PORT`, which default to 127.0.0.1 and 8080. Any number of copies can share the database. An admin is added only the first time that the server starts with that `ADMIN_NAME`.

When you deploy it, put it behind an HTTP proxy that handles TLS and adds each caller's address to the end of `X-Forwarded-For`. Set `HOSTS` to its names, and set `STET_BEHIND_PROXY=https`. Wrong passwords then hold up only the address that sent them. Without that setting all callers count as one, so a stranger's guesses hold up the account's owner.

**That setting is unsafe wherever a caller can choose the header's last address.** They could then guess passwords from ever new addresses without being slowed, or use someone else's to hold them up. So don't set it if:
- There's no proxy, or anyone else on this machine or its private network can reach the server's port. Let only the proxy reach it.
- The proxy passes the header on without adding to it, as a plain TCP or TLS tunnel does.

For two proxies in a row, use `https,2`, and never count more than there are. If the nearest proxy connects from a public address, use `https,1,public`, which trusts the header from anyone who can reach the port.

To upgrade, stop the earlier version first. The first start on an earlier version's database may have to index its moves, which takes about ten seconds for a million.

Back up the database with Postgres's own tools. A restored backup brings back sessions that have since ended, unless you mark it as a copy before the server starts. `stet doc SQL-OPERATIONS.backups` says how.

## What's proved, and what's only tested
The rules' numbers are those in NOTES.md. `stet prove --thorough` checks the proofs, and `stet test --thorough --scripts` runs the tests.

### Proved
These hold for one piece's history, once it has been loaded from the database:
- If the piece was never in two places at once, no move, correction or form makes it so (rule 1).
- A change that doesn't fit the history leaves it as it was (rule 2).
- A move fits exactly when it's after the piece's last arrival, isn't before its last departure, and isn't to where the piece already is. It ends any open stay and adds one, and changes nothing else (rules 4 and 5).
- A correction fits exactly when it leaves no stays overlapping, and none that ends as it begins or earlier. It changes only the stays that it names, and makes a record of them, before and after (rule 5).
- In a history with no such faults, a form fits exactly when none of `already_there`, `crosses_move` and `not_from_there` applies. It adds its stay, keeps every recorded move, and changes where the piece was at no other time (rule 10).

These hold for requests:
- The history is given the places, times, mover and note that were read from the request.
- Asking for a piece's location or a place's contents builds a filter that matches exactly the stays which contain that instant (rule 3).
- Every route is declared for registrars alone, apart from those listed above for couriers or for everyone. Only signing in, joining and the health check are declared open to strangers (rule 6).
- A courier's arrival moves only the trip's piece, to the trip's borrower, and isn't dated before the trip (rule 6).

### Only tested
The proofs can't see what SQL does, and they trust Stet's libraries. So everything else is only tested, including these:
- A history is locked, loaded and saved with its records, and is rolled back after a refusal or a crash. So changes take turns, and a form is entered for all of its pieces or for none (rules 2, 5 and 11).
- Locations, lists and searches give the right answers (rule 3).
- Signing in and roles keep out the wrong people, and an admin always remains (rules 6 and 9).
- A courier sees only their own pieces, and loses one when its trip ends (rules 6 and 7).
- A request is read correctly, and is refused if it has an unknown field, a time in the future, or an invisible character in a new accession number (rules 8 and 12).

The tests compare the service with a day-by-day calendar, try every route as a courier, race people and servers against each other, and inject crashes. slow/million_stays.py, which you run by hand, times the service among a million stays.

Postgres also checks at every commit that no stays overlap, and that no correction's record is changed or deleted, even by another program.
