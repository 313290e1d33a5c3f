# Artwork Location History

An HTTP service on Postgres. Staff record each move of a gallery's pieces between rooms, storage, the lab and loans, and correct the past when a form turns up late. It answers where a piece was, and what was in a room, at any instant. Any number of copies can share the database.

## Running it
Build it with `stet build`, which writes tmp/main. It needs Postgres 14 or later, and makes its own tables.

    ADMIN_NAME=admin ADMIN_PASSWORD='choose a long secret' kit/bin/with-database tmp/main

That uses a development database. For a real one, set `DATABASE_URL` and run the program by itself. It listens on `HOST` and `PORT`, which default to 127.0.0.1 and 8080. When you deploy it, put it behind TLS, and set `HOSTS` to its names. The admin is added at the first start only.

    TOKEN=$(curl -s 127.0.0.1:8080/login --json '{"name": "admin", "password": "choose a long secret"}' | sed 's/.*"token":"\([^"]*\)".*/\1/')
    api() { route=$1; shift; curl -s "127.0.0.1:8080$route" -H "Authorization: Bearer $TOKEN" "$@"; echo; }

    api /places --json '{"name": "Vault", "kind": "storage"}'
    api /places --json '{"name": "East Hall", "kind": "gallery"}'
    api /pieces --json '{"accession_number": "1921.4", "title": "Harbor at Dusk"}'
    api /pieces/1/moves --json '{"place_id": 1, "at": "2020-01-01T09:00:00Z"}'
    api /pieces/1/moves --json '{"place_id": 2, "at": "2020-03-10T09:00:00Z", "moved_by": "Bo Lind"}'

    # A late form says that it was hung on March 3. That changes both stays, in one correction.
    api /pieces/1/corrections --json '{"reason": "Form 112", "amend": [
      {"id": 1, "left_at": "2020-03-03T09:00:00Z"}, {"id": 2, "arrived_at": "2020-03-03T09:00:00Z"}]}'

    api '/pieces/1/location?at=2020-03-05T00:00:00Z'
    api '/places/2/contents?at=2020-03-05T00:00:00Z'
    api '/moves?person=lind'

## Routes
Each move begins a *stay*, which runs from `arrived_at` up to, but not including, `left_at`. That's null while the piece is still there. A field with a `?` is optional.

| For registrars | Takes | Does |
|-|-|-|
| `POST /places` | `name`, `kind` | The kind is `gallery`, `storage`, `lab` or `loan`, which is a borrower |
| `POST /pieces` | `accession_number`, `title` | |
| `GET /places`, `/pieces`, `/pieces/:id` | `accession_number?` for `/pieces` | |
| `POST /pieces/:id/moves` | `place_id`, `at?`, `moved_by?`, `note?` | Ends the open stay, and begins another |
| `POST /pieces/:id/corrections` | `reason`, `amend?`, `add?`, `remove?` | Makes all of the changes or none |
| `GET /pieces/:id/location` | `at?` | The `place` and the `stay`, or nulls if none is known |
| `GET /places/:id/contents` | `at?` | The pieces that were there |
| `GET /pieces/:id/stays`, `/pieces/:id/corrections` | | The history, and each correction with its stays before and after |
| `GET /moves` | `piece_id?`, `place_id?`, `person?`, `since?`, `before?` | Searches moves, newest first |
| `POST /trips` | `courier_id`, `piece_id`, `place_id`, `starts_at`, `ends_at` | Sends a courier with a piece to a borrower |
| `GET /trips`, `DELETE /trips/:id` | | Lists or cancels trips |
| `POST /accounts` | `name`, `role` | Adds a `courier`, or for an admin, a `registrar`. Returns a `code` to hand over |
| `GET /accounts`, `POST /accounts/:id/disable`, `/enable`, `/reset` | | A reset returns a new `code` |

In a correction, `add` lists stays, each with `place_id`, `arrived_at`, `left_at?`, `moved_by?` and `note?`. `amend` lists a stay's `id` with any of those fields, and `remove` lists ids.

| For couriers | Takes | Does |
|-|-|-|
| `GET /trips` | | Their own trips that haven't ended |
| `GET /trips/:id/location` | | Where the piece is now |
| `POST /trips/:id/arrival` | `at?`, `note?` | Records the move to the borrower |

| For everyone | Takes | Does |
|-|-|-|
| `POST /join` | `code`, `password` | Sets the account's password |
| `POST /login` | `name`, `password` | Returns a bearer `token` |
| `POST /password` | `old_password`, `new_password` | Ends the caller's sessions, and returns a new `token` |
| `POST /logout`, `GET /healthz` | | |

- Times are RFC 3339 with an offset, and `at` defaults to now. In a URL, write a `+` as `%2B`.
- A list has up to `limit` `items`, at most 200. Pass its `next` as `after` for more.
- A refusal is `{"error": …, "code": …}`. A history's are 409s: `two_places`, `no_time`, `no_such_stay`, `before_last_move` and `already_there`.
- Send an `Idempotency-Key` header with a move or a correction, and a retry gets the first reply.

## What's proved, and what's tested
These are proved of the code that changes a piece's history, in src/history.stet and src/stays.stet:
- If a piece was never in two places at once, no move or correction makes it so.
- A correction is refused for its times exactly when its result would have overlapping stays, or one that lasts no time. One that's accepted changes just the stays that it names.
- A move is accepted exactly when it's later than all that's recorded, and isn't to where the piece already is. It never changes where the piece was before that instant.
- A move or a correction that this code refuses leaves the history as it was.

Postgres also checks at every commit that no stays overlap, and that no correction's record is changed or deleted.

The rest is only tested: turning a request into those changes, locking and saving them, finding the stay or the room's contents for an instant, searches, the record of each correction, and who may do what. The tests compare the answers with a day-by-day calendar, inject crashes and lost replies, and race two real servers.
