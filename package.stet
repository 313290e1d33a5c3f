stet 55 sha384:26ddffcae810c9e652173bd82c143449b901fbec22662ef3d37be99e9c436ea6b13803723d2f2c6d0cbd96cded67af8a

// All that this program may access. If its code needs more, stet check says what to add.
limits src/main.stet
  may listen on ($HOST or 127.0.0.1):($PORT or 8080)
  may connect to $DATABASE_URL

  // One module says which rows a statement can reach. Plain SQL can reach any.
  only src/access may use server/tables
  only src/stays may use db.unchecked  // for the key of a piece's group of stays

  // A correction is made only by a module that keeps a record of it.
  only src/corrections may use src/stays.correct
  only src/forms may use src/stays.enter_form

  // The library's own rule doesn't let an admin disable another.
  only src/accounts may use members.allowed_by_app
