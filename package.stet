stet 55 sha384:26ddffcae810c9e652173bd82c143449b901fbec22662ef3d37be99e9c436ea6b13803723d2f2c6d0cbd96cded67af8a

// All that this program may access. If its code needs more, stet check says what to add.
limits src/main.stet
  may listen on ($HOST or 127.0.0.1):($PORT or 8080)
  may connect to $DATABASE_URL

  // One file says which rows a statement can reach. Plain SQL can reach any (stet doc POSTGRES).
  only src/access may use server/tables
  only src/proposal_rows may use src/access.moves, src/access.consents, src/access.unread_changes
  only src/proposal_rows may use src/access.ForProposer.moves, src/access.ForProposer.consents
  only src/proposal_rows may use src/access.ForProposer.unread_changes, src/access.Teacher.own_unread_changes
  only src/timetable_rows may use src/access.all_absences
  nobody may use db.unchecked

  // Other modules read a request through typed inputs.
  only src/inputs may use http.Request.any_sent

  // Copies' clocks differ, so the time comes from the database.
  only deps/server may use Clock.now

  // So may their TIME_ZONE settings, and the school's zone comes from there too.
  only src/calendar may use tzdata.load
