stet 55 sha384:26ddffcae810c9e652173bd82c143449b901fbec22662ef3d37be99e9c436ea6b13803723d2f2c6d0cbd96cded67af8a

// All that this program may access.
limits src/main.stet
  may listen on ($HOST or 127.0.0.1):($PORT or 8080)
  may connect to $DATABASE_URL

  // One file says who may write to each table.
  only src/access may use server/tables

  // Entries and their estimates are written together, and only through the ledger.
  only src/ledger may use src/access.entries_in_turn, src/estimates.stet
  only src/estimates may use src/access.estimates_in_turn
  nobody may use db.unchecked
