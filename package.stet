stet 55 sha384:26ddffcae810c9e652173bd82c143449b901fbec22662ef3d37be99e9c436ea6b13803723d2f2c6d0cbd96cded67af8a

// All that this program may access.
limits src/main.stet
  may listen on ($HOST or 127.0.0.1):($PORT or 8080)
  may connect to $DATABASE_URL

  // One file says which rows a statement can reach. Plain SQL can reach any.
  only src/access may use server/tables
  only src/access may use owned.any_tenant
  nobody may use db.unchecked

  // A route takes one of this program's own callers, which check its token again after any wait.
  nobody may use http.SignedIn.admit, http.Staff.admit

  // A glyph can only change its class through store.regroup, which keeps every pair's spacing.
  only src/store may use src/access.LockedFont.members, src/access.LockedFont.records

  // A reorganization's handler can't write records of its own, which no proof would cover.
  only src/records may use src/store.put_records, src/store.delete_record

  // A route can only change a font through changes.add_route, which raises its revision.
  only src/changes may use src/access.find_font, src/access.lock_and_check_token
  only src/changes may use src/revisions.raise
  only src/revisions may use src/access.LockedFont.row
