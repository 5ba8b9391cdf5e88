stet 55 sha384:26ddffcae810c9e652173bd82c143449b901fbec22662ef3d37be99e9c436ea6b13803723d2f2c6d0cbd96cded67af8a

// All that this program may access. If its code needs more, stet check says what to add.
limits src/main.stet
  may listen on ($HOST or 127.0.0.1):($PORT or 8080)
  may connect to $DATABASE_URL

  // A handler takes one of src/access's callers, which check the query's names.
  nobody may use http.SignedIn.admit, http.Staff.admit, http.MaybeStaff.admit, verbs.HasRole.admit
  nobody may use http.Anyone.admit, http.IfSignedIn.admit, http.Visitor.admit
  only src/access may use src/query_names.stet

  // One file says which rows a statement can reach. Plain SQL can reach any (stet doc POSTGRES).
  only src/access may use server/tables
  only src/journal may use src/access.journal_state, src/access.effects_for_posting
  only src/journal, src/dependents may use src/access.entries_for_posting
  only src/journal may use src/layer_rows.post, src/layer_rows.unpost, src/dependents.link, src/dependents.of, src/dependents.of_correction
  only src/dependents may use src/access.entry_stocks_for_posting
  only src/layer_rows may use src/access.layers_for_posting
  only src/layer_rows may use src/sold_rows.stet
  only src/sold_rows may use src/access.sold_layers_for_posting
  nobody may use db.unchecked
