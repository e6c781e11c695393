stet 55 sha384:26ddffcae810c9e652173bd82c143449b901fbec22662ef3d37be99e9c436ea6b13803723d2f2c6d0cbd96cded67af8a

// All that this program may access. If its code needs more, stet check says what to add.
limits src/main.stet
  may listen on ($HOST or 127.0.0.1):($PORT or 8080)
  may connect to $DATABASE_URL

  // One file says which rows a statement can reach. Plain SQL can reach any (stet doc POSTGRES).
  only src/access may use server/tables
  only src/numbers may use src/access.numbers_to_issue
  only src/labels may use src/access.labels_to_attach, src/access.labels_to_retire
  only src/holds may use src/access.holds_to_manage, src/access.held_parts_to_manage
  only src/holds may use src/access.early_returns_to_record

  // The library's callers aren't checked again in a route's transaction, so their token may have
  // ended by then.
  nobody may use http.SignedIn.admit, http.Staff.admit, http.MaybeStaff.admit, verbs.HasRole.admit

  // Regrouping can't reach a part's donor or its conditions.
  only src/intake may use src/access.gifts_to_record, src/access.parts_to_record
  only src/conditions may use src/access.conditions_to_record, src/access.coverage_to_record
  only src/intake may use src/conditions.cover

  // One module makes corrections, one makes releases, and one writes the record.
  only src/releases may use src/changes.record_release
  only src/corrections may use src/access.gifts_to_correct, src/access.objects_to_correct
  only src/corrections may use src/access.parts_to_correct
  only src/changes may use src/access.entries_to_record, src/access.corrected_values_to_record
  only src/changes may use src/access.released_parts_to_record

  // One module works out what a release has freed. The record only lists an entry's own parts.
  only src/bindings, src/changes may use src/access.released_parts

  // The rules only know what they're told, so one module loads the conditions and asks them.
  only src/clearance may use src/rules.clear, src/rules.clear_return

  // Only the input for an optional body reads a request by hand.
  only src/requests may use http.Request.any_sent

  nobody may use db.unchecked
