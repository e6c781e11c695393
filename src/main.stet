// A small museum's register of gifts, objects and their parts. Any number of copies can share the
// database. database.stet has the tables, and access.stet says who may do what.
//
// What must never happen, and what stops it:
// - A number is given out twice. Each comes from numbers.stet, and the database never frees one.
// - A former number leads nowhere. A label can be retired, but not changed or deleted.
// - A part loses its gift or a condition, even by a correction. The database never changes those.
// - Something is corrected off the record. The database refuses a new value unless the latest entry
//   for it has both that and the old one, and never changes or deletes an entry.
// - A condition stops binding a part that nobody freed. bindings.stet only leaves out what the
//   record has released, and the database's checks work that out again for themselves.
// - Something is released off the record. A release is stored nowhere but in its entry.
// - More is released than the curator asked for. releases.stet is proved not to record that.
// - A part misses a condition. The database checks each new part and each new condition for that.
// - A found part has the wrong donor or conditions. intake.stet copies those of the part that it
//   belongs with, and never guesses which that is. The database compares the two.
// - A later condition misses a part whose `belongs_with` named one that it covers. conditions.stet
//   follows the chain, and the database checks each link of it.
// - A mistyped year ends a condition before its gift came. conditions.stet refuses that, and so
//   does the database.
// - A condition is broken, or things that stay together are parted. rules.stet is proved to refuse
//   that, the claims below say that it's asked first, and the database checks each loan, exhibit,
//   regrouping, disposal and early return again.
// - A lent part is in store before its return is recorded. The database only lets it back by a
//   return, or by closing its hold. holds.stet is proved to take back no more than was named.
// - A return touches another hold. A foreign key ties it to the parts of its own loan.
// - A loan loses a part, or shows it in two returns. Each has one row, which the database keeps,
//   and which never changes once it's back.
// - Something is disposed of before a curator has confirmed its `other` conditions. clearance.stet
//   is proved to refuse that, and the database checks what was confirmed against the conditions.
// - A part is promised twice. rules.stet refuses that, and so does a unique index.
// - A volunteer does a curator's job. access.stet only lets a Curator write those tables, and
//   `add_routes` is proved to keep the accounts, and every write but intake, for curators.
// - A curator gets a token for someone else's account. access.stet only lets one write their own
//   account's row, unless they're admin.
// - Someone acts after their token was replaced. access.stet's callers look at it again in the
//   route's transaction, and package.stet keeps routes from taking the library's, which don't.
// - A write ignores a query parameter or a field. Those same callers refuse a parameter, each
//   handler reads its body, and requests.tests tries both on every route.
// - A stranger sees the register. `add_routes` is proved to add no such route.

import cores
import keys
import settings
import system
import server/config
import server/db { Db, Tx }
import server/http
import ./access { Role }
import ./accounts
import ./database
import ./regrouping
import ./disposals
import ./exhibits
import ./loans
import ./conditions
import ./corrections
import ./catalog
import ./changes
import ./intake
import ./releases
import ./replies
import ./clearance
import ./holds
import ./labels

// Parts are only held or moved as the rules allowed during the same transaction.
claim before holds.place(_, _, cleared) inside db.change {
  any clearance.check_action(_, _, _) returned found { identical(found, cleared) }
}

claim before labels.move(_, _, cleared, _) inside db.change {
  any clearance.check_action(_, _, _) returned found { identical(found, cleared) }
}

// Part of a loan only comes back as the rules allowed during the same transaction.
claim before holds.bring_back_early(_, _, _, cleared) inside db.change {
  any clearance.check_return(_, _, _) returned found { identical(found, cleared) }
}

// A disposal is only completed once the rules have been asked again.
claim before holds.close(_, _, _, state, _, _) inside db.change {
  state is not :disposed
    or any clearance.check_action(_, _, _) returned found { found.action is :complete_disposal }
}

// It's only completed once its own `other` conditions have been confirmed, and it keeps their ids.
claim before holds.close(_, _, id, state, day, confirmed) inside db.change {
  state is not :disposed or any clearance.check_confirmed(_, hold_id, on, _) returned needed {
    hold_id == id and on == day and needed == confirmed
  }
}

fn add_routes(edit router: http.Router<access.Token>) {
  // Every route needs an account, apart from the health check.
  claim before http.Router.adds(_, route, _) {
    route.entry is :credential | :staff or route.text == "GET /healthz"
  }

  // Only a curator may use a route that writes, apart from the four that record what's given.
  claim before http.Router.adds(_, route, _) {
    route.entry is :staff
      or not route.writes
      or route.text == "POST /gifts"
      or route.text == "POST /gifts/:gift/objects"
      or route.text == "POST /objects/:object/parts"
      or route.text == "POST /gifts/:gift/conditions"
  }

  // Only a curator may use a route under /accounts, even to read.
  claim before http.Router.adds(_, route, _) {
    route.entry is :staff or not route.text.contains(" /accounts")
  }

  accounts.add_routes(edit router)
  intake.add_routes(edit router)
  catalog.add_routes(edit router)
  conditions.add_routes(edit router)
  loans.add_routes(edit router)
  exhibits.add_routes(edit router)
  disposals.add_routes(edit router)
  regrouping.add_routes(edit router)
  corrections.add_routes(edit router)
  releases.add_routes(edit router)
  changes.add_routes(edit router)
  router.health("/healthz", () => true)
}

// HOSTS lists the names that the server answers to, and DATABASE_URL names the database.
pub fn main() {
  system.private_file_modes()  // so that this machine's other users can't read what it saves
  host = settings.host("HOST") else "127.0.0.1"
  port = settings.port("PORT") else 8080
  admin_token = Keys.get("ADMIN_TOKEN") else fail config.invalid("ADMIN_TOKEN", "it isn't set")
  if not keys.has_min_size(admin_token, 16) {
    fail config.invalid("ADMIN_TOKEN", "it's under 16 bytes, so it could be guessed")
  }

  // This has room for an object whose 1000 parts all have the longest names.
  http_config = http.Config { max_body: 3_000_000, staff_role: Int(Role.curator) }

  // Check the settings first, since a migration can't be undone.
  http_config.validate(host)

  // Transactions behave as if they ran one at a time, across all copies of the server. So what a
  // handler has checked is still true when it commits.
  var opened = db.open_from_settings(db.all_serializable())
  opened.migrate<database.Migrations>()

  // Up to four cores serve requests. They share what's created above, and the database's
  // connections. Each has its own copy of anything that's created inside this call
  // (`stet doc SERVICE.cores`).
  cores.each(config.core_count(port), _ => {
    with Db = opened {
      http.serve(
        host,
        port,
        http_config,
        request => access.sign_in(request, admin_token),
        replies.error_response,
        add_routes,
      )
    }
  })
}
