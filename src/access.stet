// Who is calling, and which tables they may write. A statement takes each table from one of these
// functions. Everyone who is signed in reads the whole register, and a function that writes, or
// reaches the accounts, takes the caller that it needs.

import error
import json { Json }
import keys
import sql { Row }
import server/auth
import server/db { Tx }
import server/http { SignedIn, Staff }
import server/tables
import server/verbs
import ./requests

// ## Callers

// What a caller signed in with. The admin's token is a setting. Every other is stored, as its hash.
pub type Token = admin | issued(account_id: Int, hash: [u8; 32])

const admin_id = 1  // The first migration adds this account, which is a curator.

fn Token.account_id(self) -> Int {
  match self {
    :admin => admin_id
    :issued(account_id, _) => account_id
  }
}

fn Token.account(self) -> Text { "{@account_id()}" }

// Every route takes one of the callers below, and is admitted before the library looks for a
// repeat. So that's where the request's query string is checked.
pub data Sent { request: http.Request }

// Anyone who has an account, including a curator.
pub check Volunteer {}

pub Volunteer is verbs.Caller<Token> {
  checks = ["current token"]
  fn admit(take by: SignedIn<Token>, sent: Sent, edit tx: Tx) -> Volunteer {
    must_have_current_token(edit tx, by)
    requests.check_query(sent.request)
    Volunteer {}
  }
}

pub check Curator { staff: Staff<Token> }

pub Curator is verbs.Caller<Token> {
  checks = ["current token"]
  fn admit(take by: Staff<Token>, sent: Sent, edit tx: Tx) -> Curator {
    must_have_current_token(edit tx, http.caller_of_staff(by))
    requests.check_query(sent.request)
    Curator { staff: by }
  }
}

// The curator whose account is number 1, by ADMIN_TOKEN or by a token that was issued for it.
pub check Admin { curator: Curator }

pub Admin is verbs.Caller<Token> {
  checks = ["current token", "account 1"]
  fn admit(take by: Staff<Token>, sent: Sent, edit tx: Tx) -> Admin {
    Curator.admit(by, sent, edit tx).as_admin()
  }
}

fn Curator.account_id(self) -> Int { @staff.id.account_id() }

fn Curator.as_admin(self) -> Admin {
  if @account_id() != admin_id { fail error.forbidden("only admin may do this") }
  Admin { curator: self }
}

// `sign_in` runs when a request's headers arrive, and the token may be replaced before its body
// does. So each route looks again, in its own transaction.
fn must_have_current_token(edit tx: Tx, caller: SignedIn<Token>) {
  own = Accounts.readable(caller.owner())
  is_current = match caller.id {
    :admin => true
    :issued(_, hash) => tx.one<Int>("select id from {own} where token_hash = {hash}") is not none
  }

  if not is_current {
    fail error.new(401, "this token has been replaced", code: "token_ended")
  }
}

// In order of rank, since the library knows a role by its number.
pub type Role = volunteer | curator
pub Role is Json
pub Role is Row

data TokenOwner is Row { id: Int, role: Role }

pub fn sign_in(request: http.SignInRequest, admin_token: keys.Key) -> auth.SignIn<Token> {
  proof = auth.verify_key("ADMIN_TOKEN", request.bearer(), admin_token) catch e {
    return auth.key_unavailable(e)
  }

  if proof is not none {
    return auth.by_proof_lookup_with_id(
      proof,
      _ => :found(Token.admin, Int(Role.curator)),
      Token.account,
    )
  }

  auth.by_hash_with_id(request.bearer(), find_issued, Token.account)
}

fn find_issued(take hash: [u8; 32]) -> auth.LookupResult<Token> {
  owner = Accounts.whole().find_by_token<TokenOwner>("token_hash", hash) else return :unknown
  :found(:issued(owner.id, hash), Int(owner.role))
}

// ## Tables

pub type Accounts {}

Accounts is tables.OfMember {
  name = "account"
  member_column = "id"
}

pub fn accounts(curator: Curator) -> sql.Rows<Accounts> {
  Accounts.whole().for_staff(curator.staff).read_only()
}

pub fn accounts_to_manage(admin: Admin) -> sql.Writable<Accounts, sql.Everyone> {
  Accounts.whole().for_staff(admin.curator.staff)
}

// Just the account with this id. Fails with 403 unless it's the curator's own, or they're admin.
pub fn account_to_reissue(curator: Curator, id: Int) -> sql.Writable<Accounts, sql.Everyone> {
  if id != curator.account_id() { _ = curator.as_admin() }
  Accounts.whole().for_staff(curator.staff).restrict_to("id = {id}")
}

pub fn own_account(curator: Curator) -> sql.Rows<Accounts> {
  Accounts.readable(http.caller_of_staff(curator.staff).owner())
}

pub type Numbers {}
Numbers is tables.Shared { name = "catalog_number" }

pub fn numbers() -> sql.Rows<Numbers> { Numbers.rows().read_only() }

// package.stet lets only numbers.stet call this.
pub fn numbers_to_issue() -> sql.Writable<Numbers, sql.Everyone> { Numbers.rows() }

pub type Gifts {}
Gifts is tables.Shared { name = "gift" }

pub fn gifts() -> sql.Rows<Gifts> { Gifts.rows().read_only() }
pub fn gifts_to_record(_: Volunteer) -> sql.Writable<Gifts, sql.Everyone> { Gifts.rows() }
pub fn gifts_to_correct(_: Curator) -> sql.Writable<Gifts, sql.Everyone> { Gifts.rows() }

pub type Objects {}
Objects is tables.Shared { name = "object" }

pub fn objects() -> sql.Rows<Objects> { Objects.rows().read_only() }
pub fn objects_to_record(_: Volunteer) -> sql.Writable<Objects, sql.Everyone> { Objects.rows() }
pub fn objects_to_form(_: Curator) -> sql.Writable<Objects, sql.Everyone> { Objects.rows() }
pub fn objects_to_correct(_: Curator) -> sql.Writable<Objects, sql.Everyone> { Objects.rows() }

pub type Parts {}
Parts is tables.Shared { name = "part" }

pub fn parts() -> sql.Rows<Parts> { Parts.rows().read_only() }
pub fn parts_to_record(_: Volunteer) -> sql.Writable<Parts, sql.Everyone> { Parts.rows() }
pub fn parts_to_correct(_: Curator) -> sql.Writable<Parts, sql.Everyone> { Parts.rows() }

pub type Labels {}
Labels is tables.Shared { name = "label" }

pub fn labels() -> sql.Rows<Labels> { Labels.rows().read_only() }

// package.stet lets only labels.stet call these.
pub fn labels_to_attach() -> sql.Writable<Labels, sql.Everyone> { Labels.rows() }
pub fn labels_to_retire(_: Curator) -> sql.Writable<Labels, sql.Everyone> { Labels.rows() }

pub type Conditions {}
Conditions is tables.Shared { name = "condition" }

pub fn conditions() -> sql.Rows<Conditions> { Conditions.rows().read_only() }

pub fn conditions_to_record(_: Volunteer) -> sql.Writable<Conditions, sql.Everyone> {
  Conditions.rows()
}

// Which conditions are on which parts.
pub type Coverage {}
Coverage is tables.Shared { name = "coverage" }

pub fn coverage() -> sql.Rows<Coverage> { Coverage.rows().read_only() }
pub fn coverage_to_record(_: Volunteer) -> sql.Writable<Coverage, sql.Everyone> { Coverage.rows() }

pub type Holds {}
Holds is tables.Shared { name = "hold" }

pub fn holds() -> sql.Rows<Holds> { Holds.rows().read_only() }
pub fn holds_to_manage(_: Curator) -> sql.Writable<Holds, sql.Everyone> { Holds.rows() }

pub type HeldParts {}
HeldParts is tables.Shared { name = "held_part" }

pub fn held_parts() -> sql.Rows<HeldParts> { HeldParts.rows().read_only() }

pub fn held_parts_to_manage(_: Curator) -> sql.Writable<HeldParts, sql.Everyone> {
  HeldParts.rows()
}

pub type Loans {}
Loans is tables.Shared { name = "loan" }

pub fn loans() -> sql.Rows<Loans> { Loans.rows().read_only() }
pub fn loans_to_manage(_: Curator) -> sql.Writable<Loans, sql.Everyone> { Loans.rows() }

// The returns that left part of a loan out. A loan's last return is the closing of its hold.
pub type EarlyReturns {}
EarlyReturns is tables.Shared { name = "early_return" }

pub fn early_returns() -> sql.Rows<EarlyReturns> { EarlyReturns.rows().read_only() }

pub fn early_returns_to_record(_: Curator) -> sql.Writable<EarlyReturns, sql.Everyone> {
  EarlyReturns.rows()
}

pub type Exhibits {}
Exhibits is tables.Shared { name = "exhibit" }

pub fn exhibits() -> sql.Rows<Exhibits> { Exhibits.rows().read_only() }
pub fn exhibits_to_manage(_: Curator) -> sql.Writable<Exhibits, sql.Everyone> { Exhibits.rows() }

pub type Disposals {}
Disposals is tables.Shared { name = "disposal" }

pub fn disposals() -> sql.Rows<Disposals> { Disposals.rows().read_only() }
pub fn disposals_to_manage(_: Curator) -> sql.Writable<Disposals, sql.Everyone> { Disposals.rows() }

// The record of changes.
pub type Entries {}
Entries is tables.Shared { name = "entry" }

pub fn entries() -> sql.Rows<Entries> { Entries.rows().read_only() }
pub fn entries_to_record(_: Curator) -> sql.Writable<Entries, sql.Everyone> { Entries.rows() }

pub type CorrectedValues {}
CorrectedValues is tables.Shared { name = "corrected_value" }

pub fn corrected_values() -> sql.Rows<CorrectedValues> { CorrectedValues.rows().read_only() }

pub fn corrected_values_to_record(_: Curator) -> sql.Writable<CorrectedValues, sql.Everyone> {
  CorrectedValues.rows()
}

pub type ReleasedParts {}
ReleasedParts is tables.Shared { name = "released_part" }

pub fn released_parts() -> sql.Rows<ReleasedParts> { ReleasedParts.rows().read_only() }

pub fn released_parts_to_record(_: Curator) -> sql.Writable<ReleasedParts, sql.Everyone> {
  ReleasedParts.rows()
}
