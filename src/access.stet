// Who is calling, and which rows they may reach. A statement takes each table from one of these
// functions.

import error
import json { Json }
import keys
import sql { Row }
import server/auth
import server/db { Tx }
import server/http { SignedIn, Staff }
import server/tables
import server/verbs
import ./correction { Round }

// ## Callers

// In order of rank, since the library knows a role by its number.
pub type Role = branch | printer | editor
pub Role is Json
pub Role is Row

pub type Editor = Staff<Text>

pub fn account_of(editor: Editor) -> Int { editor.id.to_int() else panic("sign_in gives a number") }

// A branch or an editor. The printer can't ask for work that the clan would pay for.
pub check ClanMember { pub readonly account_id: Int }

pub ClanMember is verbs.Caller<Text> {
  checks = ["not the printer"]

  fn admit(take by: SignedIn<Text>, _given: (), edit _tx: verbs.NoDatabase) -> ClanMember {
    if by.role == Int(Role.printer) { fail error.forbidden() }
    ClanMember { account_id: by.id.to_int() else panic("sign_in gives a number") }
  }
}

// The printer, or an editor who passes on what the printer sent.
pub type PrinterOrEditor = verbs.HasRole<Text, 1>

expect Role.all.filter(role => Int(role) >= 1) == [:printer, :editor]

// The first migration adds this account, which is an editor's.
const admin_id: Str = "1"

data TokenOwner is Row { id: Int, role: Role }

// The admin's token is a setting. Every other is stored, as its hash.
pub fn sign_in(request: http.SignInRequest, admin_token: keys.Key) -> auth.SignIn<Text> {
  proof = auth.verify_key("ADMIN_TOKEN", request.bearer(), admin_token) catch e {
    return auth.key_unavailable(e)
  }

  if proof is not none {
    return auth.by_proof_lookup(proof, _ => :found(copy admin_id, Int(Role.editor)))
  }

  auth.by_hash(request.bearer(), hash => {
    owner = Accounts.whole().find_by_token<TokenOwner>("token_hash", hash) else return :unknown
    :found("{owner.id}", Int(owner.role))
  })
}

// ## Tables

pub type Accounts {}

Accounts is tables.OfMember {
  name = "account"
  member_column = "id"
}

pub fn accounts(editor: Editor) -> sql.Writable<Accounts, sql.Everyone> {
  Accounts.whole().for_staff(editor)
}

// The book is the whole clan's, so anyone who is signed in may read it.

pub type Volumes {}
Volumes is tables.Shared { name = "volume" }

pub type Entries {}

Entries is tables.Shared {
  name = "entry"
  fixed = ["volume_id", "key"]
}

// The keys of a manuscript that no proof has listed.
pub type UnproofedEntries {}
UnproofedEntries is tables.Shared { name = "unproofed_entry" }

pub type Corrections {}

Corrections is tables.Shared {
  name = "correction"
  fixed = ["volume_id", "entry", "requested_by", "cause"]
}

pub type Rulings {}
Rulings is tables.Shared { name = "ruling" }

pub type Proofs {}
Proofs is tables.Shared { name = "proof" }

pub type Findings {}
Findings is tables.Shared { name = "finding" }

pub fn volumes() -> sql.Rows<Volumes> { Volumes.rows().read_only() }

pub fn volumes_to_add(_: Editor) -> sql.Writable<Volumes, sql.Everyone> { Volumes.rows() }

pub fn all_entries() -> sql.Rows<Entries> { Entries.rows().read_only() }

pub fn entries(volume_id: Int) -> sql.Rows<Entries> {
  all_entries().where("volume_id = {volume_id}")
}

pub fn unproofed_entries() -> sql.Rows<UnproofedEntries> { UnproofedEntries.rows().read_only() }

pub fn corrections() -> sql.Rows<Corrections> { Corrections.rows().read_only() }

pub fn rulings(volume_id: Int) -> sql.Rows<Rulings> {
  Rulings.rows().where("volume_id = {volume_id}").read_only()
}

pub fn proofs(volume_id: Int) -> sql.Rows<Proofs> {
  Proofs.rows().where("volume_id = {volume_id}").read_only()
}

pub fn findings(volume_id: Int) -> sql.Rows<Findings> {
  Findings.rows().where("volume_id = {volume_id}").read_only()
}

// Bills are between the printer and the editors.

pub type Bills {}
Bills is tables.Shared { name = "bill" }

pub type BillLines {}
BillLines is tables.Shared { name = "bill_line" }

pub fn bills(_: PrinterOrEditor) -> sql.Rows<Bills> { Bills.rows().read_only() }

pub fn bill_lines(_: PrinterOrEditor) -> sql.Rows<BillLines> { BillLines.rows().read_only() }

// ## Changing a volume
// Whatever changes a volume's rows has to lock it first. So those changes take turns, across all
// copies of the server, and what each has read is still true when it commits.

pub check LockedVolume { pub readonly id: Int, pub readonly round: Round }

data LatestRound is Row { id: Int, round: Round }

pub fn lock_volume(edit tx: Tx, id: Int) -> LockedVolume {
  found = error.found(tx.find_for_update<LatestRound>(Volumes.rows(), id))
  LockedVolume { id, round: found.round }
}

pub fn lock_volume_of_bill(edit tx: Tx, _: Editor, bill_id: Int) -> LockedVolume {
  id = error.found(tx.one<Int>("select volume_id from {Bills.rows()} where id = {bill_id}"))
  lock_volume(edit tx, id)
}

pub fn volume_to_change(volume: LockedVolume) -> sql.Writable<Volumes, sql.Everyone> {
  Volumes.rows().where("id = {volume.id}")
}

pub fn entries_to_change(volume: LockedVolume) -> sql.Writable<Entries, sql.Everyone> {
  Entries.rows().where("volume_id = {volume.id}")
}

pub fn unproofed_to_change(volume: LockedVolume) -> sql.Writable<UnproofedEntries, sql.Everyone> {
  UnproofedEntries.rows().where("volume_id = {volume.id}")
}

pub fn corrections_to_change(volume: LockedVolume) -> sql.Writable<Corrections, sql.Everyone> {
  Corrections.rows().where("volume_id = {volume.id}")
}

pub fn rulings_to_add(_: Editor, _: LockedVolume) -> sql.Writable<Rulings, sql.Everyone> {
  Rulings.rows()
}

pub fn proofs_to_add(_: LockedVolume) -> sql.Writable<Proofs, sql.Everyone> { Proofs.rows() }

pub fn findings_to_add(_: LockedVolume) -> sql.Writable<Findings, sql.Everyone> { Findings.rows() }

pub fn bills_to_change(volume: LockedVolume) -> sql.Writable<Bills, sql.Everyone> {
  Bills.rows().where("volume_id = {volume.id}")
}

pub fn bill_lines_to_add(_: LockedVolume) -> sql.Writable<BillLines, sql.Everyone> {
  BillLines.rows()
}
