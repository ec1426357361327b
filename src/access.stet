// Who is calling, and which rows they may reach. A statement takes each table from one of these
// functions, so a handler can only change what its caller's type allows.

import error
import json { Json }
import keys
import sql { Row }
import server/auth
import server/db { Tx }
import server/db_group
import server/http { SignedIn }
import server/owned
import server/tables { Admits }
import server/verbs
import ./kept_answers

// ## Callers

// In order of rank, since the library knows a role by its number.
pub type Role = scheduler | engineer | admin
pub Role is Json
pub Role is Row

// The first migration adds the plant and the admin's account.
const plant_id: Str = "1"
pub const admin_id = 1

// Who signed in, and with which stored token. It has no hash if they sent ADMIN_TOKEN.
pub type Bearer { account_id: Int, token_hash: [u8; 32]? }

fn Bearer.id(self) -> Text { "{@account_id}" }

data TokenOwner is Row { id: Int, role: Role }

// The admin's token is a setting. Every other is stored, as its hash.
pub fn sign_in(request: http.SignInRequest, admin_token: keys.Key) -> auth.SignIn<Bearer> {
  proof = auth.verify_key("ADMIN_TOKEN", request.bearer(), admin_token) catch e {
    return auth.key_unavailable(e)
  }

  if proof is not none {
    admin = Bearer { account_id: admin_id, token_hash: none }
    return auth.by_proof_lookup_with_id(proof, _ => :found(admin, Int(Role.admin)), Bearer.id)
  }

  auth.by_hash_with_id(request.bearer(), find_bearer, Bearer.id)
}

fn find_bearer(take hash: [u8; 32]) -> auth.LookupResult<Bearer> {
  owner = Accounts.whole().find_by_token<TokenOwner>("token_hash", hash) else return :unknown
  :found(Bearer { account_id: owner.id, token_hash: hash }, Int(owner.role))
}

// There's one plant, which owns every row. That gives changes one lock to take turns on.
pub type PlantKind {}
pub PlantKind is auth.TenantKind { name = "plant" }
pub type Plant = owned.TenantOf<PlantKind>

data Membership is Row { role: Role }

fn find_account(by: SignedIn<Bearer>, edit tx: Tx) -> (Plant, Membership) {
  Accounts.admit_in(edit tx, by.owner(), plant_id)
}

fn Bearer.still_has_token(self, edit tx: Tx, plant: Plant) -> Bool {
  hash = @token_hash else return true
  tx.one<Int>("""
    select id from {Accounts.readable(plant)} where id = {@account_id} and token_hash = {hash}
    """)
    is not none
}

fn admit_at_least(least: Role, by: SignedIn<Bearer>, edit tx: Tx) -> Plant {
  (plant, membership) = find_account(by, edit tx)

  // The token may have been replaced since sign-in. A change now has the plant's lock, so it can't
  // be replaced from here to the commit.
  if not by.id.still_has_token(edit tx, plant) { fail error.new(401, "that token has ended") }
  if Int(membership.role) < Int(least) { fail error.forbidden() }
  plant
}

// Anyone who has an account.
pub check Viewer { pub readonly plant: Plant }

pub Viewer is verbs.Caller<Bearer> {
  checks = ["account"]
  fn admit(take by: SignedIn<Bearer>, _given: (), edit tx: Tx) -> Viewer {
    Viewer { plant: admit_at_least(:scheduler, by, edit tx) }
  }
}

// An engineer or the admin.
pub check Editor { pub readonly plant: Plant }

pub Editor is verbs.Caller<Bearer> {
  checks = ["account", "engineer"]
  fn admit(take by: SignedIn<Bearer>, _given: (), edit tx: Tx) -> Editor {
    claim if succeeds {
      any find_account returned (_, membership) { membership.role is :engineer | :admin }
    }

    Editor { plant: admit_at_least(:engineer, by, edit tx) }
  }
}

pub check Admin { plant: Plant }

pub Admin is verbs.Caller<Bearer> {
  checks = ["account", "admin"]
  fn admit(take by: SignedIn<Bearer>, _given: (), edit tx: Tx) -> Admin {
    claim if succeeds {
      any find_account returned (_, membership) { membership.role is :admin }
    }

    Admin { plant: admit_at_least(:admin, by, edit tx) }
  }
}

// ## Tables

pub type Accounts {}

Accounts is tables.OfTenant {
  Tenant = PlantKind
  name = "account"
  tenant_column = "plant_id"
}

Accounts is tables.Admits {
  Row = Membership
  member_column = "id"
}

pub type Units {}

Units is tables.OfTenant {
  Tenant = PlantKind
  name = "unit"
  tenant_column = "plant_id"
}

pub type Pipes {}

Pipes is tables.OfTenant {
  Tenant = PlantKind
  name = "pipe"
  tenant_column = "plant_id"
}

pub type Outages {}

Outages is tables.OfTenant {
  Tenant = PlantKind
  name = "outage"
  tenant_column = "plant_id"
}

pub type Recipes {}

Recipes is tables.OfTenant {
  Tenant = PlantKind
  name = "recipe"
  tenant_column = "plant_id"
}

pub type RecipeSteps {}

RecipeSteps is tables.OfTenant {
  Tenant = PlantKind
  name = "recipe_step"
  tenant_column = "plant_id"
}

// src/main.stet lets four functions make tables writable, so each claims to leave the others'
// alone.
spec fn leaves_accounts_alone() -> Bool { tables.OfTenant.writable<Accounts> never called }

spec fn leaves_equipment_alone() -> Bool {
  tables.OfTenant.writable<Units> never called and tables.OfTenant.writable<Pipes> never called
}

spec fn leaves_outages_alone() -> Bool { tables.OfTenant.writable<Outages> never called }

pub fn accounts(admin: Admin) -> sql.Writable<Accounts> {
  claim leaves_equipment_alone() and leaves_outages_alone()

  Accounts.writable(admin.plant)
}

pub fn units(plant: Plant) -> sql.Rows<Units> { Units.readable(plant) }

pub fn pipes(plant: Plant) -> sql.Rows<Pipes> { Pipes.readable(plant) }

// This is the only way to write units or pipes, so no change to them can leave an old answer.
pub fn equipment_to_edit(
  edit tx: Tx,
  editor: Editor,
) -> (sql.Writable<Units>, sql.Writable<Pipes>) {
  claim leaves_accounts_alone() and leaves_outages_alone()
  claim if succeeds {
    any kept_answers.drop_answers(_, plant) returned _ { plant == editor.plant }
  }

  kept_answers.drop_answers(edit tx, editor.plant)
  (Units.writable(editor.plant), Pipes.writable(editor.plant))
}

pub fn outages(plant: Plant) -> sql.Rows<Outages> { Outages.readable(plant) }

// This needn't drop any answer, since a question names the units that are out of service.
pub fn outages_to_edit(editor: Editor) -> sql.Writable<Outages> {
  claim leaves_accounts_alone() and leaves_equipment_alone()

  Outages.writable(editor.plant)
}

pub fn recipes(plant: Plant) -> sql.Rows<Recipes> { Recipes.readable(plant) }

pub fn recipe_steps(plant: Plant) -> sql.Rows<RecipeSteps> { RecipeSteps.readable(plant) }

// A recipe and its steps can only be written as a group.
pub fn recipe_to_edit(editor: Editor, tag: Str) -> db_group.Key {
  claim leaves_accounts_alone() and leaves_equipment_alone() and leaves_outages_alone()

  db_group.owned_tables(Recipes.writable(editor.plant))
    .with_table(RecipeSteps.writable(editor.plant))
    .key([tag])
}
