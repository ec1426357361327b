// The tables. `stet test` checks every statement in the program against them.
import server/cached
import server/db
import server/db_group
import server/idempotency_sql

pub type Migrations {}

// At startup the server runs any of these that it hasn't run before. To change a table, add a step
// at the end, and never edit one that has run. For a rule that spans rows, such as a total, add a
// step from server/db_rules (`stet doc SQL-RULES.checked`).
pub Migrations is db.Schema {
  steps = [
    // Another app has another id, so neither starts on the other's database. Only change it if you
    // copy this project to begin a new app.
    db.app_id("b2f87ce2a61f19e3"),
    idempotency_sql.create_table,
    db.step(
      "create_account",
      """
        create table plant (id bigint primary key);
        create table account (
          id bigserial primary key,
          plant_id bigint not null references plant,
          name text not null,
          role text not null,
          token_hash bytea unique);
        insert into plant (id) values (1);
        insert into account (plant_id, name, role) values (1, 'admin', 'admin')
        """,
    ),
    db.step(
      "create_unit",
      """
        create table unit (
          plant_id bigint not null references plant,
          tag text collate "C" not null,
          capabilities text[] not null,
          min_volume_ml bigint not null,
          max_volume_ml bigint not null,
          primary key (plant_id, tag),
          constraint has_working_range check (min_volume_ml between 0 and max_volume_ml))
        """,
    ),
    // A pipe works both ways, so it has one row, with the lower of its units' tags first.
    db.step(
      "create_pipe",
      """
        create table pipe (
          plant_id bigint not null,
          low_tag text collate "C" not null,
          high_tag text collate "C" not null,
          primary key (plant_id, low_tag, high_tag),
          foreign key (plant_id, low_tag) references unit on delete cascade,
          foreign key (plant_id, high_tag) references unit on delete cascade,
          constraint has_ends_in_order check (low_tag < high_tag));
        create index pipe_by_high_tag on pipe (plant_id, high_tag, low_tag)
        """,
    ),
    db_group.create_table,
    db.step(
      "create_recipe",
      """
        create table recipe (
          plant_id bigint not null references plant,
          tag text collate "C" not null,
          name text not null,
          primary key (plant_id, tag));
        create table recipe_step (
          plant_id bigint not null,
          recipe_tag text collate "C" not null,
          position bigint not null,
          name text not null,
          capabilities jsonb not null,
          volume_ml bigint not null,
          primary key (plant_id, recipe_tag, position),
          foreign key (plant_id, recipe_tag) references recipe)
        """,
    ),
    cached.create_table,
    // The first admin's token is ADMIN_TOKEN. A stored one would go on working after that changed.
    db.step(
      "forbid_first_admins_stored_token",
      """
        update account set token_hash = null where id = 1;
        alter table account
          add constraint has_one_token check (id <> 1 or token_hash is null)
        """,
    ).ignorable(),
    // An older build would put units that are out of service in trains, so it must not start.
    db.step(
      "create_outage",
      """
        create table outage (
          plant_id bigint not null,
          unit_tag text collate "C" not null,
          starts_at timestamptz not null,
          ends_at timestamptz not null,
          primary key (plant_id, unit_tag),
          foreign key (plant_id, unit_tag) references unit on delete cascade,
          constraint ends_after_it_starts check (starts_at < ends_at))
        """,
    ).block_rollback(),
  ]
}
