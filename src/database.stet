// The tables.
import server/db
import server/db_rules

pub type Migrations {}

// At startup the server runs any of these that it hasn't run before. To change a table, add a step
// at the end, and never edit one that has run.
pub Migrations is db.Schema {
  steps = [
    db.app_id("55000e3a902a9b32"),
    db.step(
      "create_account",
      """
        create table account (
          id bigserial primary key,
          name text not null unique,
          role text not null check (role in ('branch', 'printer', 'editor')),
          token_hash bytea unique);
        insert into account (name, role) values ('admin', 'editor')
        """,
    ),
    db.step(
      "create_volume",
      """
        create table volume (
          id bigserial primary key,
          title text not null unique,
          round bigint not null default 0);
        create table entry (
          volume_id bigint not null references volume,
          key text not null,
          agreed text not null,
          printed text not null,
          passages jsonb not null,
          primary key (volume_id, key))
        """,
    ),
    db.step(
      "create_correction",
      """
        create table correction (
          id bigserial primary key,
          volume_id bigint not null,
          entry text not null,
          requested_by bigint not null references account,
          old_wording text not null,
          replacement text not null,
          status text not null,
          rivals bigint[] not null,
          has_closed boolean not null,
          worked_in bigint,
          foreign key (volume_id, entry) references entry);
        create index correction_by_entry on correction (volume_id, entry);
        create index correction_by_volume on correction (volume_id, id)
        """,
    ),
    db.step(
      "create_proof",
      """
        create table proof (
          volume_id bigint not null references volume,
          round bigint not null,
          done bigint not null,
          partly_done bigint not null,
          missed bigint not null,
          waiting bigint not null,
          reopened bigint not null,
          unrequested_changes bigint not null,
          primary key (volume_id, round));
        create table finding (
          volume_id bigint not null references volume,
          round bigint not null,
          entry text not null,
          finding jsonb not null,
          primary key (volume_id, round, entry))
        """,
    ),
    db.step(
      "count_unrequested_changes",
      """
        alter table entry add column unrequested_changes bigint not null default 0;
        create index entry_with_changes on entry (volume_id, key) where unrequested_changes > 0
        """,
    ),
    db.step(
      "index_readiness",
      """
        create index entry_that_differs on entry (volume_id) where agreed <> printed;
        create index correction_by_status on correction (volume_id, status)
        """,
    ),
    db.step("add_cause", "alter table correction add column cause text not null"),
    db.step(
      "create_bill",
      """
        create table bill (
          id bigserial primary key,
          volume_id bigint not null,
          number text not null,
          round bigint not null,
          clan_total numeric(20, 2) not null,
          printer_total numeric(20, 2) not null,
          unique (volume_id, number),
          foreign key (volume_id, round) references proof);
        create table bill_line (
          bill_id bigint not null references bill on delete cascade,
          position bigint not null,
          correction_id bigint not null references correction,
          amount numeric(20, 2) not null check (amount >= 0),
          payer text not null,
          reason text not null,
          primary key (bill_id, position));
        create unique index clan_pays_once on bill_line (correction_id) where payer = 'clan'
        """,
    ),
    db_rules.on_insert(
      "clan_pays_for_its_own",
      "bill_line",
      """
        new.payer <> 'clan' or exists (
          select 1 from correction join bill on bill.id = new.bill_id
          where correction.id = new.correction_id
            and correction.cause = 'alteration' and correction.worked_in = bill.round)
        """,
    ),
    // These entries' passages were saved without the corrections that were set aside unfinished.
    db.step(
      "flag_forgotten_work",
      """
        alter table entry add column has_forgotten_work boolean not null default false;
        update entry set has_forgotten_work = true
        where (volume_id, key) in (
          select volume_id, entry from correction
          where status in ('rejected', 'superseded') and worked_in is not null and not has_closed)
        """,
    ),
    // These were saved without the wrong characters that the printer set in spoiling corrections.
    db.step(
      "flag_forgotten_misprints",
      """
        alter table entry add column has_forgotten_misprints boolean not null default false;
        update entry set has_forgotten_misprints = true
        where (volume_id, key) in (
          select volume_id, entry from correction where worked_in is not null and not has_closed)
        """,
    ),
    db.step(
      "create_ruling",
      """
        create table ruling (
          id bigserial primary key,
          volume_id bigint not null,
          entry text not null,
          round bigint not null,
          ruled_by bigint not null references account,
          note text not null,
          new_correction bigint references correction,
          corrections jsonb not null,
          foreign key (volume_id, entry) references entry);
        create index ruling_by_entry on ruling (volume_id, entry, id);
        create index ruling_by_volume on ruling (volume_id, id);
        alter table correction add column rulings bigint[] not null default array[]::bigint[]
        """,
    ),
    db.step("add_partial", "alter table proof add column partial boolean not null default false"),
    // A volume that's already saved has no record of which entries its partial proofs listed.
    db.step(
      "create_unproofed_entry",
      """
        create table unproofed_entry (
          volume_id bigint not null references volume,
          key text not null,
          primary key (volume_id, key));
        insert into unproofed_entry
        select volume_id, key from entry
        where volume_id not in (select volume_id from proof where not partial)
        """,
    ),
  ]
}
