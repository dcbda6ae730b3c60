// The tables. `stet test` checks every statement in the program against them.
import sql
import server/db
import server/db_rules
import server/idempotency_sql

const check_totals: Sql = embed "check_totals.sql"

pub type Migrations {}

// At startup the server runs any of these that it hasn't run before. To change a table, add a step
// at the end, and never edit one that has run. For a rule that spans rows, such as a total, add a
// step from server/db_rules (`stet doc SQL-RULES.checked`).
pub Migrations is db.Schema {
  steps = [
    // Another app has another id, so neither starts on the other's database. Only change it if you
    // copy this project to begin a new app.
    db.app_id("65e3c7e06602f7e0"),
    idempotency_sql.create_table,
    db.step(
      "create_account",
      """
        create table account (
          id bigserial primary key,
          name text not null,
          role text not null,
          token_hash bytea unique);
        insert into account (name, role) values ('admin', 'admin')
        """,
    ),
    db.step(
      "create_vessel",
      "create table vessel (id bigserial primary key, name text not null unique)",
    ),
    db.step(
      "create_correction_table",
      """
        create table correction_table (
          id bigserial primary key,
          name text not null unique,
          entries jsonb not null)
        """,
    ),
    db.step(
      "create_voyage",
      """
        create table voyage (
          id bigserial primary key,
          vessel_id bigint not null references vessel,
          reference text not null,
          started_on date not null,
          table_id bigint not null references correction_table,
          unreliable_because text,
          unique (vessel_id, reference));
        create table parcel (
          voyage_id bigint not null references voyage,
          position bigint not null,
          receiver text not null,
          bill_of_lading_liters bigint not null check (bill_of_lading_liters > 0),
          allowance_percent numeric(6, 3) not null check (allowance_percent between 0 and 100),
          primary key (voyage_id, position),
          unique (voyage_id, receiver))
        """,
    ),
    db.step(
      "create_port_call",
      """
        create table port_call (
          voyage_id bigint not null references voyage,
          number bigint not null,
          survey jsonb not null,
          entered_by bigint not null references account,
          entered_at timestamptz not null,
          primary key (voyage_id, number))
        """,
    ),
    // The totals are kept so that a bias doesn't have to read every earlier survey.
    db.step(
      "close_voyages",
      """
        alter table voyage
          add is_closed boolean not null default false,
          add ship_loaded_liters bigint check (ship_loaded_liters > 0),
          add shore_loaded_liters bigint check (shore_loaded_liters > 0),
          add constraint totals_while_closed check (
            is_closed = (ship_loaded_liters is not null)
            and is_closed = (shore_loaded_liters is not null))
        """,
    ),

    // A closed voyage is frozen. Handlers refuse first, with 409, so these have no message. They
    // see the voyage as it is at the commit, so one transaction can't both correct and close it.
    db_rules.on_insert(
      "call_added_while_open",
      "port_call",
      """
        not exists (select 1 from voyage where voyage.id = new.voyage_id and voyage.is_closed)
        """,
    ),
    db_rules.on_update(
      "call_changed_while_open",
      "port_call",
      """
        not exists (select 1 from voyage where voyage.id = old.voyage_id and voyage.is_closed)
        and not exists (select 1 from voyage where voyage.id = new.voyage_id and voyage.is_closed)
        """,
    ),
    db_rules.on_delete(
      "call_removed_while_open",
      "port_call",
      """
        not exists (select 1 from voyage where voyage.id = old.voyage_id and voyage.is_closed)
        """,
    ),
    db_rules.on_insert(
      "parcel_added_while_open",
      "parcel",
      """
        not exists (select 1 from voyage where voyage.id = new.voyage_id and voyage.is_closed)
        """,
    ),
    db_rules.on_update(
      "parcel_changed_while_open",
      "parcel",
      """
        not exists (select 1 from voyage where voyage.id = old.voyage_id and voyage.is_closed)
        and not exists (select 1 from voyage where voyage.id = new.voyage_id and voyage.is_closed)
        """,
    ),
    db_rules.on_delete(
      "parcel_removed_while_open",
      "parcel",
      """
        not exists (select 1 from voyage where voyage.id = old.voyage_id and voyage.is_closed)
        """,
    ),
    db_rules.on_update(
      "terms_changed_while_open",
      "voyage",
      """
        (new.vessel_id, new.reference, new.started_on, new.table_id)
          = (old.vessel_id, old.reference, old.started_on, old.table_id)
        or not exists (select 1 from voyage where voyage.id = new.id and voyage.is_closed)
        """,
    ),
    db_rules.on_delete("voyage_removed_while_open", "voyage", "not old.is_closed"),
    db_rules.on_update("table_is_final", "correction_table", "new.entries = old.entries"),

    // Later voyages' biases rest on the stored totals, so the database works them out again from
    // the readings whenever they're written. The rules above then keep the readings as they were.
    // It's a plain trigger because db_rules, given a rule that reads both surveys and tables, makes
    // the writers of all voyages take turns.
    db.step("check_totals", check_totals),

    // The first admin signs in by ADMIN_TOKEN alone. A stored token would outlast a change of that.
    db.step(
      "first_admin_has_no_stored_token",
      """
        update account set token_hash = null where id = 1;
        alter table account
          add constraint first_admin_has_no_stored_token check (id <> 1 or token_hash is null)
        """,
    ),

    // By default, a key lets one statement remove or renumber a row and put another in its place,
    // which would get around the rules above. So give each new key `restrict` too.
    db.step(
      "restrict_voyage_keys",
      """
        alter table voyage
          drop constraint voyage_vessel_id_fkey,
          add constraint voyage_vessel_id_fkey foreign key (vessel_id) references vessel
            on update restrict on delete restrict,
          drop constraint voyage_table_id_fkey,
          add constraint voyage_table_id_fkey foreign key (table_id) references correction_table
            on update restrict on delete restrict
        """,
    ),
    db.step(
      "restrict_parcel_keys",
      """
        alter table parcel
          drop constraint parcel_voyage_id_fkey,
          add constraint parcel_voyage_id_fkey foreign key (voyage_id) references voyage
            on update restrict on delete restrict
        """,
    ),
    db.step(
      "restrict_port_call_keys",
      """
        alter table port_call
          drop constraint port_call_voyage_id_fkey,
          add constraint port_call_voyage_id_fkey foreign key (voyage_id) references voyage
            on update restrict on delete restrict,
          drop constraint port_call_entered_by_fkey,
          add constraint port_call_entered_by_fkey foreign key (entered_by) references account
            on update restrict on delete restrict
        """,
    ),

    // One reason covers all of the doubts that are accepted at a closing.
    db.step(
      "accept_doubts",
      """
        alter table voyage
          add accepted_because text,
          add constraint accepted_while_closed check (is_closed or accepted_because is null)
        """,
    ),

    // A claim names its receiver, and not a parcel's row, since new terms replace all of those.
    db.step(
      "create_claim",
      """
        create table claim (
          id bigserial primary key,
          voyage_id bigint not null references voyage on update restrict on delete restrict,
          receiver text not null,
          reference text not null,
          received_on date not null,
          claimed_liters bigint not null check (claimed_liters between 1 and 1000000000),
          status text not null default 'open' check (status in ('open', 'settled', 'void')),
          void_because text,
          constraint void_has_reason check ((status = 'void') = (void_because is not null)));
        create unique index claim_reference on claim (voyage_id, reference) where status <> 'void';
        create index claim_by_receiver on claim (voyage_id, receiver)
        """,
    ),
    db_rules.always(
      "claim_has_parcel",
      "claim",
      """
        status = 'void' or exists (
          select 1 from parcel
          where parcel.voyage_id = claim.voyage_id and parcel.receiver = claim.receiver)
        """,
    ),

    // A settlement is stored whole or not at all, and outlasts its claim's voiding. The report is
    // the text that was sent, so it reads the same even if a later build words reports differently.
    db.step(
      "settle_claims",
      """
        alter table claim
          add paid_liters bigint check (paid_liters between 0 and claimed_liters),
          add payable_liters bigint,
          add settled_because text,
          add settled_by bigint references account on update restrict on delete restrict,
          add settled_at timestamptz,
          add kept_report text,
          add constraint settlement_is_whole check (
            num_nulls(paid_liters, payable_liters, settled_by, settled_at, kept_report) in (0, 5)
            and (paid_liters is not null or settled_because is null)),
          add constraint settled_has_settlement check (
            status = 'void' or (status = 'settled') = (paid_liters is not null))
        """,
    ),
    db_rules.on_insert("claim_starts_open", "claim", "new.status = 'open'"),
    db_rules.on_update(
      "claim_is_final",
      "claim",
      """
        (new.id, new.voyage_id, new.receiver, new.reference, new.received_on, new.claimed_liters)
          = (old.id, old.voyage_id, old.receiver, old.reference, old.received_on, old.claimed_liters)
        and (old.status <> 'void' or new.void_because = old.void_because)
        """,
    ),
    db_rules.on_update(
      "settlement_is_final",
      "claim",
      """
        (old.status = 'open' and new.status = 'settled')
        or (new.paid_liters, new.payable_liters, new.settled_because, new.settled_by,
            new.settled_at, new.kept_report)
          is not distinct from (old.paid_liters, old.payable_liters, old.settled_because,
            old.settled_by, old.settled_at, old.kept_report)
        """,
    ),
    db_rules.on_delete("claim_is_kept", "claim", "false"),

    // The database can't work out what's payable, so a settlement says what it was. This can't be
    // an `always`, since a correction may leave a receiver overpaid.
    db_rules.on_update(
      "paid_within_payable",
      "claim",
      """
        new.status <> 'settled' or old.status = 'settled' or new.paid_liters = 0
        or new.payable_liters >= (
          select coalesce(sum(other.paid_liters), 0) from claim other
          where other.voyage_id = new.voyage_id and other.receiver = new.receiver
            and other.status = 'settled')
        """,
    ),
    db.step(
      "exclude_stages",
      """
        alter table parcel add excluded_stages text[] not null default array[]::text[]
          check (excluded_stages <@ array['loading', 'at_sea', 'discharge'])
        """,
    ),

    // Each change to a vessel's history reads her row, which `vessels.hold_history` writes.
    db.step(
      "history_reads_vessel",
      """
        create function read_vessel() returns trigger language plpgsql as $$
        begin
          perform from vessel where id = new.vessel_id;
          return null;
        end $$;
        create trigger history_reads_vessel after update of is_closed, unreliable_because on voyage
        for each row execute function read_vessel()
        """,
    ),

    // A closed voyage can gain a doubt when a later build looks for more, and nobody accepted that.
    db.step(
      "keep_accepted_doubts",
      """
        alter table voyage
          add accepted_doubts text[],
          add constraint doubts_while_closed check (is_closed or accepted_doubts is null)
        """,
    ),
  ]
}
