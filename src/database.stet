// The tables, and the rules that the database keeps about them, in the order that they were added.
// Every rule here holds today, except for the two under "Dropped rules" at the end.
import sql
import server/db
import server/db_group
import server/db_rules
import server/idempotency_sql
import server/members_sql
import server/session_sql

pub type Migrations {}

// At startup the server runs any step that it hasn't run before. One that has run must keep its
// name, its SQL and its place. So to change a table or a rule, add a stage at the end.
pub Migrations is db.Schema { steps = Stage.all.flat_map(stage => stage.steps()) }

pub type Stage =
  | library_tables
  | books
  | final_lines
  | sound_lines
  | readable_rows
  | openings
  | adjustments
  | moves
  | racing_corrections
  | given_ids
  | readable_times

pub fn Stage.steps(self) -> List<db.Step> {
  match self {
    :library_tables => library_table_steps
    :books => book_steps
    :final_lines => final_line_steps
    :sound_lines => sound_line_steps
    :readable_rows => readable_row_steps
    :openings => opening_steps
    :adjustments => adjustment_steps
    :moves => move_steps
    :racing_corrections => racing_correction_steps
    :given_ids => given_id_steps
    :readable_times => readable_time_steps
  }
}

// ## The libraries' tables

const library_table_steps: List<db.Step> = [
  db.app_id("ce1a16e274824633"),
  idempotency_sql.create_table,
  members_sql.create_table,
  session_sql.create_table,
]

// ## The books: materials, tickets, deductions and closings

const book_steps: List<db.Step> = [
  db.step(
    "create_material",
    """
      create table material (
        name text primary key,
        first_week date not null check (extract(isodow from first_week) = 1),
        opening_stock_kg bigint not null check (opening_stock_kg >= 0))
      """,
  ),
  db_group.create_table,
  db.step(
    "create_weeks",
    """
      create table ticket (
        id bigserial primary key,
        material text not null references material,
        week date not null check (extract(isodow from week) = 1),
        kind text not null check (kind in ('inbound', 'bale', 'residue')),
        day date not null,
        label text,
        grade text,
        gross_kg bigint not null,
        tare_kg bigint not null,
        corrects bigint references ticket,
        replaced_kg bigint not null,
        reason text,
        recorded_by text not null references st_member,
        recorded_at timestamptz not null default now(),
        constraint tare_within_gross check (0 <= tare_kg and tare_kg <= gross_kg),
        constraint only_corrections_replace check (corrects is not null or replaced_kg = 0));
      create index ticket_by_week on ticket (material, week, id);

      create table deduction (
        id bigserial primary key,
        material text not null references material,
        week date not null check (extract(isodow from week) = 1),
        ticket_id bigint not null references ticket,
        kg bigint not null check (kg >= 0),
        corrects bigint references deduction,
        replaced_kg bigint not null,
        reason text not null,
        recorded_by text not null references st_member,
        recorded_at timestamptz not null default now(),
        constraint only_corrections_replace check (corrects is not null or replaced_kg = 0));
      create index deduction_by_week on deduction (material, week, id);

      create table closing (
        material text not null references material,
        week date not null check (extract(isodow from week) = 1),
        inbound_kg bigint not null,
        deducted_kg bigint not null,
        bales_kg bigint not null,
        residue_kg bigint not null,
        opening_stock_kg bigint not null,
        closing_stock_kg bigint not null,
        tolerance_kg bigint not null,
        closed_by text not null references st_member,
        closed_at timestamptz not null default now(),
        primary key (material, week))
      """,
  ),
  db_rules.on_update(
    "first_week_has_every_ticket",
    "material",
    "not exists (select 1 from ticket where material = new.name and week < new.first_week)",
    message: "there are tickets before that week",
  ),
  db_rules.on_insert(
    "stock_carries_over",
    "closing",
    """
      exists (
        select 1 from material where name = new.material
        and first_week = new.week and opening_stock_kg = new.opening_stock_kg)
      or exists (
        select 1 from closing earlier where earlier.material = new.material
        and earlier.week = new.week - 7 and earlier.closing_stock_kg = new.opening_stock_kg)
      """,
  ),
  db_rules.on_update(
    "opening_is_final_once_closed",
    "material",
    "not exists (select 1 from closing where material = new.name)",
    message: "the material's first week is closed",
  ),
  db.step(
    "index_by_ticket",
    """
      create index ticket_by_original on ticket (corrects);
      create index deduction_by_ticket on deduction (ticket_id)
      """,
  ),
  db_rules.always(
    "deductions_within_net",
    "ticket",
    """
      (select coalesce(sum(kg - replaced_kg), 0) from deduction where ticket_id = ticket.id)
      <= gross_kg - tare_kg + (
        select coalesce(sum(later.gross_kg - later.tare_kg - later.replaced_kg), 0)
        from ticket later where later.corrects = ticket.id)
      """,
    message: "the load's deductions would come to more than its net weight",
  ),
  db.step(
    "index_deduction_corrections",
    "create index deduction_by_original on deduction (corrects)",
  ),

  // A correction names an original, and replaces exactly what had been counted for it. So a
  // ticket's lines add up to its latest net weight, and likewise a deduction's.
  db_rules.on_insert(
    "ticket_is_counted_once",
    "ticket",
    """
      new.corrects is null or new.replaced_kg = (
        select original.gross_kg - original.tare_kg from ticket original
        where original.id = new.corrects and original.corrects is null
        and original.material = new.material and original.kind = new.kind
      ) + (
        select coalesce(sum(earlier.gross_kg - earlier.tare_kg - earlier.replaced_kg), 0)
        from ticket earlier where earlier.corrects = new.corrects and earlier.id < new.id)
      """,
  ),
  db_rules.on_insert(
    "deduction_is_counted_once",
    "deduction",
    """
      new.corrects is null or new.replaced_kg = (
        select original.kg from deduction original
        where original.id = new.corrects and original.corrects is null
        and original.ticket_id = new.ticket_id
      ) + (
        select coalesce(sum(earlier.kg - earlier.replaced_kg), 0)
        from deduction earlier where earlier.corrects = new.corrects and earlier.id < new.id)
      """,
  ),
  db.step(
    "index_by_week",
    """
      create index ticket_across_materials on ticket (week, id);
      create index deduction_across_materials on deduction (week, id)
      """,
  ),
]

// ## Nothing is edited, and a closed week takes no line

// books.stet is proved to keep each rule in this list. Here they stop any other program too.
const final_line_steps: List<db.Step> = [
  db_rules.on_update("ticket_is_never_edited", "ticket", "false"),
  db_rules.on_delete("ticket_is_never_removed", "ticket", "false"),
  db_rules.on_update("deduction_is_never_edited", "deduction", "false"),
  db_rules.on_delete("deduction_is_never_removed", "deduction", "false"),
  db_rules.on_update("closing_is_never_edited", "closing", "false"),
  db_rules.on_delete("closing_is_never_removed", "closing", "false"),
  db_rules.on_insert(
    "ticket_is_in_an_open_week",
    "ticket",
    "not exists (select 1 from closing where material = new.material and week = new.week)",
  ),
  db_rules.on_insert(
    "deduction_is_in_an_open_week",
    "deduction",
    "not exists (select 1 from closing where material = new.material and week = new.week)",
  ),
]

// ## Where a line may go, and what a closing has to add up to

const sound_line_steps: List<db.Step> = [
  // With first_week_has_every_ticket, this keeps a ticket out of a week that can never close.
  db_rules.on_insert(
    "ticket_is_not_before_first_week",
    "ticket",
    "exists (select 1 from material where name = new.material and first_week <= new.week)",
  ),
  dropped_own_week_rule,
  db_rules.on_insert(
    "only_a_bale_has_a_grade",
    "ticket",
    "(new.kind = 'bale') = (new.grade is not null)",
  ),

  // It has to name the original, or deductions_within_net would allow each of a load's
  // corrections its own deductions.
  db_rules.on_insert(
    "deduction_is_from_an_inbound_load",
    "deduction",
    """
      exists (
        select 1 from ticket where ticket.id = new.ticket_id
        and ticket.kind = 'inbound' and ticket.corrects is null
        and ticket.material = new.material and ticket.week <= new.week)
      """,
  ),
  db_rules.on_insert(
    "deduction_follows_its_original",
    "deduction",
    """
      new.corrects is null or exists (
        select 1 from deduction original
        where original.id = new.corrects and original.week <= new.week)
      """,
  ),

  // A closing is final, so another program mustn't be able to add a wrong one.
  db_rules.on_insert(
    "closing_adds_up_its_lines",
    "closing",
    """
      exists (
        select 1 from ticket where material = new.material and week = new.week
        having new.inbound_kg
          = coalesce(sum(gross_kg - tare_kg - replaced_kg) filter (where kind = 'inbound'), 0)
        and new.bales_kg
          = coalesce(sum(gross_kg - tare_kg - replaced_kg) filter (where kind = 'bale'), 0)
        and new.residue_kg
          = coalesce(sum(gross_kg - tare_kg - replaced_kg) filter (where kind = 'residue'), 0))
      and new.deducted_kg = (
        select coalesce(sum(kg - replaced_kg), 0) from deduction
        where material = new.material and week = new.week)
      """,
  ),
  dropped_tolerance_rule,
]

// ## Weights and dates that the server can read

const readable_row_steps: List<db.Step> = [
  // These are the limits of Kg, StockKg and Day. The server couldn't read a row past them, and
  // nobody could remove it. They're `not valid` so that one already stored can't stop a startup.
  db.step(
    "keep_rows_readable",
    """
      alter table material add constraint material_is_readable check (
        opening_stock_kg <= 1000000000
        and first_week between '1973-01-01' and '9998-12-31') not valid;
      alter table ticket add constraint ticket_is_readable check (
        gross_kg <= 1000000 and greatest(week, day) <= '9998-12-31') not valid;
      alter table deduction add constraint deduction_is_readable check (
        kg <= 1000000 and week <= '9998-12-31') not valid;
      alter table closing add constraint closing_is_readable check (
        tolerance_kg <= 1000000 and closing_stock_kg between 0 and 1000000000) not valid
      """,
  ),
]

// ## Openings

const material_has_its_last_opening: Literal = """
  (new.first_week, new.opening_stock_kg) = (
    select first_week, opening_stock_kg from opening
    where material = new.name order by id desc limit 1)
  """

const opening_steps: List<db.Step> = [
  // Its time isn't `now()`, since a transaction may begin before the opening that it follows.
  db.step(
    "create_opening",
    """
      create table opening (
        id bigserial primary key,
        material text not null references material,
        first_week date not null,
        opening_stock_kg bigint not null,
        reason text,
        recorded_by text references st_member,
        recorded_at timestamptz default clock_timestamp());
      create index opening_by_material on opening (material, id)
      """,
  ),
  db_rules.on_update("opening_is_never_edited", "opening", "false"),
  db_rules.on_delete("opening_is_never_removed", "opening", "false"),

  // The books use the figures in `material`, and these keep them equal to its last opening's.
  // They come before the old materials get theirs, so that a build that's still serving can't
  // add or change one in between. `always` would refuse to start on the rows without any.
  db_rules.on_insert("new_material_has_an_opening", "material", material_has_its_last_opening),
  db_rules.on_update("changed_material_has_an_opening", "material", material_has_its_last_opening),
  db_rules.on_insert(
    "new_opening_is_in_use",
    "opening",
    """
      exists (
        select 1 from material where name = new.material
        and first_week = new.first_week and opening_stock_kg = new.opening_stock_kg)
      """,
  ),
  db.step(
    "keep_stored_openings",
    """
      insert into opening (material, first_week, opening_stock_kg, recorded_at)
      select name, first_week, opening_stock_kg, null from material
      """,
  ),
]

// ## Adjustments

const adjustment_steps: List<db.Step> = [
  // Its last four columns are its decision.
  db.step(
    "create_adjustment",
    """
      create table adjustment (
        id bigserial primary key,
        material text not null references material,
        week date not null check (extract(isodow from week) = 1 and week <= '9998-12-31'),
        kind text not null check (kind in ('loss', 'gain')),
        kg bigint not null check (kg between 1 and 1000000),
        reason text not null,
        recorded_by text not null references st_member,
        recorded_at timestamptz not null default clock_timestamp(),
        status text not null check (status in ('pending', 'approved', 'rejected')),
        decided_by text references st_member,
        decided_at timestamptz,
        rejection_reason text,
        constraint decision_is_whole check (
          num_nulls(decided_by, decided_at) = case when status = 'pending' then 2 else 0 end),
        constraint only_a_rejection_has_a_reason check (
          (rejection_reason is not null) = (status = 'rejected')),
        constraint adjustment_takes_two check (decided_by <> recorded_by));
      create index adjustment_by_week on adjustment (material, week, id);
      create index adjustment_across_materials on adjustment (week, id)
      """,
  ),
  db_rules.on_insert(
    "adjustment_is_not_before_first_week",
    "adjustment",
    "exists (select 1 from material where name = new.material and first_week <= new.week)",
  ),
  db_rules.on_update(
    "first_week_has_every_adjustment",
    "material",
    "not exists (select 1 from adjustment where material = new.name and week < new.first_week)",
    message: "there are adjustments before that week",
  ),

  // An older build would leave these out of a closed week's imbalance, so it must not start.
  db.step(
    "add_closing_adjustments",
    """
      alter table closing
        add column loss_kg bigint not null default 0,
        add column gain_kg bigint not null default 0
      """,
  ).block_rollback(),
  db_rules.on_insert(
    "adjusted_closing_is_within_tolerance",
    "closing",
    """
      abs(new.opening_stock_kg + new.inbound_kg + new.gain_kg - new.loss_kg
        - new.deducted_kg - new.bales_kg - new.residue_kg - new.closing_stock_kg)
      <= new.tolerance_kg
      """,
  ),
  db_rules.on_insert(
    "closing_adds_up_its_adjustments",
    "closing",
    """
      exists (
        select 1 from adjustment
        where material = new.material and week = new.week and status = 'approved'
        having new.loss_kg = coalesce(sum(kg) filter (where kind = 'loss'), 0)
        and new.gain_kg = coalesce(sum(kg) filter (where kind = 'gain'), 0))
      """,
  ),
  db_rules.drop("closing_is_within_its_tolerance"),

  // books.stet is proved to keep the next four rules. Here they stop any other program too.
  db_rules.on_insert(
    "adjustment_is_proposed_in_an_open_week",
    "adjustment",
    """
      new.status = 'pending'
      and not exists (select 1 from closing where material = new.material and week = new.week)
      """,
  ),
  db_rules.on_update(
    "adjustment_is_only_decided_once",
    "adjustment",
    """
      old.status = 'pending' and new.status <> 'pending'
      and new.id = old.id and new.material = old.material and new.week = old.week
      and new.kind = old.kind and new.kg = old.kg and new.reason = old.reason
      and new.recorded_by = old.recorded_by and new.recorded_at = old.recorded_at
      """,
  ),
  db_rules.on_delete("adjustment_is_never_removed", "adjustment", "false"),
  db_rules.on_insert(
    "closing_has_no_pending_adjustment",
    "closing",
    """
      not exists (
        select 1 from adjustment
        where material = new.material and week = new.week and status = 'pending')
      """,
  ),
]

// ## Moves

const move_steps: List<db.Step> = [
  db.step(
    "add_ticket_moves",
    """
      alter table ticket
        add column moved_to text references material,
        add column moved_from text references material,
        add column continues bigint references ticket;
      create unique index ticket_is_continued_once on ticket (continues)
        where continues is not null
      """,
  ),

  // A moved ticket keeps its day, so it goes in a later week if its day's has closed.
  db_rules.on_insert(
    "ticket_is_in_its_week_or_moved_after",
    "ticket",
    """
      (new.corrects is null and new.day between new.week and new.week + 6)
      or exists (
        select 1 from ticket original
        where original.id = new.corrects and original.day = new.day and original.week <= new.week)
      or (new.continues is not null and new.day < new.week and exists (
        select 1 from closing where material = new.material and new.day between week and week + 6))
      """,
  ),
  db_rules.drop("ticket_is_in_its_own_week"),

  // A move is both of its lines or neither, and what leaves one material arrives in the other.
  db.step(
    "keep_moves_in_shape",
    """
      alter table ticket
        add constraint departure_is_a_correction_to_nothing check (
          moved_to is null or (corrects is not null and gross_kg = 0 and moved_to <> material)),
        add constraint arrival_is_an_original check (
          num_nulls(moved_from, continues) = 2
          or (num_nulls(moved_from, continues) = 0 and corrects is null))
      """,
  ),
  db_rules.on_insert(
    "departure_has_its_arrival",
    "ticket",
    "new.moved_to is null or exists (select 1 from ticket arrival where arrival.continues = new.corrects)",
  ),
  db_rules.on_insert(
    "arrival_has_its_departure",
    "ticket",
    """
      new.continues is null or exists (
        select 1 from ticket departure where departure.corrects = new.continues
        and departure.material = new.moved_from and departure.moved_to = new.material
        and departure.kind = new.kind and departure.day = new.day
        and departure.replaced_kg = new.gross_kg - new.tare_kg)
      """,
  ),

  // It looks at later ids too, since a line can get its id before a move and commit after it.
  db_rules.on_insert(
    "moved_ticket_is_not_corrected",
    "ticket",
    """
      new.corrects is null or not exists (
        select 1 from ticket departure where departure.corrects = new.corrects
        and departure.moved_to is not null and departure.id <> new.id)
      """,
  ),
]

// ## Corrections that commit out of order

const racing_correction_steps: List<db.Step> = [
  // The `counted_once` rules look at earlier ids, but a correction can also commit after one with
  // a later id. That one then has to have replaced its figure, and nothing may follow a move.
  db_rules.on_insert(
    "ticket_agrees_with_its_next_line",
    "ticket",
    """
      new.corrects is null or (
        select new.moved_to is null and later.replaced_kg = new.gross_kg - new.tare_kg
        from ticket later where later.corrects = new.corrects and later.id > new.id
        order by later.id limit 1) is not false
      """,
  ),
  db_rules.on_insert(
    "deduction_agrees_with_its_next_line",
    "deduction",
    """
      new.corrects is null or (
        select later.replaced_kg = new.kg
        from deduction later where later.corrects = new.corrects and later.id > new.id
        order by later.id limit 1) is not false
      """,
  ),
]

// ## Ids that only the database gives

const given_id_steps: List<db.Step> = [
  // A row has the id that its own session last drew, so no id can be one that the server draws
  // later. A rule would be too late, at the commit. A restore adds triggers after the rows.
  db.step(
    "create_refuse_own_id",
    """
      create function refuse_own_id() returns trigger language plpgsql as $$
      begin
        if new.id = currval(pg_get_serial_sequence(tg_relid::regclass::text, 'id')) then
          return new;
        end if;
        raise object_not_in_prerequisite_state;
      exception when object_not_in_prerequisite_state then -- also if it has drawn none
        raise check_violation using message = 'leave out the id, which the database gives';
      end $$
      """,
  ),

  // Each also moves its sequence past the ids that were imported, while the trigger's lock keeps
  // writers out. It would never reach one of over 15 digits, and might have no room after it.
  db.step(
    "give_ticket_ids",
    """
      create trigger id_is_given before insert on ticket
        for each row execute function refuse_own_id();
      select setval('ticket_id_seq', max(id)) from ticket
      where id between (select last_value from ticket_id_seq) and 999999999999999
      """,
  ),
  db.step(
    "give_deduction_ids",
    """
      create trigger id_is_given before insert on deduction
        for each row execute function refuse_own_id();
      select setval('deduction_id_seq', max(id)) from deduction
      where id between (select last_value from deduction_id_seq) and 999999999999999
      """,
  ),
  db.step(
    "give_adjustment_ids",
    """
      create trigger id_is_given before insert on adjustment
        for each row execute function refuse_own_id();
      select setval('adjustment_id_seq', max(id)) from adjustment
      where id between (select last_value from adjustment_id_seq) and 999999999999999
      """,
  ),
  db.step(
    "give_opening_ids",
    """
      create trigger id_is_given before insert on opening
        for each row execute function refuse_own_id();
      select setval('opening_id_seq', max(id)) from opening
      where id between (select last_value from opening_id_seq) and 999999999999999
      """,
  ),
]

// ## Times that the server can show

// That's the last time that a Moment holds. Postgres has none before a Moment's first.
const last_readable_time: Sql = "'20237-04-25 10:45:03.423488Z'"

const readable_time_steps: List<db.Step> = [
  // These are `not valid` for the same reason as keep_rows_readable.
  db.step(
    "keep_ticket_times_readable",
    """
      alter table ticket add constraint ticket_time_is_readable check (
        isfinite(recorded_at) and recorded_at <= {last_readable_time}) not valid
      """,
  ),
  db.step(
    "keep_deduction_times_readable",
    """
      alter table deduction add constraint deduction_time_is_readable check (
        isfinite(recorded_at) and recorded_at <= {last_readable_time}) not valid
      """,
  ),
  db.step(
    "keep_opening_times_readable",
    """
      alter table opening add constraint opening_time_is_readable check (
        isfinite(recorded_at) and recorded_at <= {last_readable_time}) not valid
      """,
  ),
  db.step(
    "keep_closing_times_readable",
    """
      alter table closing add constraint closing_time_is_readable check (
        isfinite(closed_at) and closed_at <= {last_readable_time}) not valid
      """,
  ),
  db.step(
    "keep_decision_times_readable",
    """
      alter table adjustment add constraint decision_time_is_readable check (
        isfinite(decided_at) and decided_at <= {last_readable_time}) not valid
      """,
  ),

  // A constraint would also refuse the decision of one that's already stored with such a time. A
  // rule's condition can't have an interpolation, so this one repeats `last_readable_time`.
  db_rules.on_insert(
    "proposal_time_is_readable",
    "adjustment",
    "isfinite(new.recorded_at) and new.recorded_at <= '20237-04-25 10:45:03.423488Z'",
  ),
]

// ## Dropped rules
// These no longer hold. Each keeps its place in the steps above, and a later step drops it.

// ticket_is_in_its_week_or_moved_after replaced this, when moves were added.
const dropped_own_week_rule = db_rules.on_insert(
  "ticket_is_in_its_own_week",
  "ticket",
  """
    (new.corrects is null and new.day between new.week and new.week + 6)
    or exists (
      select 1 from ticket original
      where original.id = new.corrects and original.day = new.day and original.week <= new.week)
    """,
)

// adjusted_closing_is_within_tolerance replaced this, when adjustments were added.
const dropped_tolerance_rule = db_rules.on_insert(
  "closing_is_within_its_tolerance",
  "closing",
  """
    abs(new.opening_stock_kg + new.inbound_kg
      - new.deducted_kg - new.bales_kg - new.residue_kg - new.closing_stock_kg)
    <= new.tolerance_kg
    """,
)
