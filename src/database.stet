// The tables and their rules. `stet test` checks every statement in the program against them.
//
// Every rule that's written out in this file is in force. The six that have been dropped keep their
// places in the list, but their text is in dropped_rules.stet. Move a rule there when you drop it.
import server/db
import server/db_rules
import server/idempotency_sql
import ./dropped_rules

// No condition that's in force and still binds one of this hold's parts bans it, or has a part that
// it would leave behind. rules.stet has already decided that, but only on the rows that it was
// given. This is part of two migrations, so don't edit it.
//
// bindings.stet says why this takes `except all`. The query isn't shared with that module, so that
// one slip can't change both.
const keeps_unreleased_conditions: Literal = """
  not exists (
    select 1 from condition
    where condition.id in (
        select coverage.condition_id
        from held_part join coverage on coverage.part_id = held_part.part_id
        where held_part.hold_id = new.id
        except all
        select freed.condition_id
        from held_part join released_part freed on freed.part_id = held_part.part_id
        where held_part.hold_id = new.id)
      and not exists (select 1 from entry where entry.condition_id = condition.id and entry.is_whole)
      and (condition.until is null or condition.until >= coalesce(new.closed_on, new.opened_on))
      and case condition.kind
        when 'no_loan' then new.state = 'on_loan'
        when 'no_exhibit' then new.state = 'on_exhibit'
        when 'no_disposal' then new.state in ('proposed_for_disposal', 'disposed')
        when 'keep_together' then new.state in ('on_loan', 'proposed_for_disposal', 'disposed')
          and exists (
            select coverage.part_id from coverage
            where coverage.condition_id = condition.id and not exists (
              select 1 from held_part join hold on hold.id = held_part.hold_id
              where held_part.part_id = coverage.part_id
                and (hold.id = new.id or hold.state = 'disposed'))
            except
            select freed.part_id from released_part freed where freed.condition_id = condition.id)
        else false
      end)
  """

// upgrades.tests begins from the tables as they were just before each of these two steps.
pub const add_label_retired_on =
  db.step("add_label_retired_on", "alter table label add column retired_on date")

// A part follows its companion if `belongs_with` named that. An older build didn't record
// whether it had, so its parts follow nothing.
pub const add_part_follows_companion = db.step(
  "add_part_follows_companion",
  """
    alter table part add column follows_companion boolean not null default false,
      add constraint part_follows_an_earlier_one
        check (not follows_companion or (companion_id < id) is true);
    create index follower_by_gift on part (gift, id) where follows_companion
    """,
)

pub type Migrations {}

// At startup the server runs any of these that it hasn't run before. To change a table, add a step
// at the end, and never edit one that has run. For a rule that spans rows, such as a total, add a
// step from server/db_rules (`stet doc SQL-RULES.checked`).
pub Migrations is db.Schema {
  steps = [
    // Another app has another id, so neither starts on the other's database. Only change it if you
    // copy this project to begin a new app.
    db.app_id("3d72c07342ae360e"),
    idempotency_sql.create_table,
    db.step(
      "create_account",
      """
        create table account (
          id bigserial primary key,
          name text not null,
          role text not null,
          token_hash bytea unique);
        insert into account (name, role) values ('admin', 'curator')
        """,
    ),
    db.step(
      "create_catalog_number",
      """
        create table catalog_number (
          number text primary key,
          parent text not null,
          position bigint not null check (position >= 1),
          level text not null check (level in ('gift', 'object', 'part')),
          check (number = parent || '.' || position),
          unique (parent, position))
        """,
    ),
    db_rules.on_update("number_never_changes", "catalog_number", "false"),
    db_rules.on_delete("number_is_never_freed", "catalog_number", "false"),
    db.step(
      "create_gift",
      """
        create table gift (
          id bigserial primary key,
          number text not null unique references catalog_number,
          donor text not null,
          credit_line text not null,
          received_on date not null,
          description text not null)
        """,
    ),
    dropped_rules.gift_never_changes,
    db_rules.on_delete("gift_is_kept", "gift", "false"),
    db.step(
      "create_object_and_part",
      """
        create table object (
          id bigserial primary key,
          number text not null unique references catalog_number,
          title text not null,
          description text not null);
        create table part (
          id bigserial primary key,
          gift text not null references gift (number),
          name text not null,
          unique (gift, id));
        create table label (
          id bigserial primary key,
          number text not null unique references catalog_number,
          object text not null references object (number),
          part_id bigint not null references part,
          is_current boolean not null default true);
        create index label_by_object on label (object, id);
        create index label_by_part on label (part_id, id);
        create unique index one_current_label on label (part_id) where is_current
        """,
    ),
    db_rules.on_update("object_keeps_its_number", "object", "new.number = old.number"),
    db_rules.on_update("part_keeps_its_donor", "part", "new.gift = old.gift"),
    db_rules.always(
      "part_has_a_current_number",
      "part",
      "exists (select 1 from label where label.part_id = part.id and label.is_current)",
    ),
    db_rules.on_update(
      "label_is_only_retired",
      "label",
      """
        not new.is_current
          and new.number = old.number and new.object = old.object and new.part_id = old.part_id
        """,
    ),
    db_rules.on_delete("label_is_kept", "label", "false"),
    db.step(
      "create_condition",
      """
        create table condition (
          id bigserial primary key,
          gift text not null references gift (number),
          kind text not null,
          wording text not null,
          until date,
          is_on_whole_gift boolean not null,
          unique (gift, id));
        create table coverage (
          gift text not null,
          condition_id bigint not null,
          part_id bigint not null,
          primary key (part_id, condition_id),
          foreign key (gift, condition_id) references condition (gift, id),
          foreign key (gift, part_id) references part (gift, id));
        create index coverage_by_condition on coverage (condition_id, part_id)
        """,
    ),
    db_rules.on_update("condition_never_changes", "condition", "false"),
    db_rules.on_delete("condition_is_kept", "condition", "false"),
    db_rules.on_update("coverage_never_changes", "coverage", "false"),
    db_rules.on_delete("coverage_is_kept", "coverage", "false"),
    db.step(
      "create_hold",
      """
        create table hold (
          id bigserial primary key,
          state text not null,
          opened_on date not null,
          closed_on date);
        create table held_part (
          id bigserial primary key,
          hold_id bigint not null references hold,
          part_id bigint not null references part,
          number text not null references label (number),
          is_active boolean not null default true);
        create index held_part_by_hold on held_part (hold_id, id);
        create index held_part_by_part on held_part (part_id);
        create unique index one_active_hold on held_part (part_id) where is_active
        """,
    ),
    db.step(
      "create_loan",
      """
        create table loan (
          id bigint primary key references hold,
          borrower text not null,
          due_on date not null)
        """,
    ),
    db.step(
      "create_exhibit",
      "create table exhibit (id bigint primary key references hold, title text not null)",
    ),
    db.step(
      "create_disposal",
      "create table disposal (id bigint primary key references hold, reason text not null)",
    ),
    dropped_rules.new_hold_keeps_conditions,
    dropped_rules.changed_hold_keeps_conditions,
    db_rules.on_update(
      "hold_closes_once",
      "hold",
      """
        (old.state, new.state) in (
          ('on_loan', 'returned'),
          ('on_exhibit', 'closed'),
          ('proposed_for_disposal', 'withdrawn'),
          ('proposed_for_disposal', 'disposed'))
        """,
    ),
    dropped_rules.part_is_freed_with_its_hold,
    db_rules.on_delete("held_part_is_kept", "held_part", "false"),
    db_rules.on_insert(
      "held_part_is_not_regrouped",
      "label",
      "not exists (select 1 from held_part where part_id = new.part_id and is_active)",
    ),
    add_label_retired_on,
    dropped_rules.regrouping_keeps_conditions,
    // The rules on conditions trust `coverage`, so the next ones check that it leaves nothing out.
    // Its rows are never changed or deleted, so it's enough to look when a part or a condition
    // is added. `always` would look again for each row of coverage, which triples a large object's
    // time.
    db_rules.on_insert(
      "part_takes_its_gifts_conditions",
      "part",
      """
        not exists (
          select 1 from condition
          where condition.gift = new.gift and condition.is_on_whole_gift and not exists (
            select 1 from coverage
            where coverage.part_id = new.id and coverage.condition_id = condition.id))
        """,
    ),
    db_rules.on_insert(
      "condition_covers_its_whole_gift",
      "condition",
      """
        not new.is_on_whole_gift or not exists (
          select 1 from part
          where part.gift = new.gift and not exists (
            select 1 from coverage
            where coverage.part_id = part.id and coverage.condition_id = new.id))
        """,
    ),
    // The numbers that a condition was recorded for. It's null if an older build recorded it.
    db.step(
      "add_condition_covers",
      """
        alter table condition add column covers text[]
          constraint gifts_number_covers_all_of_it check (is_on_whole_gift = (gift = any(covers)))
        """,
    ),
    db_rules.on_insert(
      "condition_covers_what_it_names",
      "condition",
      """
        not exists (
          select 1 from label
          where (label.number = any(new.covers) or label.object = any(new.covers)) and not exists (
            select 1 from coverage
            where coverage.part_id = label.part_id and coverage.condition_id = new.id))
        """,
    ),
    // This has nothing to add for a gift whose conditions are all on the whole of it. Otherwise it
    // starts from the conditions that the part's first sibling has and it lacks, which saves
    // comparing every pair of a large object's parts. Each of those has to miss some sibling too.
    db_rules.on_insert(
      "part_takes_its_objects_conditions",
      "part",
      """
        not exists (select 1 from condition where gift = new.gift and not is_on_whole_gift)
        or not exists (
          select 1 from (
            select condition_id from coverage where part_id = (
              select sibling.part_id from label sibling
              where sibling.object = (select object from label where part_id = new.id and is_current)
                and sibling.is_current and sibling.part_id < new.id and not exists (
                  select 1 from held_part join hold on hold.id = held_part.hold_id
                  where held_part.part_id = sibling.part_id and hold.state = 'disposed')
              order by sibling.id limit 1)
            except
            select condition_id from coverage where part_id = new.id
          ) missed
          where not exists (
            select 1 from label sibling
            where sibling.object = (select object from label where part_id = new.id and is_current)
              and sibling.is_current and sibling.part_id < new.id and not exists (
                select 1 from held_part join hold on hold.id = held_part.hold_id
                where held_part.part_id = sibling.part_id and hold.state = 'disposed')
              and not exists (
                select 1 from coverage
                where coverage.part_id = sibling.part_id
                  and coverage.condition_id = missed.condition_id)))
        """,
    ),
    // The part whose gift and conditions a found part took. It's null for a part that was recorded
    // with its object, or by an older build.
    db.step(
      "add_part_companion",
      """
        alter table part add column companion_id bigint,
          add constraint part_has_its_companions_donor
            foreign key (gift, companion_id) references part (gift, id)
        """,
    ),
    // This reads `coverage` once, since each mention of it in a rule slows every row that it gets.
    db_rules.on_insert(
      "part_takes_its_companions_conditions",
      "part",
      """
        new.companion_id is null or not exists (
          select 1 from coverage where part_id in (new.id, new.companion_id)
          group by condition_id having count(*) <> 2)
        """,
    ),
    // The conditions that a curator confirmed to complete a disposal. A hold's row is only updated
    // once, so they're kept for good.
    db.step(
      "add_hold_confirmed",
      "alter table hold add column confirmed bigint[] not null default array[]::bigint[]",
    ),
    db_rules.on_insert("disposal_begins_as_a_proposal", "hold", "new.state <> 'disposed'"),
    dropped_rules.completed_disposal_is_confirmed,
    db_rules.on_insert(
      "until_is_not_before_the_gift",
      "condition",
      "new.until is null or new.until >= (select received_on from gift where number = new.gift)",
    ),
    // `number` is the thing that was corrected.
    db.step(
      "create_entry",
      """
        create table entry (
          id bigint primary key,
          made_on date not null,
          account_id bigint not null references account,
          account_name text not null,
          reason text not null check (reason <> ''),
          action text not null,
          number text references catalog_number,
          line_count bigint not null,
          check ((action = 'corrected') = (number is not null)));
        create index entry_by_number on entry (number);
        create table corrected_value (
          entry_id bigint not null references entry,
          position bigint not null,
          number text not null references catalog_number,
          field text not null,
          old_value text not null,
          new_value text not null check (new_value <> old_value),
          primary key (entry_id, position));
        create index corrected_value_by_number on corrected_value (number, field, entry_id)
        """,
    ),
    db_rules.on_update("entry_never_changes", "entry", "false"),
    db_rules.on_delete("entry_is_kept", "entry", "false"),
    db_rules.on_update("corrected_value_never_changes", "corrected_value", "false"),
    db_rules.on_delete("corrected_value_is_kept", "corrected_value", "false"),
    // So no line is added to an entry afterwards.
    db_rules.always(
      "correction_keeps_its_lines",
      "entry",
      """
        (select count(*) from corrected_value where entry_id = entry.id)
          = case when action = 'corrected' then line_count else 0 end
        """,
    ),
    db_rules.on_update("gift_keeps_its_number", "gift", "new.number = old.number"),
    // It has to be the latest entry, or an old one could excuse the same change a second time.
    db_rules.on_update(
      "gift_is_corrected_on_the_record",
      "gift",
      """
        not exists (
          select 1 from (values
            ('donor', old.donor, new.donor),
            ('credit_line', old.credit_line, new.credit_line),
            ('received_on', to_char(old.received_on, 'YYYY-MM-DD'), to_char(new.received_on, 'YYYY-MM-DD')),
            ('description', old.description, new.description)
          ) as made (field, old_value, new_value)
          where made.old_value <> made.new_value and (
            select line.old_value = made.old_value and line.new_value = made.new_value
            from corrected_value line where line.number = new.number and line.field = made.field
            order by line.entry_id desc limit 1) is not true)
        """,
    ),
    db_rules.drop("gift_never_changes"),
    db_rules.on_update(
      "object_is_corrected_on_the_record",
      "object",
      """
        not exists (
          select 1 from (values
            ('title', old.title, new.title),
            ('description', old.description, new.description)
          ) as made (field, old_value, new_value)
          where made.old_value <> made.new_value and (
            select line.old_value = made.old_value and line.new_value = made.new_value
            from corrected_value line where line.number = new.number and line.field = made.field
            order by line.entry_id desc limit 1) is not true)
        """,
    ),
    db_rules.on_update(
      "part_is_corrected_on_the_record",
      "part",
      """
        new.name = old.name or (
          select line.old_value = old.name and line.new_value = new.name
          from corrected_value line
          where line.number = (select number from label where part_id = new.id and is_current)
            and line.field = 'name'
          order by line.entry_id desc limit 1) is true
        """,
    ),
    // A release is its entry. A whole one has no lines, and any other has one for each part.
    db.step(
      "add_releases",
      """
        alter table entry
          add column condition_id bigint references condition,
          add column is_whole boolean not null default false,
          add check ((action = 'released') = (condition_id is not null)),
          add check (is_whole = (action = 'released' and line_count = 0)),
          add unique (condition_id, id);
        create unique index one_whole_release on entry (condition_id) where is_whole;
        create table released_part (
          entry_id bigint not null,
          position bigint not null,
          condition_id bigint not null,
          part_id bigint not null,
          number text not null references label (number),
          primary key (entry_id, position),
          constraint part_is_freed_once unique (part_id, condition_id),
          foreign key (condition_id, entry_id) references entry (condition_id, id),
          foreign key (part_id, condition_id) references coverage);
        create index released_part_by_condition on released_part (condition_id, part_id)
        """,
    ),
    db_rules.on_update("released_part_never_changes", "released_part", "false"),
    db_rules.on_delete("released_part_is_kept", "released_part", "false"),
    db_rules.always(
      "release_keeps_its_lines",
      "entry",
      """
        (select count(*) from released_part where entry_id = entry.id)
          = case when action = 'released' then line_count else 0 end
        """,
    ),
    // The next four keep donors' conditions, less what has been released. Each is added before the
    // one that it replaces is dropped, so that a copy which is still serving always has one.
    db_rules.on_insert("new_hold_keeps_unreleased", "hold", keeps_unreleased_conditions),
    db_rules.drop("new_hold_keeps_conditions"),
    db_rules.on_update("changed_hold_keeps_unreleased", "hold", keeps_unreleased_conditions),
    db_rules.drop("changed_hold_keeps_conditions"),
    // Every split and set retires its parts' labels. An older build doesn't record the day.
    db_rules.on_update(
      "regrouping_keeps_unreleased",
      "label",
      """
        not exists (
          select 1 from coverage join condition on condition.id = coverage.condition_id
          where coverage.part_id = new.part_id and condition.kind = 'no_regrouping'
            and (condition.until is null
              or condition.until >= coalesce(new.retired_on, (now() at time zone 'UTC')::date))
            and not exists (
              select 1 from entry where entry.condition_id = condition.id and entry.is_whole)
            and not exists (
              select 1 from released_part freed
              where freed.part_id = new.part_id and freed.condition_id = condition.id))
        """,
    ),
    db_rules.drop("regrouping_keeps_conditions"),
    db_rules.on_update(
      "disposal_confirms_unreleased",
      "hold",
      """
        new.state <> 'disposed' or not exists (
          select 1 from condition
          where condition.id in (
              select coverage.condition_id
              from held_part join coverage on coverage.part_id = held_part.part_id
              where held_part.hold_id = new.id
              except all
              select freed.condition_id
              from held_part join released_part freed on freed.part_id = held_part.part_id
              where held_part.hold_id = new.id)
            and not exists (
              select 1 from entry where entry.condition_id = condition.id and entry.is_whole)
            and (condition.until is null or condition.until >= coalesce(new.closed_on, new.opened_on))
            and condition.kind = 'other' and not coalesce(condition.id = any(new.confirmed), false))
        """,
    ),
    db_rules.drop("completed_disposal_is_confirmed"),
    db_rules.on_update(
      "gift_is_not_moved_past_an_until",
      "gift",
      """
        new.received_on = old.received_on or not exists (
          select 1 from condition
          where condition.gift = new.number and condition.until < new.received_on and not exists (
            select 1 from entry where entry.condition_id = condition.id and entry.is_whole))
        """,
    ),
    // A return that leaves part of a loan out. The last return is the closing of the hold, as it
    // always was, so its parts have no `return_id` and older loans need no rows here.
    db.step(
      "create_early_return",
      """
        create table early_return (
          id bigserial primary key,
          loan_id bigint not null references loan,
          made_on date not null,
          unique (loan_id, id))
        """,
    ),
    db.step(
      "add_held_part_return",
      """
        alter table held_part add column return_id bigint,
          add constraint return_is_of_its_own_loan
            foreign key (hold_id, return_id) references early_return (loan_id, id),
          add constraint returned_part_is_not_out check (return_id is null or not is_active)
        """,
    ),
    db_rules.on_update("early_return_never_changes", "early_return", "false"),
    // On an open loan, what has no `return_id` is still out. A subquery that read `is_active` would
    // slow the closing of every hold.
    db_rules.on_insert(
      "early_return_leaves_something_out",
      "early_return",
      """
        exists (select 1 from hold where id = new.loan_id and state = 'on_loan')
          and exists (select 1 from held_part where hold_id = new.loan_id and return_id is null)
        """,
    ),
    // An older build ends a loan by updating all of its parts, so one that's back may be left as
    // is.
    db_rules.on_update(
      "part_is_freed_by_return_or_closing",
      "held_part",
      """
        not new.is_active
          and new.hold_id = old.hold_id and new.part_id = old.part_id and new.number = old.number
          and (old.is_active or new.return_id is not distinct from old.return_id)
          and (new.return_id is not null or exists (
            select 1 from hold
            where hold.id = new.hold_id and hold.state in ('returned', 'closed', 'withdrawn')))
        """,
    ),
    db_rules.drop("part_is_freed_with_its_hold"),
    // Of the parts that were out, no condition ties one that came back to one that still is.
    db_rules.on_insert(
      "early_return_keeps_things_together",
      "early_return",
      """
        not exists (
          select 1 from condition
          where condition.id in (
              select bound.condition_id from (
                select coverage.condition_id, held_part.return_id is null as is_out
                from held_part join coverage on coverage.part_id = held_part.part_id
                where held_part.hold_id = new.loan_id
                  and (held_part.return_id is null or held_part.return_id = new.id)
                except all
                select freed.condition_id, held_part.return_id is null
                from held_part join released_part freed on freed.part_id = held_part.part_id
                where held_part.hold_id = new.loan_id
                  and (held_part.return_id is null or held_part.return_id = new.id)
              ) bound
              group by bound.condition_id
              having bool_or(bound.is_out) and not bool_and(bound.is_out))
            and not exists (
              select 1 from entry where entry.condition_id = condition.id and entry.is_whole)
            and (condition.until is null or condition.until >= new.made_on)
            and condition.kind = 'keep_together')
        """,
    ),
    add_part_follows_companion,
    // Of a part and the one that it follows, a condition is never on the latter alone. The
    // subquery lists which of the two it covers, and the arrays are equal if that's just the
    // companion. `exists` and `not exists` would be plainer, but would read `coverage` twice, and
    // each mention of it in a rule slows every row that it gets.
    db_rules.on_insert(
      "condition_covers_what_follows",
      "condition",
      """
        not exists (
          select 1 from part
          where part.gift = new.gift and part.follows_companion and array[part.companion_id] = array(
            select coverage.part_id from coverage
            where coverage.condition_id = new.id and coverage.part_id in (part.companion_id, part.id)))
        """,
    ),
  ]
}
