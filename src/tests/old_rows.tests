// Rows that earlier builds saved still give the right answers. repairs.stet says which need repair.
import keys
import sql
import server/db { Schema }
import server/scenarios
import server/test_db
import ../database
import ../main {
  agreed_text, ask, column, editor, is_ready, is_refused, rule, send_entry, send_pages, send_proof,
  shown, status_of, statuses, test_keys, the_clans, the_printers, unproofed, upheld, whose,
  with_saved,
}

with scenarios
with Keys, keys.KeyChecks = test_keys()

// ## Who pays

// The rows that the build before "flag_forgotten_work" saved. In each entry the printer spoiled an
// addition in round 1. That was then left open, rejected, superseded by a mend that closed in round
// 2, or rejected with what was printed accepted.
const older_rows: Sql = """
  insert into volume (title, round) values ('卷一', 2);
  insert into entry (volume_id, key, agreed, printed, unrequested_changes, passages) values
    (1, 'open', '李氏。', '李氏。女英适门', 0, '\{"passages":[
      \{"agreed":"李氏。","printed":"李氏。","marks":[]},
      \{"agreed":"","printed":"女英适门","marks":[1]},
      \{"agreed":"","printed":"","marks":[]}]}'),
    (1, 'rejected', '李氏。', '李氏。女英适门', 1, '\{"passages":[
      \{"agreed":"李氏。","printed":"李氏。女英适门","marks":[]}]}'),
    (1, 'superseded', '李氏。淑', '李氏。女淑英适门', 2, '\{"passages":[
      \{"agreed":"李氏。","printed":"李氏。女","marks":[]},
      \{"agreed":"淑","printed":"淑","marks":[5]},
      \{"agreed":"","printed":"英适门","marks":[]}]}'),
    (1, 'accepted', '李氏。女英适门', '李氏。女英适门', 0, '\{"passages":[
      \{"agreed":"李氏。女英适门","printed":"李氏。女英适门","marks":[]}]}');
  insert into correction (
    volume_id, entry, requested_by, old_wording, replacement, status, rivals, has_closed, worked_in, cause
  ) values
    (1, 'open', 1, '氏。', '氏。女淑英适张门', 'partly_done', '\{}', false, 1, 'alteration'),
    (1, 'rejected', 1, '氏。', '氏。女淑英适张门', 'rejected', '\{}', false, 1, 'alteration'),
    (1, 'superseded', 1, '氏。', '氏。女淑英适张门', 'superseded', '\{}', false, 1, 'alteration'),
    (1, 'accepted', 1, '氏。', '氏。女淑英适张门', 'rejected', '\{}', false, 1, 'alteration'),
    (1, 'superseded', 1, '女英', '女淑英', 'done', '\{}', true, 2, 'alteration');
  insert into finding (volume_id, round, entry, finding)
    select 1, 1, entry, jsonb_build_object(
      'entry', entry, 'before', '李氏。', 'after', '李氏。女英适门', 'unrequested_changes', '[]'::jsonb,
      'corrections', jsonb_build_array(
        jsonb_build_object('id', id, 'status', 'partly_done', 'reopened', false)))
    from correction where worked_in = 1
  """

test "the printer pays for what it left out before the service kept track of that" {
  with_saved(database.Migrations.steps[..10], [older_rows], () => {
    for key in ["open", "rejected", "superseded"] {
      expect whose(ask(editor(), key, "门", "门生子")) == the_clans
      expect whose(ask(editor(), key, "适门", "适张门")) == the_printers
    }

    expect whose(ask(editor(), "accepted", "适门", "适张门")) == the_clans
    expect test_db.rows("select key from entry where has_forgotten_work").is_empty()
  })
}

// The build before "flag_forgotten_misprints" saved these. In each entry the printer set 德永铭 as
// 德永 in round 2, and as 德永明 in round 3. That was rejected, and in one of them accepted.
const older_misprints: Sql = """
  insert into volume (title, round) values ('卷一', 3);
  insert into entry (volume_id, key, agreed, printed, unrequested_changes, passages) values
    (1, 'rejected', '德明，配', '德永明，配', 1, '\{"owed":"德名永明名，配","passages":[
      \{"agreed":"德明，配","printed":"德永明，配","marks":[]}]}'),
    (1, 'accepted', '德永明，配', '德永明，配', 0, '\{"passages":[
      \{"agreed":"德永明，配","printed":"德永明，配","marks":[]}]}');
  insert into correction (
    volume_id, entry, requested_by, old_wording, replacement, status, rivals, has_closed, worked_in, cause
  ) select 1, key, 1, '德铭', '德永铭', 'rejected', '\{}', false, 2, 'printer_error' from entry;
  insert into finding (volume_id, round, entry, finding)
    select 1, round, entry, jsonb_build_object(
      'entry', entry, 'before', before, 'after', after, 'unrequested_changes', '[]'::jsonb,
      'corrections', jsonb_build_array(
        jsonb_build_object('id', id, 'status', 'partly_done', 'reopened', false)))
    from correction,
      (values (2, '德铭，配', '德永，配'), (3, '德永，配', '德永明，配')) as proofs (round, before, after)
  """

test "the printer pays for the wrong characters that it set before the service noted those" {
  with_saved(database.Migrations.steps[..11], [older_misprints], () => {
    expect whose(ask(editor(), "rejected", "配", "娶")) == the_clans
    expect whose(ask(editor(), "rejected", "永明", "永铭")) == the_printers
    expect whose(ask(editor(), "accepted", "永明", "永铭")) == the_clans
    expect test_db.rows("select key from entry where has_forgotten_misprints").is_empty()
  })
}

// ## Corrections with no origin

// The build that kept no origins saved these. In each entry two additions wait, and the second
// one's passage has what round 1 added. One entry has a misprint too.
const older_rivals: Sql = """
  insert into volume (title, round) values ('卷一', 1);
  insert into entry (volume_id, key, agreed, printed, unrequested_changes, passages) values
    (1, 'exact', '配李氏。', '妃李氏。女一。', 2, '\{"passages":[
      \{"agreed":"配李氏。","printed":"妃李氏。","marks":[]},
      \{"agreed":"","printed":"女一。","marks":[2]}, \{"agreed":"","printed":"","marks":[]},
      \{"agreed":"","printed":"","marks":[1]}, \{"agreed":"","printed":"","marks":[]}]}'),
    (1, 'both', '配李氏。', '配李氏。女一。早卒。', 1, '\{"passages":[
      \{"agreed":"配李氏。","printed":"配李氏。","marks":[]},
      \{"agreed":"","printed":"女一。早卒。","marks":[4]}, \{"agreed":"","printed":"","marks":[]},
      \{"agreed":"","printed":"","marks":[3]}, \{"agreed":"","printed":"","marks":[]}]}');
  insert into correction (
    volume_id, entry, requested_by, old_wording, replacement, status, rivals, has_closed, cause
  ) values
    (1, 'exact', 1, '氏。', '氏。女一。', 'waiting', '\{2}', false, 'alteration'),
    (1, 'exact', 1, '氏。', '氏。早卒。', 'waiting', '\{1}', false, 'alteration'),
    (1, 'both', 1, '氏。', '氏。女一。', 'waiting', '\{4}', false, 'alteration'),
    (1, 'both', 1, '氏。', '氏。早卒。', 'waiting', '\{3}', false, 'alteration')
  """

test "a request that an earlier build left waiting is done if the proof has it exactly" {
  with_saved(database.Migrations.steps, [older_rivals], () => {
    expect upheld(1) == "done" and upheld(3) == "pending"
    expect column(editor().get("/volumes/1/entries"), "items", "agreed")
      == "配李氏。 配李氏。女一。"
  })
}

test "corrections that an earlier build left waiting can be kept" {
  with_saved(database.Migrations.steps[..12], [older_rivals], () => {
    expect shown(1, "rulings") == "[]"
    expect is_refused(rule(editor(), each([1, 2], [3, 4])), 409, "same_place")
    wife = ask(editor(), "exact", "氏。女", "氏，女").int_at("id")
    _ = editor().post("/corrections/2/reject", "")
    expect rule(editor(), [1, wife]).status() == 201
    expect (status_of(1), status_of(wife)) == ("done", "pending")
  })
}

// ## Corrections with the wrong part of the agreed text

// The earlier build saved this for the request 李氏，葬 to 王氏，葬.
const older_doubling: Sql = """
  insert into volume (title, round) values ('卷一', 1);
  insert into entry (volume_id, key, agreed, printed, unrequested_changes, passages) values
    (1, '12-3', '配李氏，葬', '配李氏，配李氏，葬', 1, '\{"passages":[
      \{"agreed":"配李","printed":"配李氏，配","marks":[]},
      \{"agreed":"","printed":"李","marks":[1]},
      \{"agreed":"氏，葬","printed":"氏，葬","marks":[]}]}');
  insert into correction (
    volume_id, entry, requested_by, old_wording, replacement, status, rivals, has_closed, cause
  ) values (1, '12-3', 1, '李氏，葬', '王氏，葬', 'pending', '\{}', false, 'printer_error')
  """

test "a correction to one copy that an earlier build left open closes in the same way" {
  printed = each("配李氏，配王氏，葬", "配王氏，葬")
  with_saved(database.Migrations.steps, [older_doubling], () => {
    send_entry(2, printed)
    expect statuses() == "done" and agreed_text() == "配王氏，葬"
  })
}

// An earlier build saved these. It took 文贵 in one entry for a second 文富, and let the addition
// in the other replace him.
const older_cuts: Sql = """
  insert into volume (title, round) values ('卷一', 1);
  insert into entry (volume_id, key, agreed, printed, unrequested_changes, passages) values
    (1, '1', '文富、文贵、文华。', '文富、文富、文贵、文华。', 1, '\{"passages":[
      \{"agreed":"文富、文贵、","printed":"文富、文富、","marks":[]},
      \{"agreed":"","printed":"文贵、","marks":[1]},
      \{"agreed":"文华。","printed":"文华。","marks":[]}],
      "origins":[\{"printed":"文富、文富、文贵、文华。",
        "places":[\{"id":1,"span":\{"start":18,"end":27},"agreed":""}]}]}'),
    (1, '2', '文富、文贵、文华。', '文富、文华。', 0, '\{"passages":[
      \{"agreed":"文富、","printed":"文富、","marks":[]},
      \{"agreed":"文贵、","printed":"","marks":[2]},
      \{"agreed":"文华。","printed":"文华。","marks":[]}],
      "origins":[\{"printed":"文富、文华。",
        "places":[\{"id":2,"span":\{"start":9,"end":9},"agreed":"文贵、"}]}]}');
  insert into correction (
    volume_id, entry, requested_by, old_wording, replacement, status, rivals, has_closed, cause
  ) values
    (1, '1', 1, '文贵、', '', 'pending', '\{}', false, 'printer_error'),
    (1, '2', 1, '文富、', '文富、文荣、', 'pending', '\{}', false, 'printer_error')
  """

test "corrections beside a slip that an earlier build left open close in the same way" {
  with_saved(database.Migrations.steps[..14], [older_cuts], () => {
    _ = send_proof(editor(), 2, ["1=文富、文贵、文华。", "2=文富、文荣、文华。"])
    expect statuses() == "missed done"
    _ = send_proof(editor(), 3, ["1=文富、文华。", "2=文富、文荣、文贵、文华。"])
    expect statuses() == "done done" and is_ready()
  })
}

// ## Proofs and volumes

const older_proof: Sql = """
  insert into volume (title, round) values ('卷一', 1);
  insert into proof (
    volume_id, round, done, partly_done, missed, waiting, reopened, unrequested_changes
  ) values (1, 1, 0, 0, 0, 0, 0, 0)
  """

test "a proof that an earlier build saved isn't partial" {
  with_saved(database.Migrations.steps[..13], [older_proof], () => {
    expect editor().get("/volumes/1/proofs").json_at("items.0.partial") == "false"
  })
}

// The first has had a partial proof, the second a whole one too, and the third none.
const older_volumes: Sql = """
  insert into volume (title, round) values ('卷一', 1), ('卷二', 2), ('卷三', 0);
  insert into entry (volume_id, key, agreed, printed, passages)
    select id, key, '文华', '文华', '\{"passages":[\{"agreed":"文华","printed":"文华","marks":[]}]}'
    from volume, unnest(array['1', '2']) as key;
  insert into proof (
    volume_id, round, partial, done, partly_done, missed, waiting, reopened, unrequested_changes
  ) values
    (1, 1, true, 0, 0, 0, 0, 0, 0), (2, 1, false, 0, 0, 0, 0, 0, 0), (2, 2, true, 0, 0, 0, 0, 0, 0)
  """

test "a saved volume with no whole proof starts with every entry counted" {
  with_saved(database.Migrations.steps[..14], [older_volumes], () => {
    expect [1, 2, 3].map(id => unproofed(id)) == [2, 0, 2]
    expect [0, 1, 2].map(at => editor().get("/volumes").json_at("items.{at}.ready"))
      == ["false", "true", "false"]
    _ = send_pages(editor(), 2, ["1=文华", "2=文华"])
    expect is_ready() and [1, 2, 3].map(id => unproofed(id)) == [0, 0, 2]
  })
}
