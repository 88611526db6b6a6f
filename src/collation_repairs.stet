// What the repairs of old rows do to a collation. repairs.stet says which rows need each. A new
// volume needs nothing here.
part of collation

// Without `is_cut_by_clauses`, a correction beside a slip may have the wrong part of the agreed
// text. One that was requested in an entry with no slip has the right one.
pub fn Collation.cut_by_clauses(edit self, marked: [Correction]) {
  claim @reads_as(old self)

  if replace(edit @is_cut_by_clauses, true) { return }

  for each in marked {
    if @origin_of(each.id) is some((origin, _)) and origin.was_agreed { continue }

    part = @find_agreed_again(
      each,
      (site, agreed) => agreed != site.before + site.from + site.after,
    ) else continue
    @change_place(each.id, place => place.agreed = copy part)
  }
}

// With no origin, a rival's characters can't be told from the printer's earlier errors. So a
// correction only takes them if they're exactly what it wants.
fn Collation.free_without_origin(edit self, freed: Correction) {
  claim @reads_as(old self)

  (at, wanted) = (@own_passage(freed.id), freed.request.new_core())
  three = @passages[at - 1..at + 2]
  var parts =
    three.map(each => Part { readings: [each.agreed], is_target: not each.marks.is_empty() })
  parts[1].readings.push(wanted)
  pieces = align.cut(printed_in(three), parts, :inside)
  if pieces[1] != wanted or wanted.is_empty() { return }

  proof splits_around(@passages, at - 1, at + 2)
  @set_printed(at - 1, pieces)
}

// Adds corrections that were set aside unfinished to the intended text. `before` is the text in
// which the printer worked on them.
pub fn Collation.recall_work(edit self, unfinished: [Correction], before: Str) {
  var earlier = Collation(before)
  for each in unfinished {
    core = core_before_work(each.request, before) else continue
    earlier.mark(each.id, core, each.request)
  }

  @set_owed(earlier.corrected(@owed else @agreed(), unfinished))
}

// Notes the wrong characters of a spoiled correction, as far as they're still printed. `before` is
// the text in which the printer first worked on it, and `after` the last proof that spoiled it.
pub fn Collation.recall_misprints(
  edit self,
  spoiled: Correction,
  before: Str,
  after: Str,
  marked: [Correction],
) {
  claim @reads_as(old self)

  core = core_before_work(spoiled.request, before) else return
  var earlier = Collation(before)
  earlier.mark(spoiled.id, core, spoiled.request)
  earlier.reprint(after, [Correction(spoiled.id, spoiled.request, spoiled.cause)])
  earlier.note_misprints(spoiled)

  intended = @intended(marked.filter(each => each.is_unfinished()))
  @misprints.recall(earlier.misprints, @printed(), intended)
}

// Where a request's core is in the text in which the printer worked on it. It's none if a proof had
// changed or doubled the old wording, or had the addition already.
fn core_before_work(request: Request, text: Str) -> Span? {
  [start] = wording.places(text, request.old_wording) else return none
  if request.is_added_in(text) { return none }
  Span { start: 0, end: request.old_core().size }.shifted(start + request.lead())
}
