// Listing the changes that nobody requested, and accepting one.
part of collation

// The proof has `printed` in place of `agreed`, after `at` characters of the entry.
pub data Change is Json { at: Size, agreed: Text, printed: Text }

// `in_agreed` is within the passage, and `in_printed` within the entry.
data Located { change: Change, passage: Size, in_agreed: Span, in_printed: Span }

spec fn Passage.is_changed(self, except: [Int]) -> Bool {
  @agreed != @printed and not @marks.any(id => except.has(id))
}

spec fn Collation.has_located(self, found: Located) -> Bool {
  found.passage < @passages.size
    and found.in_agreed.end <= @passages[found.passage].agreed.size
    and @passages[found.passage].agreed.bytes[found.in_agreed.start..found.in_agreed.end]
      == found.change.agreed
}

// Whether `after` is `before` with just this change made, at byte `at`.
pub spec fn Change.makes(self, before: [u8], at: Int, after: [u8]) -> Bool {
  0 <= at <= before.size - @agreed.size
    and before[at..at + @agreed.size] == @agreed
    and after == before[..at] + @printed.bytes + before[at + @agreed.size..]
}

fn Collation.locate_changes(self, except: [Int]) -> List<Located> {
  claim every each in result { @has_located(each) }

  // A passage has a change just when its texts differ, unless it's one of those corrections'.
  claim every index, passage in @passages {
    result.any(each => each.passage == index) == passage.is_changed(except)
  }

  var found = List<Located>(), chars_before = 0, bytes_before = 0
  for index, passage in @passages {
    if not passage.marks.any(id => except.has(id)) {
      var at = chars_before, counted = 0
      for runs_done, run in wording.differences(passage.agreed, passage.printed) {
        invariant every each in found {
          each.passage <= index and @passages[each.passage].is_changed(except)
        }

        invariant runs_done == 0 or found.any(each => each.passage == index)

        at += passage.printed[counted..run.after.start].char_count()
        counted = run.after.start
        change = Change {
          at,
          agreed: run.before.of(passage.agreed),
          printed: run.after.of(passage.printed),
        }

        in_printed = Span {
          start: bytes_before + run.after.start,
          end: bytes_before + run.after.end,
        }

        found.push(Located { change, passage: index, in_agreed: run.before, in_printed })
      }
    }

    chars_before += passage.printed.char_count()
    bytes_before += passage.printed.size
  }

  found
}

// Returns where the texts differ, apart from the passages that the given corrections mark.
pub fn Collation.changes(self, except: [Int]) -> List<Change> {
  claim if result.is_empty() and except.is_empty() { @agreed_text() == @printed_text() }

  found = @locate_changes(except)
  prove if found.is_empty() and except.is_empty() { @agreed_text() == @printed_text() } by {
    same_texts(@passages)
  }

  found.map(each => each.change)
}

// Makes one of those changes part of the agreed text. Returns false if it isn't one.
pub fn Collation.accept(edit self, change: Change, except: [Int]) -> Bool {
  spec was = (old self).agreed_text()
  claim @printed_text() == (old self).printed_text() and @is_cut_as(old self)
  claim result == (old self).changes(except).has(change)
  claim if result {
    any at in 0..=was.size { change.makes(was, at, @agreed_text()) }
  } else {
    self == old self
  }

  changes = @locate_changes(except)
  found = changes.first_where(each => each.change == change) else return false
  agreed_before = @agreed()
  @passages[found.passage].agreed.replace_range(
    found.in_agreed.start, found.in_agreed.end, change.printed,
  )
  proof one_agreed_changed(@passages, old @passages, found.passage)
  prove change.makes(
    was,
    agreed_of((old @passages)[..found.passage]).size + found.in_agreed.start,
    @agreed_text(),
  )
  @realign_if_equal()
  @follow_acceptance(found.in_printed, agreed_before)
  true
}
