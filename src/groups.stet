// Sorts columns into groups that are joined together.
import ./masks { Line, has, max_lines }

// Only the first `count` masks are in use.
pub type Groups { all: [u64; max_lines], pub readonly count: Size }
  claim @count <= max_lines and are_disjoint(@all, @count)

pub fn Groups.new() -> Groups {
  claim result.count == 0

  Groups { all: [0; max_lines], count: 0 }
}

// Makes one group of these columns, and of every group that has any of them.
pub fn Groups.join(edit self, columns: u64) {
  require @count < max_lines
  claim @count <= old @count + 1
  claim every a: Line, b: Line {
    if (old self).joins(a, b) or (has(columns, a) and has(columns, b)) { @joins(a, b) }
  }

  claim @adds_only(old self, columns)

  var joined = columns, kept = 0
  for at in 0..@count {
    // Each group that's done is either kept at the front or inside `joined`, and none overlap.
    invariant kept <= at and @count == old @count and are_disjoint(@all, kept)
    invariant every later in at..@count { @all[later] == (old @all)[later] }
    invariant every early in 0..kept { (@all[early] & joined) == 0 }
    invariant (columns & ~joined) == 0
    invariant every done in 0..at {
      ((old @all)[done] & ~joined) == 0 or any early in 0..kept { @all[early] == (old @all)[done] }
    }

    // Nothing else gets into a group.
    invariant every early in 0..kept {
      any done in 0..at { @all[early] == (old @all)[done] }
    }

    invariant every a: Line {
      if has(joined, a) { (old self).touches(a, columns) }
    }

    group = @all[at]
    if (group & columns) != 0 {
      joined |= group
    } else {
      @all[kept] = group
      kept += 1
    }
  }

  @all[kept] = joined
  @count = kept + 1
}

// Returns those of these columns that are in a group with another of them.
pub fn Groups.paired(self, columns: u64) -> u64 {
  claim every a: Line, b: Line {
    if a != b and has(columns, a) and has(columns, b) and @joins(a, b) { has(result, a) }
  }

  claim every a: Line {
    if has(result, a) { @has_partner(a, columns) }
  }

  var paired: u64 = 0
  for at in 0..@count {
    invariant every done in 0..at, a: Line {
      if masks.has_several(@all[done] & columns) and has(@all[done] & columns, a) { has(paired, a) }
    }

    invariant every a: Line {
      if has(paired, a) { @has_partner(a, columns) }
    }

    together = @all[at] & columns
    if masks.has_several(together) { paired |= together }
  }

  paired
}

pub spec fn Groups.joins(self, a: Line, b: Line) -> Bool {
  any at in 0..@count { has(@all[at], a) and has(@all[at], b) }
}

// Whether any two columns that weren't joined before are joined by way of these.
pub spec fn Groups.adds_only(self, before: Groups, columns: u64) -> Bool {
  every a: Line, b: Line {
    if @joins(a, b) {
      before.joins(a, b) or (before.touches(a, columns) and before.touches(b, columns))
    }
  }
}

// Whether a column is one of these, or is in a group with one.
pub spec fn Groups.touches(self, a: Line, columns: u64) -> Bool {
  has(columns, a) or any b: Line { has(columns, b) and @joins(a, b) }
}

// Whether a column is in a group with another one of these.
pub spec fn Groups.has_partner(self, a: Line, columns: u64) -> Bool {
  any b: Line { b != a and has(columns, b) and @joins(a, b) }
}

pub proof fn joining_is_transitive(groups: Groups, a: Line, b: Line, c: Line) {
  claim if groups.joins(a, b) and groups.joins(b, c) { groups.joins(a, c) }
}

spec fn are_disjoint(all: [u64; max_lines], count: Int) -> Bool {
  count <= max_lines and every a in 0..count, b in 0..a { (all[a] & all[b]) == 0 }
}
