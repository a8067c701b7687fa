// Finds groups whose names look alike. It only reports them, and they stay separate groups.
import unicode
import ./outline { Level }
import ./sales { Sale, is_visible }
import ./sales_csv { Export }

// A group's name, after the names of the groups that hold it. Those are empty where there's none.
// The groups of one level sort in the report's order.
pub data GroupPath { region: Text = "", branch: Text = "", name: Text }

GroupPath is Ordered

// `looks` is the same path, with the name's appearance in place of the name.
pub data FirstRow { group: GroupPath, looks: GroupPath, line: Int }

fn group_of(sale: Sale, level: Level) -> GroupPath {
  match level {
    :region => GroupPath { name: sale.region }
    :branch => GroupPath { region: sale.region, name: sale.branch }
    :product => GroupPath { region: sale.region, branch: sale.branch, name: sale.product }
  }
}

// Two names look alike if this is the same for both.
fn appearance(name: Str) -> Text {
  // An invisible character between two accents would stop them from being put in order.
  var visible = ""
  for c in name.chars {
    if is_visible(c) { visible.push_char(c) }
  }

  // This is Unicode's canonical caseless match, which decomposes both before and after it folds.
  unicode.nfd(unicode.fold_full(unicode.nfd(visible)))
}

spec fn lists(rows: [FirstRow], group: GroupPath) -> Bool {
  any row in rows { row.group == group }
}

// Whether these are different groups, in the same region and branch as far as those apply.
spec fn are_siblings(a: GroupPath, b: GroupPath) -> Bool {
  a.region == b.region and a.branch == b.branch and a.name != b.name
}

fn first_rows(export: Export, level: Level) -> List<FirstRow> {
  claim every sale in export.sales { lists(result, group_of(sale, level)) }
  claim every row in result {
    row.looks == GroupPath { ..row.group, name: appearance(row.group.name) }
  }

  var seen = Set<GroupPath>(), rows = List<FirstRow>()
  for at, sale in export.sales {
    invariant every group in seen { lists(rows, group) }
    invariant every earlier in export.sales[..at] { seen.has(group_of(earlier, level)) }

    group = group_of(sale, level)
    if seen.add(group) {
      looks = GroupPath { ..group, name: appearance(group.name) }
      rows.push(FirstRow { group, looks, line: export.lines[at] })
    }
  }

  rows
}

// Returns each set of a level's groups that look alike, in the report's order.
pub fn sets(export: Export, level: Level) -> List<List<FirstRow>> {
  // Any two groups that look alike are in a set together.
  claim every a in export.sales {
    every b in export.sales {
      (one, other) = (group_of(a, level), group_of(b, level))
      if are_siblings(one, other) and appearance(one.name) == appearance(other.name) {
        any set in result { lists(set, one) and lists(set, other) }
      }
    }
  }

  // A set has more than one name, and they all look the same.
  claim every set in result {
    set.size > 1
      and every row in set { appearance(row.group.name) == appearance(set[0].group.name) }
  }

  sets_among(first_rows(export, level))
}

fn sets_among(rows: [FirstRow]) -> List<List<FirstRow>> {
  claim every a in rows {
    every b in rows {
      if a != b and a.looks == b.looks {
        any set in result { set.has(a) and set.has(b) }
      }
    }
  }

  claim every set in result {
    set.size > 1 and every row in set { rows.has(row) and row.looks == set[0].looks }
  }

  by_looks = rows.group_by(row => row.looks)
  sorted = by_looks.values().map(set => set.sorted_by(row => row.group))

  prove every a in rows {
    every b in rows {
      if a != b and a.looks == b.looks {
        any set in sorted { set.has(a) and set.has(b) and set.size > 1 }
      }
    }
  }

  prove every set in by_looks.values() {
    every row in set { rows.has(row) and row.looks == set[0].looks }
  }

  sorted.filter(set => set.size > 1).sorted_by(set => set[0].group)
}

// Returns a line for each set, from the regions inward.
pub fn warnings(export: Export) -> List<Text> {
  claim every level: Level {
    every set in sets(export, level) { result.has(warning(level, set)) }
  }

  Level.all.flat_map(level => sets(export, level).map(set => warning(level, set)))
}

fn warning(level: Level, set: [FirstRow]) -> Text {
  names = set.map(row => "{quoted(row.group.name)} (line {row.line})")
  "{level.plural} look alike: {names.join(", ")}"
}

// Returns a line for each other name that looks like the one that was asked for, in the report's
// order.
pub fn hints(level: Level, asked: Str, names: Set<Text>) -> List<Text> {
  looks = appearance(asked)
  others = names.keys().filter(name => name != asked and appearance(name) == looks)
  others.sorted().map(name => "{level.name} {quoted(name)} looks like {quoted(asked)}")
}

pub fn quoted(name: Str) -> Text { "\"{escaped(name)}\"" }

// Spells out what the eye would miss, so that the names in a set can be told apart.
fn escaped(name: Str) -> Text {
  // Only one way of encoding a name's letters is composed, so that one is left readable.
  is_composed = unicode.nfc(name) == name
  var text = ""
  for c in name.chars {
    is_plain = c is ' '..='~' or (is_composed and is_visible(c))
    if not is_plain {
      text.add("\\u\{{Int(c).hex(1)}}")
    } else {
      if c is '"' | '\\' { text.push('\\') }
      text.push_char(c)
    }
  }

  text
}
