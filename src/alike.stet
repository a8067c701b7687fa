// Finds groups whose names look alike. It only reports them, and they stay separate groups.
import unicode
import ./outline { Level }
import ./sales { Export, Sale, is_visible }

// A group's name, after the names of the groups that hold it. Those are empty where there's none.
// The groups of one level sort in the report's order.
pub data GroupPath { region: Text = "", branch: Text = "", name: Text }

GroupPath is Ordered

pub data FirstRow { group: GroupPath, line: Int }

fn group_of(sale: Sale, level: Level) -> GroupPath {
  match level {
    :region => GroupPath { name: sale.region }
    :branch => GroupPath { region: sale.region, name: sale.branch }
    :product => GroupPath { region: sale.region, branch: sale.branch, name: sale.product }
  }
}

// Two names look alike if this is the same for both.
fn appearance(name: Str) -> Text {
  // An invisible character between two accents would stop them from being put in order.
  var visible = ""
  for c in name.chars {
    if is_visible(c) { visible.push_char(c) }
  }

  // This is Unicode's canonical caseless match, which decomposes both before and after it folds.
  unicode.nfd(unicode.fold_full(unicode.nfd(visible)))
}

fn first_rows(export: Export, level: Level) -> List<FirstRow> {
  var seen = Set<GroupPath>(), rows = List<FirstRow>()
  for at, sale in export.sales {
    group = group_of(sale, level)
    if seen.add(group) { rows.push(FirstRow { group, line: export.lines[at] }) }
  }

  rows
}

// Returns each set of a level's groups that look alike, in the report's order.
pub fn sets(export: Export, level: Level) -> List<List<FirstRow>> {
  by_appearance = first_rows(export, level)
    .group_by(row => GroupPath { ..row.group, name: appearance(row.group.name) })

  var found = List<List<FirstRow>>()
  for _, rows in by_appearance {
    if rows.size > 1 { found.push(rows.sorted_by(row => row.group)) }
  }

  found.sorted_by(rows => rows[0].group)
}

// Returns a line for each set, from the regions inward.
pub fn warnings(export: Export) -> List<Text> {
  Level.all.flat_map(level => sets(export, level).map(set => warning(level, set)))
}

fn warning(level: Level, set: [FirstRow]) -> Text {
  names = set.map(row => "\"{escaped(row.group.name)}\" (line {row.line})")
  "{level.plural} look alike: {names.join(", ")}"
}

// Spells out what the eye would miss, so that the names in a set can be told apart.
fn escaped(name: Str) -> Text {
  // Only one way of encoding a name's letters is composed, so that one is left readable.
  is_composed = unicode.nfc(name) == name
  var text = ""
  for c in name.chars {
    is_plain = c is ' '..='~' or (is_composed and is_visible(c))
    if not is_plain {
      text.add("\\u\{{Int(c).hex(1)}}")
    } else {
      if c is '"' | '\\' { text.push('\\') }
      text.push_char(c)
    }
  }

  text
}
