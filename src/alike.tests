import ./samples { december, header }

// Each row is a region, a branch and a product.
fn export_of(rows: [Text]) -> Export {
  sales_csv.parse(header + rows.map(row => "{row},2026-12-01,A,1,1\n").join(""), december)
}

// Each set, as its names and their lines.
fn sketch(export: Export, level: Level) -> List<Text> {
  sets(export, level).map(set => set.map(row => "{row.group.name}:{row.line}").join(" "))
}

test "case, the encoding of accents, spaces and invisible characters are disregarded" {
  (name, other) = each(
    ("North", "north"),
    ("ÉVRY", "e\u{301}vry"),
    ("Straße", "STRASSE"),
    ("Βόλος", "ΒΌΛΟΣ"),
    ("Café", "Cafe\u{301}"),
    ("Hu\u{1ec7}", "Hue\u{302}\u{323}"),
    ("Hu\u{1ec7}", "Hue\u{302}\u{34f}\u{323}"),
    ("\u{1fb4}", "α\u{345}\u{301}"),
    ("한", "\u{1112}\u{1161}\u{11ab}"),
    ("New York", "New\u{a0}York"),
    ("New York", "New  York"),
    ("New York", "NewYork"),
    ("New York", "New\u{3000}Yo\u{200b}rk"),
    ("North", "\u{3164}No\u{ad}rth\u{200d}"),
    ("\u{2764}", "\u{2764}\u{fe0f}"),
  )

  expect sets(export_of(["{name},B,P", "{other},B,P"]), :region).map(set => set.size) == [2]
}

test "accents, punctuation, spelling and alphabets all count" {
  (name, other) = each(
    ("North", "North"),
    ("Café", "Cafe"),
    ("Café", "Cafè"),
    ("New York", "New-York"),
    ("North", "Nroth"),
    ("North", "N\u{43e}rth"),
    ("m2", "m²"),
  )

  expect sets(export_of(["{name},B,P", "{other},B,P"]), :region).is_empty()
}

test "names are only compared within the very same group" {
  export = export_of(["N,Leeds,Nuts", "n,leeds,nuts", "N,York,nuts", "S,Leeds,NUTS", "S,s,S"])
  expect sketch(export, :region) == ["N:2 n:3"]
  expect sketch(export, :branch).is_empty() and sketch(export, :product).is_empty()
}

test "a group's line is that of its own first row in the file, whatever the date" {
  export = sales_csv.parse(
    header + """
      S,Leeds,P,2026-12-01,A,1,1
      N,leeds,P,2026-12-09,A,1,1
      N,Leeds,Z,2026-12-09,A,1,1
      N,Leeds,P,2026-12-01,A,1,1
      N,leeds,P,2026-12-01,A,1,1

      """,
    december,
  )
  expect sketch(export, :branch) == ["Leeds:4 leeds:3"]
}

test "sets and their names are in the report's order" {
  export = export_of(["S,a,P", "S,A,P", "N,ab,P", "N,z,P", "N,a b,P", "N,Z,P", "N,aB,P"])
  expect sketch(export, :branch) == ["Z:7 z:5", "a b:6 aB:8 ab:4", "A:3 a:2"]
}

test "regions are warned of first, then branches, then products" {
  expect warnings(export_of(["A,B,p", "A,B,P", "M,b,P", "M,B,P", "z,B,P", "Z,B,P"])) == [
    `regions look alike: "Z" (line 7), "z" (line 6)`,
    `branches look alike: "B" (line 5), "b" (line 4)`,
    `products look alike: "P" (line 3), "p" (line 2)`,
  ]
}

test "a warning spells out what can't be seen" {
  expect escaped("New York\u{a0}2\u{200b}") == `New York\u{a0}2\u{200b}`
  expect escaped("Café") == "Café" and escaped("Cafe\u{301}") == `Cafe\u{301}`
  expect escaped("मुंबई") == "मुंबई" and escaped("\u{1112}\u{1161}") == `\u{1112}\u{1161}`
  expect escaped(`6" \u{a0}`) == `6\" \\u{a0}`
}
