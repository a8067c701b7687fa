part of paging

proof fn reading_goes_on(above: [Row], below: [Row]) {
  spec open = open_below([], above)
  claim open_below([], above + below) == open_below(open, below)
  claim entries([], above + below) == entries([], above) + entries(open, below)

  if below.size > 0 { reading_goes_on(above, below[..below.size - 1]) }
}

proof fn repeated_headings_reopen(rows: [Row], open: [Group]) {
  require rows.size == open.size, repeats(rows, open)
  claim open_below([], rows) == open and entries([], rows).is_empty()

  if rows.size > 0 {
    repeated_headings_reopen(rows[..rows.size - 1], open[..open.size - 1])
  }
}
