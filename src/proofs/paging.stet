part of paging

// Rows that are added to a page are read under the groups that it has left open.
proof fn reading_goes_on(above: [Row], below: [Row]) {
  spec open = open_below([], above)
  claim open_below([], above + below) == open_below(open, below)
  claim entries([], above + below) == entries([], above) + entries(open, below)

  if below.size > 0 { reading_goes_on(above, below[..below.size - 1]) }
}
