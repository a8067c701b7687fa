part of summary_paging

spec fn heading_rows(total: Total, is_new_region: Bool) -> [Row] {
  if is_new_region and total.groups.size > 0 { [:heading(total.groups[0].name)] } else { [] }
}

spec fn name_rows(total: Total) -> [Row] {
  groups = total.groups
  if groups.size > 1 and is_long(groups[1].name) { [:long_name(groups[1].name)] } else { [] }
}

spec fn is_block(rows: [Row], total: Total, is_new_region: Bool, region_total: Total?) -> Bool {
  opaque
  start = heading_rows(total, is_new_region) + name_rows(total) + [:total(total)]
  rows == if region_total is some(closing) { start + [:total(closing)] } else { start }
}

// A block keeps a page's totals named, if it has its own heading or is added below its region's.
proof fn block_is_named(
  above: [Row],
  rows: [Row],
  total: Total,
  is_new_region: Bool,
  region_total: Total?,
) {
  require are_named(above), is_block(rows, total, is_new_region, region_total)
  require is_new_region or total.groups.is_empty() or last_heading(above) == total.groups[0].name
  require if region_total is some(closing) { closing.closes(total) }

  claim are_named(above + rows)
  claim total.groups.is_empty() or last_heading(above + rows) == total.groups[0].name

  spec headed = above + heading_rows(total, is_new_region)
  spec named = headed + name_rows(total)
  prove are_named(headed)
    and (total.groups.is_empty() or last_heading(headed) == total.groups[0].name)
  prove are_named(named) and last_heading(named) == last_heading(headed)
}
