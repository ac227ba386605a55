// Finds a sheet's ChordPro tabs and grids, in which nothing is sung.
import ./labels { Markup }

pub data Tabs {
  is_inside: List<Bool>,  // for each line
  unclosed: List<Size>,   // the first line of each tab that lacks its own closing directive
}

// A tab that isn't closed stops where any other block opens or closes, or else with the sheet.
pub fn find(markups: [Markup]) -> Tabs {
  var tabs = Tabs { is_inside: [], unclosed: [] }, start: Size? = none
  for line, markup in markups {
    is_cut_off = markup is :opens(_) | :opens_tab | :closes
    tabs.is_inside.push(start is not none and not is_cut_off)
    if is_cut_off and start is some(first) { tabs.unclosed.push(first) }
    if is_cut_off or markup is :closes_tab { start = none }
    if markup is :opens_tab { start = line }
  }

  if start is some(first) { tabs.unclosed.push(first) }
  tabs
}
