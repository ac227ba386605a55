// Finds a sheet's ChordPro tabs and grids, in which nothing is sung.
import ./labels { Markup }

pub data Tabs {
  is_inside: List<Bool>,  // for each line
  unclosed: List<Size>,   // the first line of each tab that lacks its own closing directive
}

spec fn cuts_off(markup: Markup) -> Bool { markup is :opens(_) | :opens_tab | :closes }

// Says whether a tab opens at line `first`, and nothing opens or closes from there up to `end`.
spec fn runs_to(markups: [Markup], first: Int, end: Int) -> Bool {
  0 <= first < end <= markups.size
    and markups[first] is :opens_tab
    and every line in first + 1..end {
      not cuts_off(markups[line]) and markups[line] is not :closes_tab
    }
}

pub spec fn is_in_tab(markups: [Markup], line: Int) -> Bool {
  any first in 0..line {
    runs_to(markups, first, line) and not cuts_off(markups[line])
  }
}

pub spec fn is_unclosed(markups: [Markup], first: Int) -> Bool {
  any end in 0..=markups.size {
    runs_to(markups, first, end) and (end == markups.size or cuts_off(markups[end]))
  }
}

// A tab that isn't closed stops where any other block opens or closes, or else with the sheet.
pub fn find(markups: [Markup]) -> Tabs {
  claim result.is_inside.size == markups.size
  claim every line in 0..markups.size { result.is_inside[line] == is_in_tab(markups, line) }

  claim every first in 0..markups.size { result.unclosed.has(first) == is_unclosed(markups, first) }

  var tabs = Tabs { is_inside: [], unclosed: [] }, start: Size? = none
  for line, markup in markups {
    invariant if start is some(first) { runs_to(markups, first, line) }
    invariant every first in 0..line {
      if runs_to(markups, first, line) { start == first }
    }

    invariant every end in 0..line {
      every first in 0..end {
        if runs_to(markups, first, end) and cuts_off(markups[end]) { tabs.unclosed.has(first) }
      }
    }

    is_cut_off = markup is :opens(_) | :opens_tab | :closes
    tabs.is_inside.push(start is not none and not is_cut_off)
    if is_cut_off and start is some(first) { tabs.unclosed.push(first) }
    if is_cut_off or markup is :closes_tab { start = none }
    if markup is :opens_tab { start = line }
  }

  if start is some(first) { tabs.unclosed.push(first) }
  tabs
}
