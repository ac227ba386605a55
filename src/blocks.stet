// Finds the slips in a sheet's ChordPro blocks, such as {soc} to {eoc}. Tabs are in tabs.stet.
import ./labels { Markup }

// Each block is named by its first line.
pub data Slips {
  unclosed: List<Size> = [],
  unknown: List<Size> = [],  // these are no kind of section that's known
}

// Says whether the block that opens at line `first` is closed before another one opens.
pub fn is_closed(markups: [Markup], first: Size) -> Bool {
  markups[first + 1..].first_where(markup => markup is :opens(_) | :closes) is some(:closes)
}

pub fn find_slips(markups: [Markup]) -> Slips {
  var slips = Slips {}
  for line, markup in markups {
    :opens(label) = markup else continue
    if not is_closed(markups, line) { slips.unclosed.push(line) }
    if label is none { slips.unknown.push(line) }
  }

  slips
}
