import ./helpers { expect_completed, expect_unchanged, notes_on, without_chords }
import ./samples/grace

const unclosed_tab =
  "line 4: left bare: this tab is never closed, so any lyrics after it were taken for part of it"

test "a tab that's never closed is reported, even if something else is closed later" {
  opening = each("\{sot}", "\{start_of_tab: Intro}", "\{sog}")
  later = each("", "\{sot}\ne|-2-|\n\{eot}\n", "\{soc}\n{grace.other_rhythm}\{eoc}\n", "\{eov}\n")
  expect_unchanged("{grace.half_1}\n{opening}\ne|-0-|\n\n{without_chords(grace.half_3)}\n{later}", [
    unclosed_tab,
  ])
}

test "verses get their chords after a tab is closed, or cut off by another block" {
  tab = each(
    "\{sot}\ne|-0-|\n\{eot}",
    "\{start_of_grid}\nla\n\{end_of_grid}",
    "\{sot}\ne|-0-|\n\{sov}",
  )
  expect_completed("{grace.half_1}\n{tab}", grace.half_3)
  expect notes_on("{grace.half_1}\n{tab}").has(unclosed_tab) == tab.ends_with("\{sov}")
}
