// Three tunes that nobody would confuse, each with two sets of words. With these, a test knows the
// right answer without asking the code what resembles what.
import ./grace

pub type Tune = hymn | march | chant

pub fn first_words(tune: Tune) -> List<Text> {
  match tune {
    :hymn => grace.em_verse_1.lines().map(line => Text(line))
    :march => [
      "Mine [A]eyes have seen the glory of the coming of the Lord",
      "He is [F]trampling out the vintage where the [E]grapes of wrath are stored",
    ]
    :chant => ["[Bm]Rain [B7]down", "[Dm]Cold [Gm]ground", "[Cm]Slow [Fm]sound"]
  }
}

pub fn later_words(tune: Tune) -> List<Text> {
  match tune {
    :hymn => grace.em_verse_3.lines().map(line => Text(line))
    :march => [
      "I have [A]seen him in the watch-fires of a hundred circling camps",
      "They have [F]builded him an altar in the [E]evening dews and damps",
    ]
    :chant => ["[Bm]Wind [B7]blow", "[Dm]White [Gm]snow", "[Cm]Fires [Fm]glow"]
  }
}
