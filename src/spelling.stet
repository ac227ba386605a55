// Guesses an English word's syllables and stress from its spelling. Words are in lower-case ASCII.
import ./stress { Sound, Stress }
import ./word_lists { word_list }

const plain_vowels = ascii_set("aeiou")

// A silent e stays silent before these, as in "lonely", and they never take the stress.
const neutral_suffixes: List<Text> = word_list("ly less ness ful fully ment ments some")

// It stays silent before these too, as in "lifeline".
const compound_endings: List<Text> =
  word_list("ty teen fire house land light line side time town way work yard")

// Consonants that begin a syllable together, as in "be-tween".
const onsets: List<Text> =
  word_list("bl br ch cl cr dr fl fr gl gr ph pl pr qu sh shr str th thr tr tw wh")

// These are unstressed if they're a whole syllable, as in "re-turn" but not "rest-less".
const weak_prefixes: List<Text> =
  word_list("a be com con de dis em en ex for mis ob pre re sub sur trans un")

// The stress falls on the syllable before each of these.
const stress_drawing_endings: List<Text> =
  word_list("tion tions sion sions cian cious tious cial tial ic ics ical ity ities ify")

pub fn is_vowel(word: Str, at: Size) -> Bool {
  require at < word.size

  follows_vowel = at > 0 and plain_vowels.has(word[at - 1])
  precedes_vowel = at + 1 < word.size and plain_vowels.has(word[at + 1])
  match word[at] {
    'y' if word[at..].starts_with("yard") => false  // as in "churchyard"
    'y' => not precedes_vowel or at > 0 and word[at - 1] != '\'' and not follows_vowel
    'u' => not (precedes_vowel and at > 0 and word[at - 1] is 'q' | 'g')
    else => plain_vowels.has(word[at])
  }
}

fn ends_with_any(text: Str, endings: Str) -> Bool {
  endings.words().any(ending => text.ends_with(ending))
}

// Says whether the vowel at `at` is sung apart from the one before it, as in "li-on".
fn is_hiatus(word: Str, at: Size) -> Bool {
  before = word[..at]
  rest = word[at..]
  if rest == "ing" or rest == "ings" { return true }
  match (word[at - 1], word[at]) {
    ('i', 'a' | 'o' | 'u') => at == 2 or not ends_with_any(before, "ti si ci gi xi shi lli ni")
    ('i', 'e') => rest.starts_with("et") or at > 3 and (rest == "er" or rest == "est")
    ('u', 'a') | ('y', 'a' | 'o') => true
    ('u', 'e') => rest == "el" or rest.starts_with("ent")
    else => false
  }
}

// Says whether the lone vowel at `at`, which isn't the word's first, is a silent e.
fn is_silent(word: Str, at: Size) -> Bool {
  require 2 <= at < word.size

  if word[at] != 'e' { return false }
  before = word[..at]
  rest = word[at + 1..]
  is_syllabic = ends_with_any(before, "bl cl dl fl gl kl pl tl zl cr dr tr")
  match rest {
    "" => not is_syllabic
    "d" => not is_syllabic and not ends_with_any(before, "t d")
    "s" => not is_syllabic and not ends_with_any(before, "s x z c g ch sh")
    else => not is_syllabic
      and (neutral_suffixes.any(suffix => suffix == rest)
        or compound_endings.any(ending => ending == rest.trim_suffix("s")))
  }
}

// The letters of one sung vowel.
data Nucleus { start: Size, end: Size }

fn nuclei(word: Str) -> List<Nucleus> {
  var found = List<Nucleus>()
  for at in 0..word.size {
    if not is_vowel(word, at) { continue }
    if found.last()?.end == at and not is_hiatus(word, at) {
      found[found.size - 1].end = at + 1
    } else if found.is_empty() or at < 2 or not is_silent(word, at) {
      found.push(Nucleus { start: at, end: at + 1 })
    }
  }

  found
}

// Shares out the consonants between two vowels, and returns where the second syllable starts.
fn boundary(word: Str, first: Nucleus, second: Nucleus) -> Size {
  between = word[first.end..second.start]
  if between.is_empty() or ends_with_any(between, "x ck") { return second.start }
  if between.ends_with("ng") and word[second.start..].starts_with("ing") { return second.start }
  is_final_le = ["le", "les", "led"].any(ending => word[second.start - 1..] == ending)
  if is_final_le and between.size >= 2 { return second.start - 2 }

  onset = onsets.filter(onset => between.ends_with(onset)).max_by(onset => onset.size)
  second.start - (onset?.size else 1)
}

fn has_weak_prefix(word: Str, starts: [Size], vowels: [Nucleus]) -> Bool {
  require starts.size >= 2, vowels.size == starts.size

  // What follows has to be more than an ending, or "aching" and "comma" would count.
  ending = word[vowels[1].start..]
  is_ending = word_list("a e ed en er ers es est ing y al el le on").any(each => each == ending)
  prefix = word[..starts[1]]
  not is_ending and weak_prefixes.any(each => each == prefix)
}

fn stressed_syllable(word: Str, starts: [Size], vowels: [Nucleus]) -> Size {
  if starts.size == 1 { return 0 }
  for ending in stress_drawing_endings {
    stem = word.strip_suffix(ending) else continue
    if vowels.find_last_where(vowel => vowel.end <= stem.size) is some(at) { return at }
  }

  if ends_with_any(word, "eer ette oon self selves") { return starts.size - 1 }
  if neutral_suffixes.any(suffix => suffix == word[starts[1]..]) { return 0 }
  if has_weak_prefix(word, starts, vowels) { 1 } else { 0 }
}

// A word with no vowel, such as "hmm", is one syllable.
pub fn sounds(word: Str) -> List<Sound> {
  vowels = nuclei(word)
  var starts: List<Size> = [0]
  for at in 1..vowels.size { starts.push(boundary(word, vowels[at - 1], vowels[at])) }

  // Away from the main stress, every second syllable can take a beat.
  main = stressed_syllable(word, starts, vowels)
  List.filled_by(starts.size, at => Sound {
    start: starts[at],
    stress: if at == main { Stress.strong } else if (at - main) % 2 == 0 { :light } else { :weak },
  })
}
