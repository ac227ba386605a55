// Recognizes the lines of a sheet that aren't lyrics: headings, directives and comments.
import ./pieces { Piece }
import ./spaces
import ./syllables
import ./word_lists { word_list }

pub type Role = verse | chorus | pre_chorus | bridge | intro | outro | tag | interlude

pub data Label { role: Role, name: Text }

pub type Markup =
  | blank
  | remark          // a comment, a title or the like
  | heading(Label)  // names the stanza that follows
  | cue             // says to sing an earlier section again
  | opens(Label?)   // names every stanza until it's closed, if its name is known
  | opens_tab       // nothing is sung until it's closed
  | closes
  | closes_tab
  | bracketed(Label)       // a heading in brackets, with any lyrics after it
  | labeled(Label, Size)   // a heading, with any lyrics from this column on
  | numbered(Label, Size)  // the same if it opens a stanza, but anywhere else it's all sung
  | plain                  // lyrics, unless it turns out to have only chords

pub table role_named(word: Str) -> Role? {
  "verse" or "stanza"                     => :verse
  "chorus" or "refrain" or "hook"         => :chorus
  "prechorus"                             => :pre_chorus
  "bridge"                                => :bridge
  "intro"                                 => :intro
  "outro" or "coda" or "ending"           => :outro
  "tag"                                   => :tag
  "interlude" or "instrumental" or "solo" => :interlude
  else                                    => none
}

const decoration = ascii_set("[]()*#:._ ")

const qualifiers: List<Text> =
  word_list("first second third fourth last final repeat one two three four five six")

const metadata: List<Text> =
  word_list("title artist author by key capo tempo tuning ccli copyright")

const numerals: List<Text> = word_list("i ii iii iv v vi")

fn is_qualifier(word: Str) -> Bool {
  word.is_empty()
    or word[0].is_digit()
    or syllables.is_repeat_count(word)
    or qualifiers.any(each => each == word)
}

// Reads a name such as "Verse 2", "**Final chorus**" or "[Bridge] (x2)".
fn read_label(text: Str) -> Label? {
  lower = text.lower_ascii().replace("×", "x").replace("pre-", "pre").replace("pre ", "pre")
  words = lower.split_in(decoration).filter(word => not is_qualifier(word))
  role = try role_named(try words.first())
  if not words[1..].all(other => numerals.any(numeral => numeral == other)) { return none }
  name = text.split_in(decoration).filter(word => not word.is_empty()).join(" ")
  Label { role, name }
}

// "Repeat chorus" is a cue, but "Chorus (repeat)" may head one that's sung twice.
fn heading_or_cue(label: Label) -> Markup {
  if label.name.lower_ascii().starts_with("repeat") { :cue } else { :heading(label) }
}

// Reads what's between the braces of a ChordPro directive.
fn read_directive(directive: Str) -> Markup {
  (head, value) = directive.trim().cut_in(ascii_set(": "))
  key = head.lower_ascii()
  named = read_label(value else "")
  role: Role = match key {
    "start_of_verse" | "sov" => :verse
    "start_of_chorus" | "soc" => :chorus
    "start_of_bridge" | "sob" => :bridge
    "start_of_tab" | "sot" | "start_of_grid" | "sog" => return :opens_tab
    "end_of_tab" | "eot" | "end_of_grid" | "eog" => return :closes_tab
    "eov" | "eoc" | "eob" => return :closes
    "comment" | "c" | "comment_italic" | "ci" | "comment_box" | "cb" => {
      return if named is some(label) { heading_or_cue(label) } else { :remark }
    }
    else => {
      if key.starts_with("end_of_") { return :closes }
      section = key.strip_prefix("start_of_") else return :remark
      return :opens(named else read_label(section.replace("_", " ")))
    }
  }

  :opens(named else Label { role, name: role.name })
}

// Reads the "2." or "(2)" of a numbered verse, or the "Chorus:" before a line's words.
fn read_prefix(text: Str) -> (Label, Str)? {
  number = text.trim_prefix("(")
  digits = number.bytes.skip(0, ascii_set("0123456789"))

  // "1.5 miles", "5:15" and "1... 2... 3" are sung.
  if digits > 0
      and number.get(digits) is some('.' | ')' | ':')
      and number.get(digits + 1) is not some('0'..='9' | '.') {
    return (Label { role: :verse, name: "verse {number[..digits]}" }, number[digits + 1..])
  }

  (head, some(rest)) = text.cut(':') else return none

  // A chord before the colon means that those words are sung.
  if head.has('[') { return none }
  (try read_label(head), rest)
}

// A hymnal's verses are numbered up to 20, or with one of these.
const hymnal_numerals: List<Text> =
  word_list("I II III IV V VI VII VIII IX X XI XII XIII XIV XV XVI XVII XVIII XIX XX")

// Reads the "2" or "III." before a hymnal's verse. "500 miles" and "I wonder" are sung.
fn read_hymnal_number(text: Str) -> (Label, Str)? {
  (head, some(rest)) = text.cut(' ') else return none
  is_number = head.parse_digits(10) is some(1..=20)
    or head.strip_suffix(".") is some(roman) and hymnal_numerals.any(numeral => numeral == roman)
  if not is_number { return none }
  (Label { role: :verse, name: "verse {head.trim_suffix(".")}" }, rest)
}

// Reads a label at the start of a line, as in "[Verse 2: Ann]" or "[Chorus] Sing along".
pub fn read_bracketed(text: Str) -> Label? {
  (inside, some(_)) = (try text.strip_prefix("[")).cut(']') else return none
  read_label(inside.cut(':').0)
}

const word_gaps = ascii_set(" ()*_,.:;=#-")

// The 7 of [G7] doesn't count, or a lyric would be read differently with its chords above it.
fn is_capo(text: Str) -> Bool {
  (first, _) = text.trim_start_chars(word_gaps).cut_in(word_gaps)
  first.equals_no_case_ascii("capo")
    and pieces.cut(text)
      .any(piece => not piece.is_chord() and piece.text.bytes.any(byte => byte.is_digit()))
}

pub fn classify(line: Str) -> Markup {
  spaced = spaces.plain(line)
  unended = spaced.trim_end()
  text = unended.trim_prefix("\u{feff}").trim_start()
  if text.is_empty() { return :blank }
  if text.strip_prefix("\{")?.strip_suffix("}") is some(directive) {
    return read_directive(directive)
  }

  if read_label(text) is some(label) { return heading_or_cue(label) }
  if read_bracketed(text) is some(label) { return :bracketed(label) }
  if text.starts_with("#") or is_capo(text) { return :remark }
  if text.cut(':') is (head, some(_)) and metadata.any(key => key == head.lower_ascii()) {
    return :remark
  }

  if read_prefix(text) is some((label, rest)) {
    return :labeled(label, unended.char_count() - rest.char_count())
  }

  (label, rest) = read_hymnal_number(text) else return :plain
  :numbered(label, unended.char_count() - rest.char_count())
}

pub fn markup_of(line: [Piece]) -> Markup { classify(pieces.text_of(line)) }

// Returns how many of the line's pieces its label takes up, with its punctuation. Any chords after
// that are the section's, as in "Bridge: [I] [IV]", but the 2 of "Verse [2]" is part of the label.
pub fn label_size(line: [Piece], markup: Markup) -> Size {
  last = match markup {
    :labeled(_, size) => some(size - 1)
    :bracketed(_) => line.find_where(piece => piece.text.ends_with("]"))
    :heading(_) => line.find_where(piece => piece.kind == :aside or piece.text == ":")
    else => return 0
  }

  var size = (last else return line.size) + 1
  while line.get(size)?.text is some(":" | "*" | "_") { size += 1 }
  size
}
