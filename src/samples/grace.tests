// "Amazing Grace", in verses of four lines that all take the same chords.
import ../helpers { without_chords }

// These are the first two lines of verses 1 and 3.
pub const half_1 = "A[G]mazing grace, how [C]sweet the [G]sound\nThat saved a wretch like [D]me\n"
pub const half_3 = "Through [G]many dangers, [C]toils and [G]snares\nI have already [D]come\n"

pub const verse_1 =
  "{half_1}I [G]once was lost, but [C]now am [G]found\nWas blind, but [D]now I [G]see\n"

pub const verse_2 =
  "Twas [G]grace that taught my [C]heart to [G]fear\nAnd grace my fears re[D]lieved\n"
    + "How [G]precious did that [C]grace ap[G]pear\nThe hour I [D]first be[G]lieved\n"

pub const verse_3 =
  "{half_3}Tis [G]grace hath brought me [C]safe thus [G]far\nAnd grace will [D]lead me [G]home\n"

pub const bare_2 = without_chords(verse_2)

// With Em in the third line, no two lines have the same chords, so a wrong partner shows.
pub const em_verse_1 = verse_1.replace("[C]now", "[Em]now")
pub const em_verse_3 = verse_3.replace("[C]safe", "[Em]safe").replace("Tis", "'Tis")

// These two aren't from the hymn, and have other chords. The first has the rhythm of half a verse.
pub const same_rhythm = "The [Em]river runs be[Am]neath the hill\nAnd [B7]carries me away\n"

pub const other_rhythm =
  "[F]Roll along, roll along, [Am]roll along the river\n[F]Carry me away to the [E]deep blue sea\n"
