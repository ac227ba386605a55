// Traditional songs, with every verse chorded by hand as it's sung.
import ../helpers { without_chords }

pub const songs: [(Str, Str)] = embed "../../test/songs/"
pub const more_songs: [(Str, Str)] = embed "../../test/more_songs/"

// Don't tune the rules on these, or nothing will show how they do on a new song.
pub const unseen_songs: [(Str, Str)] = embed "../../test/unseen_songs/"

// Returns the song with chords on only its first verse.
pub fn first_verse_only(sung: Str) -> Text {
  (first, some(rest)) = sung.cut_text("\n\n") else panic("a song has two verses")
  "{first}\n\n{without_chords(rest)}"
}
