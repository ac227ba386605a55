fn label_of(text: Str) -> Text {
  line = pieces.cut(text)
  pieces.text_of(line[..label_size(line, markup_of(line))])
}

test label_of {
  "2. la"             => "2."
  "**Intro:** G C"    => "**Intro:**"
  " [Solo: A]: G C"   => " [Solo: A]:"
  "Bridge: [I] [IV]"  => "Bridge:"
  "[Bridge] [I] [IV]" => "[Bridge]"
  "Verse [2]"         => "Verse [2]"
  "2 la"              => ""
  "la"                => ""
}
