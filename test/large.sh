#!/bin/sh
# Runs sheets far larger than any song through the built program, $PROGRAM.
set -eu

marked='A[G]mazing grace, how [C]sweet the [G]sound'

# This has just the same stresses, so that no shift along a very long line fits any better.
bare='The river runs through fields of gold'
filled='The [G]river runs through [C]fields of [G]gold'

# Prints $1 $2 times, each followed by $3.
repeat() {
  awk -v text="$1" -v count="$2" -v gap="$3" 'BEGIN { while (count--) printf "%s%s", text, gap }'
}

# Checks a sheet of $1 marked lines and then $2 bare ones, each followed by $3.
check() {
  { repeat "$marked" "$1" "$3"; printf '\n\n'; } > models
  { cat models; repeat "$bare" "$2" "$3"; } > in
  { cat models; repeat "$filled" "$2" "$3"; } > expected
  timeout 60 "$PROGRAM" in > out 2> err
  cmp expected out
}

check 1 50000 '\n\n'  # many verses
check 500 500 '\n\n'  # many models
check 5000 5000 '\n'  # long stanzas
check 2000 2000 ' '   # long lines

# Many sketches wait for the one full verse after them.
printf '%s\n%s\n' "$marked" "$marked" > full
{ repeat "$filled\n$bare" 10000 '\n\n'; cat full; } > in
{ repeat "$filled\n$filled" 10000 '\n\n'; cat full; } > expected
timeout 60 "$PROGRAM" in > out 2> err
cmp expected out

{ printf '[G]'; repeat la 100000 ''; echo; } > in
timeout 60 "$PROGRAM" in > out
cmp in out

# The same sizes with chords above the words, printed that way and with --inline.
marked_chords=' G                 C         G     '
marked_words='Amazing grace, how sweet the sound'
filled_chords='    G                  C         G    '

check_inline() {
  timeout 60 "$PROGRAM" --inline in > out 2> err
  { repeat "$marked" "$1" "$3"; printf '\n\n'; repeat "$filled" "$2" "$3"; printf '\n'; } | cmp - out
}

check_above() {
  { repeat "$marked_chords\n$marked_words" "$1" "$3"; printf '\n\n'; } > models
  { cat models; repeat "$bare" "$2" "$3"; printf '\n'; } > in
  { cat models; repeat "${filled_chords%    }\n$bare" "$2" "$3"; printf '\n'; } > expected
  timeout 60 "$PROGRAM" in > out 2> err
  cmp expected out
  check_inline "$@"
}

check_above 1 50000 '\n\n'  # many verses
check_above 5000 5000 '\n'  # long stanzas

# Long lines
{ repeat "$marked_chords" 2000 ''; echo; repeat "$marked_words" 2000 ' '; printf '\n\n'; } > models
{ cat models; repeat "$bare" 2000 ' '; echo; } > in
{ cat models; repeat "$filled_chords" 2000 '' | sed 's/ *$//'; echo; repeat "$bare" 2000 ' '; echo; } > expected
timeout 60 "$PROGRAM" in > out 2> err
cmp expected out
check_inline 2000 2000 ' '

{ repeat '[G]' 500000 ''; printf '\nla\n'; } > in
timeout 60 "$PROGRAM" in > out
cmp in out

# The same sizes with chords among the words, printed with --above.
check_lifted() {
  { repeat "$marked" "$1" "$3"; printf '\n\n'; repeat "$bare" "$2" "$3"; printf '\n'; } > in
  timeout 60 "$PROGRAM" --above in > out 2> err
  {
    repeat "${marked_chords%     }\n$marked_words" "$1" "$3"; printf '\n\n'
    repeat "${filled_chords%    }\n$bare" "$2" "$3"; printf '\n'
  } | cmp - out
}

check_lifted 1 50000 '\n\n'  # many verses
check_lifted 5000 5000 '\n'  # long stanzas

# A long line, and then one with many chords past its words
{ repeat "$marked" 20000 ' '; printf '\nla'; repeat '[G]' 200000 ''; echo; } > in
timeout 60 "$PROGRAM" --above in > out
{
  repeat "$marked_chords" 19999 ''; echo "${marked_chords%     }"; repeat "$marked_words" 20000 ' '
  printf '\n '; repeat ' G' 200000 ''; printf '\nla\n'
} | cmp - out
