#!/bin/sh
# Runs the examples in README.md in order, and checks that each prints what's shown below it.
set -eu

top=$(dirname "$0")/..
cp -R "$top/example" .
ln -s "$PROGRAM" menu

# An example's output runs to the next command, or to the end of its indented block.
awk '
  /^    \$ / {
    n++; is_open = 1; blanks = ""
    print substr($0, 7) > (n ".command")
    printf "" > (n ".shown")
    next
  }
  /^$/ { blanks = blanks "\n"; next }
  is_open && /^    / { print blanks substr($0, 5) > (n ".shown"); blanks = ""; next }
  { is_open = 0 }
  END { print n > "count" }
' "$top/README.md"

# is_as_shown SHOWN PRINTED
# A line of "..." stands for any number of lines.
is_as_shown() {
  awk '
    function matches(s, p) {
      if (s > shown_count) return p > printed_count
      if (shown[s] == "...") return matches(s + 1, p) || (p <= printed_count && matches(s, p + 1))
      return p <= printed_count && shown[s] == printed[p] && matches(s + 1, p + 1)
    }

    FILENAME == ARGV[1] { shown[++shown_count] = $0; next }
    { printed[++printed_count] = $0 }
    END { exit !matches(1, 1) }
  ' "$1" "$2"
}

# The first command builds the program, which has been done.
[ "$(cat 1.command)" = "stet build -o menu" ]
for n in $(seq 2 "$(cat count)"); do
  sh "$n.command" > printed 2>&1 || [ $? = 1 ]
  is_as_shown "$n.shown" printed || { cat "$n.command" printed; exit 1; }
done
