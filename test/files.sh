#!/bin/sh
# The largest and oddest puzzle files, through the built program.
set -eu

exits_with() {
  wanted=$1
  shift
  code=0
  timeout 120 "$PROGRAM" "$@" > told 2> log || code=$?
  test "$code" = "$wanted" || { echo "exit code $code from: $*" >&2; exit 1; }
}

# The slowest kind of file that was found: everyone is in it, and five old families can be moved.
cat > crowd.txt <<'END'
title: Standing Room Only
line: 11 to 23
passengers: astrid grace beau mabel spike colin dot priya vega bolt
shopkeepers: quill odo giles bess pip
wanted: monk ironmonger, queen ironmonger, jester launderette, plague doctor bookie, knight bookie, monk dentist
END
exits_with 1 play crowd.txt
grep -q 'no way to finish within 12 naps' log
test ! -s told
test ! -e street.svg

# An XML parser reads any title back whole.
for title in '</svg> & "Co'"'"' ]]> <!-- &amp;' "Tom's 2nd Tram" 'Café 雨 🚋 שלום'; do
  { printf 'title: %s\n' "$title"; sed '1d;$d' crowd.txt; } > draft.txt
  exits_with 0 play draft.txt in:dot
  python3 - "$title" <<'END'
import os, sys, xml.etree.ElementTree as xml
title = os.fsencode(sys.argv[1]).decode()
drawn = [each.get("aria-label") or each.text for each in xml.parse("street.svg").iter()]
assert title in drawn or title + "   1 nap so far" in drawn
END
done

# A file may be a pipe, and may be as large as the limit but no larger.
"$PROGRAM" invent 1 | "$PROGRAM" solve /dev/stdin | grep -q 'Fewest naps: 5'
{ cat draft.txt; yes '#'; } | head -c $((64 * 1024 * 1024)) > long.txt
exits_with 0 play long.txt
exits_with 0 dare long.txt in:bess6
test "$(wc -l < told)" -eq 5
echo >> long.txt
exits_with 3 play long.txt
exits_with 3 dare long.txt in:bess6
exits_with 3 play /dev/zero
exits_with 2 play "$PROGRAM"
