#!/bin/sh
# Runs the built program, $PROGRAM, on 3,000 dialogs that share labels, and on one huge menu.
set -eu

awk 'BEGIN {
  count = split("ouvrir calque cotation hachure trait zoom grille objet bloc texte style couleur " \
    "miroir ajuster raccord cercle arc point vue plan angle rayon largeur masquer symbole", words)
  for (label = 0; label < 30000; label++) {
    text = words[label * 7 % count + 1] " " words[int(label / 3) * 11 % count + 1]
    print "k" label " = " (label % 5 ? "&" : "") text > "labels"
    if (label % 10 == 0) {
      print "[M" label "]" > "menus"
      if (label > 0) print "k" (label * 13 % 997) % label > "menus"
    }
    print "k" label > "menus"
  }
}'
cp labels original

"$PROGRAM" --menus menus labels > out
grep -q '^30,000 labels in 3,000 menus: .* 0 without a shortcut' out
"$PROGRAM" --check --menus menus labels > out

# Only markers moved, and each menu's marked letters are all different.
tr -d '&' < original > expected
check_labels() {
  tr -d '&' < "$1" | cmp - expected
  awk 'NR == FNR { letter[$1] = substr($0, index($0, "&") + 1, 1); next }
    /^\[/ { menu = $1; next }
    seen[menu, letter[$1]]++ { print "clash in " menu; exit 1 }' "$1" menus
}
check_labels labels

# A new marker is only on an avoided letter if the label's others are all taken.
cp original steered
"$PROGRAM" --avoid ijlgpqy --menus menus steered > out
awk 'FILENAME == "steered" { letter[$1] = substr($0, index($0, "&") + 1, 1) }
  FILENAME == "menus" && /^\[/ { menu = $1; next }
  FILENAME == "menus" { used[menu] = used[menu] letter[$1]; homes[$1 ":"] = homes[$1 ":"] " " menu }
  FILENAME == "out" && /-> .*&[ijlgpqy]/ {
    taken = ""
    for (at = split(homes[$2], names); at > 0; at--) taken = taken used[names[at]]
    if ($0 !~ "-> [ &ijlgpqy" taken "]*$") { print "a letter is free: " $0; exit 1 }
  }' steered menus out
"$PROGRAM" --check --avoid ijlgpqy --menus menus steered > out
check_labels steered

# Six labels in seven were released like that, and then the translators put their markers back.
awk 'NR % 7' labels > released
cp original next
"$PROGRAM" --menus menus --released released next > out
grep -q '^Released letters: 25715 kept, 0 lost' out
"$PROGRAM" --check --menus menus --released released next > out
check_labels next
awk 'NR % 7' next | cmp - released

# With every label in one menu, the alphabet runs out.
{ echo '[All]'; cut -d ' ' -f 1 labels; } > menus
code=0
"$PROGRAM" --menus menus labels > out || code=$?
test "$code" = 1
grep -q '^\[All\] is crowded' out
test "$(grep -c '&' labels)" = "$(cut -d = -f 2 expected | fold -w 1 | grep '[a-z]' | sort -u | wc -l | tr -d ' ')"

# The avoided letters are all used then too.
cp original steered
code=0
"$PROGRAM" --avoid ijlgpqy --menus menus steered > out || code=$?
test "$code" = 1
test "$(grep -c '&' steered)" = "$(grep -c '&' labels)"

# Every released letter is contested there, and one of the labels that want it keeps it.
code=0
"$PROGRAM" --menus menus --released released next > out || code=$?
test "$code" = 1
test "$(grep -c '&' next)" = "$(grep -c '&' labels)"
kept=$(grep -o '&.' released | sort -u | wc -l)
test "$(grep -c ': lost released .\. Taken by ' out)" = "$((25715 - kept))"
