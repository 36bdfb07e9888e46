# Reviews

## 2027-01-07, at b5dc77f

I found one bug, which is slowness. I saw no crash, and no answer that breaks the rules in NOTES.md,
apart from the rounding that it already asks about.

### What I tried

- 201,360 random sites of 3 to 8 places, with `--plan`, random limits and remedies, and both forms
  of slope, against a brute-force model of my own. All agreed on pass or fail, the fewest barriers
  and their ties, each fault's words and remedies, the best plan, its order, and what to bring.
- About 40,000 random campuses with a hillside of paths, parking and up to 25 rooms. None crashed
  or took over 8 s. About 8,400 more were compared with `--exhaustive` on their shuffled lines. The
  numbers of barriers and items differed only where the report said that they might.
- About 4,400 meshes of up to 57 places between two ramps, most with a one-way door at a landing.
  With `--plan`, 37 hadn't finished after 15 s. That's the bug below.
- Some 30 badly written, borderline and huge slopes. Names with accents, `#`, `=` and quotes. CR LF,
  UTF-16, a link, pipes, a folder, an empty file, a file cut short, two surveys in one file, the
  report as input, and a full disk.

### Bug 1: a site of 39 places gets no verdict in nine minutes

Two ramps are joined by a level plaza of 6 by 6 crossings. A patio beside it has one path and one
one-way gate.

```sh
awk -v w=6 -v h=6 'BEGIN {
  level = "width=1200 slope=0% run=3000 cross_slope=0%"
  climb = "width=1000 rise=700 run=8400 cross_slope=0%"
  print "site Plaza\narrive lot\ncheck_in hall\nvote hall\njunction lot"
  print "room hall width=5000 length=5000 slope=0%"
  for (x = 1; x <= w; x++) for (y = 1; y <= h; y++) {
    print "junction p" x y
    if (x > 1) print "path east" x y, "p" (x - 1) y, "p" x y, level
    if (y > 1) print "path north" x y, "p" x (y - 1), "p" x y, level
  }
  print "landing patio width=1600 length=1600 slope=0%"
  print "path walk p" w "2 patio", level
  print "door gate patio p" w "3 width=900 threshold=0 voting_day=one_way"
  print "ramp lower lot p11", climb
  print "ramp upper p" w h, "hall", climb
}' > plaza.survey
tmp/main --limits examples/county.limits plaza.survey
```

**The right answer** is FAIL, within seconds, with one barrier: a crossing needs a landing, as the
rise is 1400 mm. The gate lets the voter go through the patio only from `p62` to `p63`, which works
on the way in. On the way back, that would make the route cross itself. The owner asked that
ordinary sites stay quick, and this survey has about 100 lines.

**The program** had printed nothing when I stopped it after 540 s. Surveys named after this one wait
behind it, with no word of which site is the cause. With the gate locked (FAIL) or unlocked (PASS),
it takes under 0.1 s. With `w=5`, it takes 1 s for `h=5` and 23 s for `h=6`.

`--plan` stalls by itself too. With the hall's width as 1400, the site fails in 0.2 s. With `--plan`
and the sample remedies less their unlock, it had printed nothing after 120 s, not even that FAIL.

README.md admits to one such site, of 64 places, in 2,000. Smaller ones do it too, as this shows.

### For the owner to decide

- **Rounding up can close a site that's within the limits.** This is the open question in NOTES.md.
  Two ramps of `slope=8%`, with runs of 4740 and 4760, rise exactly the 760 mm allowed. They fail at
  "761 mm", with "No plan". A path of `slope=10% run=1516` rises 151.6 mm, which the 6 ft ramp
  climbs within 1:12. That ramp is turned down, and without a longer one the site gets "No plan".
- **A steep slope that lacks a run or a width gets "No listed remedy applies."** So does
  `slope=20% run=500` with no width, though the 6 ft ramp would do if it's wide enough. Steps in
  that state get the advice to measure them. The site gets "No plan", and is counted among those
  that can't be opened.
- **The search is cut short on smaller sites than README.md suggests** ("some 60 places"). It was on
  2% of my campuses, one with only 29 places and 10 barriers. The report says so. Where
  `--exhaustive` finished, the route shown had at most 2 barriers more than the best.
- **A survey that's named twice counts twice,** in the totals and in what to bring, with no warning.
- **A file that's cut off inside its last number can pass.** `threshold=25` fails, but cut to
  `threshold=2` it passes, since a last line needs no line end.
