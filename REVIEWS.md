# Reviews

## 2027-01-07, at b5dc77f

I found one bug, which is slowness. I saw no crash, and no answer that breaks the rules in NOTES.md,
apart from the rounding that it already asks about.

### What I tried

- 201,360 random sites of 3 to 8 places, with `--plan`, random limits and remedies, and both forms
  of slope, against a brute-force model of my own. All agreed on pass or fail, the fewest barriers
  and their ties, each fault's words and remedies, the best plan, its order, and what to bring.
- About 40,000 random campuses with a hillside of paths, parking and up to 25 rooms. None crashed
  or took over 8 s. About 8,400 more were compared with `--exhaustive` on their shuffled lines. The
  numbers of barriers and items differed only where the report said that they might.
- About 4,400 meshes of up to 57 places between two ramps, most with a one-way door at a landing.
  With `--plan`, 37 hadn't finished after 15 s. That's the bug below.
- Some 30 badly written, borderline and huge slopes. Names with accents, `#`, `=` and quotes. CR LF,
  UTF-16, a link, pipes, a folder, an empty file, a file cut short, two surveys in one file, the
  report as input, and a full disk.

### Bug 1: a site of 39 places gets no verdict in nine minutes

Two ramps are joined by a level plaza of 6 by 6 crossings. A patio beside it has one path and one
one-way gate.

```sh
awk -v w=6 -v h=6 'BEGIN {
  level = "width=1200 slope=0% run=3000 cross_slope=0%"
  climb = "width=1000 rise=700 run=8400 cross_slope=0%"
  print "site Plaza\narrive lot\ncheck_in hall\nvote hall\njunction lot"
  print "room hall width=5000 length=5000 slope=0%"
  for (x = 1; x <= w; x++) for (y = 1; y <= h; y++) {
    print "junction p" x y
    if (x > 1) print "path east" x y, "p" (x - 1) y, "p" x y, level
    if (y > 1) print "path north" x y, "p" x (y - 1), "p" x y, level
  }
  print "landing patio width=1600 length=1600 slope=0%"
  print "path walk p" w "2 patio", level
  print "door gate patio p" w "3 width=900 threshold=0 voting_day=one_way"
  print "ramp lower lot p11", climb
  print "ramp upper p" w h, "hall", climb
}' > plaza.survey
tmp/main --limits examples/county.limits plaza.survey
```

**The right answer** is FAIL, within seconds, with one barrier: a crossing needs a landing, as the
rise is 1400 mm. The gate lets the voter go through the patio only from `p62` to `p63`, which works
on the way in. On the way back, that would make the route cross itself. The owner asked that
ordinary sites stay quick, and this survey has about 100 lines.

**The program** had printed nothing when I stopped it after 540 s. Surveys named after this one wait
behind it, with no word of which site is the cause. With the gate locked (FAIL) or unlocked (PASS),
it takes under 0.1 s. With `w=5`, it takes 1 s for `h=5` and 23 s for `h=6`.

`--plan` stalls by itself too. With the hall's width as 1400, the site fails in 0.2 s. With `--plan`
and the sample remedies less their unlock, it had printed nothing after 120 s, not even that FAIL.

README.md admits to one such site, of 64 places, in 2,000. Smaller ones do it too, as this shows.

### For the owner to decide

- **Rounding up can close a site that's within the limits.** This is the open question in NOTES.md.
  Two ramps of `slope=8%`, with runs of 4740 and 4760, rise exactly the 760 mm allowed. They fail at
  "761 mm", with "No plan". A path of `slope=10% run=1516` rises 151.6 mm, which the 6 ft ramp
  climbs within 1:12. That ramp is turned down, and without a longer one the site gets "No plan".
- **A steep slope that lacks a run or a width gets "No listed remedy applies."** So does
  `slope=20% run=500` with no width, though the 6 ft ramp would do if it's wide enough. Steps in
  that state get the advice to measure them. The site gets "No plan", and is counted among those
  that can't be opened.
- **The search is cut short on smaller sites than README.md suggests** ("some 60 places"). It was on
  2% of my campuses, one with only 29 places and 10 barriers. The report says so. Where
  `--exhaustive` finished, the route shown had at most 2 barriers more than the best.
- **A survey that's named twice counts twice,** in the totals and in what to bring, with no warning.
- **A file that's cut off inside its last number can pass.** `threshold=25` fails, but cut to
  `threshold=2` it passes, since a last line needs no line end.

## 2027-01-07, second review, at b9971dc

I found one bug, which is slowness again. It needs no door, and it holds up sites that pass too.
The bug above is still there. I saw no crash, and no wrong answer to a correctly written file.

### What I tried

- Larger sites than the last review's model could take: 66,000 random ones of 8 to 70 places, with
  `--plan`, and varied limits and remedies. I ran them on the program and on three uncommitted
  copies with far less search effort, so that most searches were cut short, and compared them with
  `--exhaustive` where it finished. The lower bounds were true, and the answers differed only where
  the report said that they might. A checker of my own confirmed that each plan works and needs each
  item, its order, what to bring, and that the named landings are needed and are enough.
- 324 side gardens of 64 to 10,000 places, level or sloped, some with a second gate, steps or a
  door. All took under 5 s. 1,500 schools with many rooms, parking spaces and missing measurements,
  and 1,500 hillside parks with no exemption. None took over 8 s.
- 14 kinds of long rows of places. They were fine up to 10,000 places, apart from the many arrivals
  that README.md warns of. At 100,000, which no real site has, several took over 5 GB.
- 20,000 parks between two ramps, with no one-way door. Two stalled. One of 90 places passed after
  202 s, and one of 80 had printed nothing after 420 s. The bug below is a small site of that kind.
- Mistakes on the command line, file names with a line break or bad UTF-8, some 40 odd names and
  numbers, limits of 0 and of the largest number, and a run that's killed part of the way through.

### Bug 1: a site with no doors takes minutes, even when a plain walkway makes it pass

Two ramps are joined by a level plaza of 6 by 6 crossings, with two patios that each have a path and
a low ramp. The second survey adds a walkway of 135 m at 2%, from the lot straight to the hall.

```sh
awk 'BEGIN {
  level = "width=1200 slope=0% run=3000 cross_slope=0%"
  climb = "width=1000 rise=700 run=8400 cross_slope=0%"
  low = "width=1000 rise=200 run=2400 cross_slope=0%"
  floor = "width=1600 length=1600 slope=0%"
  print "site Patios\narrive lot\ncheck_in hall\nvote hall\njunction lot\nroom hall", floor
  for (x = 1; x <= 6; x++) for (y = 1; y <= 6; y++) {
    print "junction p" x y
    if (x > 1) print "path east" x y, "p" (x - 1) y, "p" x y, level
    if (y > 1) print "path north" x y, "p" x (y - 1), "p" x y, level
  }
  print "landing a", floor "\npath a_walk p26 a", level "\nramp a_ramp p16 a", low
  print "landing b", floor "\npath b_walk p56 b", level "\nramp b_ramp p55 b", low
  print "ramp lower lot p11", climb "\nramp upper p66 hall", climb
}' > patios.survey

awk '1; END {
  for (n = 1; n <= 45; n++) {
    if (n < 45) print "junction w" n
    print "path way" n, (n > 1 ? "w" (n - 1) : "lot"), (n < 45 ? "w" n : "hall"),
      "width=1200 slope=2% run=3000 cross_slope=0%"
  }
}' patios.survey > walkway.survey

tmp/main --limits examples/county.limits walkway.survey
tmp/main --limits examples/county.limits patios.survey
```

**The right answer** for walkway.survey (84 places) is PASS, at once, since the walkway meets every
limit. For patios.survey (40 places, 110 lines) it's FAIL, within seconds, with one barrier: a
crossing needs a landing, as the rise is 1400 mm. A usable route would have to go through both
patios, and can't without crossing itself. The owner asked that ordinary sites stay quick.

**The program** gave those answers, but took about 250 s for the walkway and 140 s for the patios,
and printed nothing until then. Without `a_ramp`, each takes under 0.1 s. With a walkway of 30
links, it takes 3 s.

Of 600 random placings of the two patios on this plaza, 64 hadn't finished after 8 s. The only stall
that README.md tells of is one mesh in 2,000, which has a one-way door.

### For the owner to decide

- **A limit that's written run first lets steep ramps pass, with no warning.** `max_slope=12:1` is
  read as 1200%. With that as the ramp's limit, examples/library.survey passes even when its front
  ramp has `rise=450 run=900`. With `1:12`, it fails.
- **An unquoted name such as `lobby #2` loses the rest of its line to a comment,** with no warning.
  `vote lobby #2` checks the room `lobby`, so the site passes though "lobby #2" is up some steps.
  `site Precinct #12` is reported as "Precinct". `unlock Key #2 stock=0` loses its stock, so the
  list of what to bring doesn't say that it's short.
- **A search that's cut short can be further off than the last review saw, on a smaller site.** Take
  a row of 14 ramps with `rise=400` and no landings, each followed in the survey by steps beside it
  with `width=1200 rise=200`. That's 16 places. With the sample remedies, it's shown 17 barriers,
  where the ramps alone have 13. A row of 30 is shown 41, where they have 29. The report does say
  that it was cut short.
