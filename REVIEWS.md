# Reviews

## 2027-01-07, at f6d70ec

Four bugs, each seen in the built server. Reports below are in `us` units. T is a day and time ten minutes ago, and T-1 is an hour before that.

### Bugs, worst first

**1. A tornado is captioned beside "storms ended".** Send these with the name Wichita:

    KICT T-1 27020KT 3SM +TSRA BKN020CB 21/19 A2992
    KICT T 27020KT 5SM +FC BKN020CB 21/19 A2980

- It gave "Wichita: Tornado, 70°F, storms ended" at 36, and "Wichita: Tornado, 70°F, storms have passed, …" at 200. `FC` gives "Funnel cloud, 70°F, storms have passed, …".
- It should give the tornado, and not say that storms are over. That's an all-clear to viewers while a tornado is at the station.

**2. Showers of an unknown kind are called rain, even at 10°F.** Send this with the name Buffalo:

    KBUF T 27008KT 10SM VCSH BKN025 M12/M17 A3010

- It gave "Buffalo: 10°F, rain nearby" at 26, also in a roundup. After an hour-old report with `-SHSN`, it gave "Buffalo: 10°F, snow ended, rain nearby" at 40.
- It shouldn't say rain. `VCSH` doesn't say what's falling, and it's the usual code for snow showers nearby too. NOTES.md lets a shorter wording lose a detail, but this adds a false one, which reads as ice on the roads. "Showers nearby", which it gives at 30, is right.

**3. A whole report with a storm loses to a cut-short one that ran into the next report.** Send:

    METAR KORD T 27020KT 2SM METAR KJFK T 18005KT 10SM CLR 10/05 A3000
    METAR KORD T 27020KT 2SM +TSRA BKN020CB 21/19 A2992

- The second got `conflict`, and the caption stayed "West wind at 23 mph, visibility 2 miles", with no storm.
- It should be `corrected`, and show the storm. NOTES.md compares the texts "apart from the heading and any second report", and a report may begin with METAR. Without the word METAR before KJFK, it's `corrected`.
- Likewise, a whole report that's sent again with `METAR KJFK T …` after it is `corrected`, though nothing of its own changed. The clean one is `older` from then on.

**4. "Fog has lifted" is said as the visibility collapses.** Send these with the name Fresno:

    KFAT T-1 00000KT 10SM MIFG CLR 08/08 A3010
    KFAT T 00000KT 3/4SM BR VV002 08/08 A3010

- It gave "Fresno: 46°F, visibility down to 3/4 mile, fog has lifted, mist, sky obscured, calm winds" at 200. `9999 BCFG` and then `1000 BR` does the same.
- It shouldn't say that fog has lifted. Shallow fog has thickened until it hides the sky, and the caption contradicts itself. NOTES.md's 1 km is met, but that only says when it may be said.

### For the owner to decide
README.md or NOTES.md names each of these gaps, and some are settled. I tried them, and each could hurt a viewer.

A storm that isn't shown:
- A correction that's cut short replaces a whole report, despite rule 6. After a `+TSRA` report, `KORD T COR 27` gives "No readings available" until the whole correction comes. A later NIL does the same.
- A report that was sent early outranks a storm's SPECI made after it. If the hour before had a storm too, the caption says "storms ended" during the storm.
- A second COR that adds a storm is a `conflict`, and "clear skies" stays. So is a real report after one of nothing but slashes for the same time.
- A correction that follows its original in one request, with no "=" and after `RMK`, vanishes. Its storm is neither shown nor in `unread`, and the status may even be `corrected`.
- `Q1013 BLU TSRA` and a garbled `+TSRX` show no storm, and `FZ RA` gives plain "Rain". Only `unread` tells. A tornado that's only in the remarks isn't mentioned anywhere.
- In a roundup at 30, a stormy "Chicago O'Hare International" leaves the whole caption empty.

A storm that isn't there:
- A forecast is captioned as happening after `Q1013 TSRA` or `Q101 TEMP0 TSRA`. So is a TAF that's sent without the word TAF, as in `KORD T 0712/0818 27010KT P6SM SKC FM071800 30015G25KT 2SM +TSRA OVC020CB`.
- A 20-day-old storm is captioned as current in a report's reply.

The wrong place or sky:
- A warning loses "nearby" to a routine fact. `VCFC` at 22 gives "Wichita: Funnel, 77°F", though "Wichita: Funnel nearby" fits.
- When freezing drizzle starts at the station, `VCFZRA -FZDZ` says only "Freezing rain nearby starting".
- A report that's cut short at `FEW010 OV` gives "Mostly clear".

Others:
- With `temperature_first`, a stormy Chicago at 21 is "Chicago: T-storms", with no temperature. NOTES.md already asks about that.
- Any client can file 50,000 made-up stations, and a real new one then gets `full` for good.

### What I tried, with nothing else found
- Some 70 reports and sequences by hand, on the edges of the codes, times and corrections. Odd names, lengths and JSON, and lines of 4,096 and 4,097 bytes.
- 1,500 generated pairs of reports at 12 lengths each, with and without `temperature_first`, and 8,000 roundups of them. I checked the length, the warnings, the temperature's figure and place, and what was omitted.
- 30,000 damaged reports, with no panic. Roundups of 20 of the longest reports took 22 ms at most.
- 16 clients racing on one station, each asking for a roundup after every report. A bad line in the middle of a stream lost no earlier reply.
- Five kills while busy lost no answered report. A second server on the same data is refused, a link to the data works, and a journal that's cut short stops the server with a message.
- Not tried: the turn of a month, which I only read, and a real feed, since there's none here.

## 2027-01-07, at 4ebf267

Three more bugs, each seen in the built server. The code is the same as for the review above, whose findings still stand. T and T-1 mean what they do there.

### Bugs, worst first

**1. A report that's cut short in its wind is captioned as a collapse in visibility.** Send these with the name Fresno. The second is the same calm, clear weather, cut off inside `00000KT`:

    KFAT T-1 00000KT 10SM CLR 10/05 A3000
    KFAT T 0000

- It gave "Fresno: Visibility down to under 1/4 mile", also in a roundup. `unread` was empty, and `missing` didn't list visibility. In `metric`, with no earlier report, it's "Visibility under 50 meters".
- It should give no visibility, and list `0000` as unread. No visibility was sent. SPEC.md says that a missing reading is never shown as zero, and rule 5 adds "or as a change in the weather".
- Any wind under 10 knots with a direction in figures does this when it's cut after four characters. I tried all 37 directions. `0900`, from `09008KT`, gives "Visibility down to 1/2 mile".
- A stray space does it too, even though the real visibility follows. `KFAT T 0000 0KT 10SM CLR 10/05 A3000` gave "Fresno: Visibility down to under 1/4 mile, 50°F, clear skies", with `0KT` and `10SM` unread.

**2. A corrected NIL wipes out a storm if a remark follows it.** Send these with the name Chicago:

    KORD T 27020KT 2SM +TSRA BKN020CB 21/19 A2992
    KORD T COR NIL RMK AO2

- The second got `corrected`, and "Chicago: No readings available". Sending the storm again got `older`, and the same caption. `COR NIL $` and `METAR COR KORD T NIL NOSIG` do the same.
- It should be `older`, and the storm should stay, as it does for a bare `COR NIL`. NOTES.md says that a real report for the same time beats a NIL, "even one that's marked as a correction". Such a NIL is probably rare.

**3. One caption says both that there's freezing rain and that it has ended.** Send these with the name Erie:

    KERI T-1 AUTO 09010KT 2SM -FZRA OVC010 M01/M02 A2990
    KERI T AUTO 09010KT 2SM VCFZRA OVC010 M01/M02 A2990

- It gave "Erie: Icy rain, 30°F, freezing rain ended" at 42.
- It should keep "nearby", or leave out the ending. NOTES.md lets a warning lose "nearby", but here the caption contradicts itself, and ends on an all-clear. After `+TSRA`, a storm that's still nearby isn't said to have ended. `VCFZRA` is rare too, though NOTES.md uses it.

### For the owner to decide
Each of these is within a gap that README.md or NOTES.md names, or a fair reading of them. I saw each, and the review above doesn't list them.

An all-clear that may be false:
- A station that has lost all but its thermometer still counts as complete. After `-FZRA`, both `AUTO M01/M02 A2990 RMK AO2` and `AUTO /////KT ////SM ////// M01/M02 A2990` give "30°F, freezing rain has ended". After `+TSRA`, such reports give "storms have passed".
- After `+TSRA`, "storms have passed" is also said beside `27030G55KT 1/2SM +SHGR SQ`, which is heavy hail and squalls, and when the remarks have `TS OHD`. This is close to bug 1 of the review above.
- `FZUP` and then `PL` gives "Changing to sleet", and `-SN` and then `FZUP` gives "Changing to freezing precipitation". NOTES.md forbids "changing to" beside unidentified precipitation, but doesn't say whether that includes `FZUP`.

A piece of a garbled group that's read as a whole one:
- With a stray space in `M12/M14`, `M 12/M14` gives "Fargo: 54°F, up 44° in an hour" on a 10°F day. Only the `M` in `unread` tells.
- A report that's cut inside the color code of `Q1020 GRN` gives "hail", with nothing unread.

A storm that isn't shown:
- A heading with only remarks, as in `KORD T AUTO RMK AO2`, isn't taken for a bare heading. A storm for the same time is then a `conflict`, and "No readings available" stays.

### What I tried, with nothing else found
- Nine reports, cut at every character, with a space put in at every place, and with each space taken out. Each caption was compared with the whole report's.
- Some 80 reports and sequences by hand, and 192 changes from one kind of weather to another. Names in other scripts, lengths past 64 bits, bad UTF-8 and deeply nested JSON.
- The turn of a month, of a year and of a leap February, on the simulated clock in a scratch test: early and late reports, changes and roundups.
- A full store of 50,000 stations, each with two reports of about 4 KB. Each round of 50,000 was filed in under 5 s, memory peaked at about 440 MB, and a restart after a kill took under a second.
- Writes that fail are answered `unavailable`, and lost no answered report. So are writes once the data folder is deleted, moved or replaced. After a move or a replacement, a report in the first moments was still answered `new`, and a restart on the replacement didn't have it. The store's log says that the folder has changed.
- 900 connections at once, 30,000 roundups on one, a client that closes without reading, replies sent back as requests, and SIGTERM in the middle of a stream. A last line with no newline gets no reply and isn't filed, and a connection that stalled in the middle of a line for 70 s was closed.
- Not tried: a real feed, since there's none here.
