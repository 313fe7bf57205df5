# Notes

## Rules that must always hold
The rules on captions hold of roundups too. Where today's program falls short of a rule, the rule says so, and README.md has more under "Known limits".

1. **Length.** A caption is never longer than was asked for, and never ends in the middle of a word.
2. **Warnings.** A warning, such as a thunderstorm or freezing rain, is never dropped to make room for a routine detail. That includes another station's details, and a temperature that's asked for first.
3. **Shorter wordings first.** A fact is dropped only when shorter wordings can't make room for it, or when it's routine and a warning didn't fit.
4. **Missing readings.** A missing reading is never shown as zero, or as calm, clear or a change in the weather. A report that's cut short in its wind never gives a visibility. *Known exceptions:* `FEW010 OV` is "Mostly clear", weather can end when only the thermometer works, and a cut wind after a garbled or repeated heading is read as a visibility.
5. **The newest report.** An older or cut-short report never replaces a newer or whole one, even after a restart. Which is which never depends on a second report that follows either. *Known exceptions:* a later report or a correction takes over even if it's cut short, as `COR 27` is, and a second report that's cut off before the end of its time isn't noticed unless an "=" comes first.
6. **Unread groups.** A group that can't be read is listed, and the rest of the observation is still used, apart from a piece of the same group. But an unread group after the pressure ends the observation, so no weather or reading that follows it is captioned, not even a warning. *Known exception:* a correction that follows `RMK` in its original's request is neither used nor listed.
7. **At the station.** Weather at the station is never called nearby, or worded as weaker because a weaker group for it stands beside it. This is about each kind of weather, and not each topic.
8. **No false all-clear.** Nothing is said to have ended, passed or lifted beside a tornado or a funnel cloud, even one that's nearby. Fog never lifts as the visibility falls. *Known exception:* a tornado that's only in the remarks isn't read.
9. **Roundups.** Weather appears only in its own station's part, after that station's whole name, and never from a stale report. A roundup changes nothing that's saved.
10. **The temperature first.** With `temperature_first`, a temperature that's shown comes before every other fact of its station.

## Other rules that a user would notice
Captions:
- The length wins over a warning. If one doesn't fit, the caption has no routine detail, so it may be empty. A report's caption then has no name either.
- In a report's caption, the name is shown if there's room for it beside every warning, or when there are none, beside the leading fact. It's never abbreviated, and it does take room from lesser facts.
- Facts go in order of interest. If a routine one doesn't fit, a shorter one further down may still be shown. A temperature from 35°C up or from -18°C down outranks ordinary rain or snow.
- With `temperature_first`, the temperature leads the routine facts in `omitted` too. A change in it is written straight after it, even ahead of a warning, but the change's room, fuller wording and place in `omitted` go by its interest.
- A shorter wording may lose a detail, such as "light" or the wind's direction. Only a warning ever loses "heavy" or "nearby".
- VCSH and a bare SH don't say what's falling, so they're only ever "showers", and end as "showers have ended". If that doesn't fit, `omitted` lists them as `rain`.
- There's one fact for each topic, so of rain and drizzle, only the more notable is named. Likewise "VCFG BCFG" says only "Fog nearby", and "VCSN -SG" only "Snow nearby".
- All that freezes is one topic, but there a nearby kind is passed over if another is at the station, and a light one if another is heavy. The most notable of the rest is worded and ranked as if it were alone. So "VCFZRA -FZDZ" and "-FZRA +FZDZ" name the drizzle, and "-FZRA FZDZ" and "FZRA +FZDZ" the rain.
- A report with nothing to say, such as NIL, is captioned "No readings available".

Roundups:
- A station's facts, changes, wordings and their order are those of its own caption. Each fact is taken if it fits with everything in its shortest wording, counting the name and separator that it brings.
- If a warning doesn't fit, the other warnings are still offered room.
- A fact that doesn't fit uses up its turn. A temperature that goes first uses up none.
- Among the warnings, and within a turn, the more interesting fact goes first. Ties go by the list's order.
- A report's age isn't rounded to the minute for `max_age`. The report that it's compared with may be older than that.
- Names are shown as given, even if two are the same or one has a "|" in it.

Decoding:
- Marked remarks and forecasts aren't captioned or listed as unread. Nor are pressure, runway conditions, recent weather, or the variation in wind and visibility. A runway group with other text in it, as after a lost space, is unread.
- Wind shear (WS R34L, WS RWY34L, WS ALL RWY), sea state (W09/S5, WM01/H12) and Australian rainfall (RF00.4/012.6) are passed over too, also with slashes for figures. A lone WS, or any of them with other text joined on, is unread.
- From the first unread group after the pressure to the remarks or a marked forecast, nothing gives or spoils a reading. All of it is listed as unread, apart from placeholders and what's only for pilots, which are listed only as the rest of a split group.
- A temperature in tenths in the remarks is used if it agrees with the main group, even after an unread group.
- What falls in a thunderstorm's group is at the station, even if the storm is only nearby.
- A garbled group is never guessed at. It's listed as unread, as are impossible readings, weather that makes no sense, such as shallow snow, and a second wind, visibility or temperature.
- As a speed or a gust, P99KT means at least 100 knots, and P49MPS at least 50 m/s. They're rounded down and always have a plus, as in "115+ mph". If the speed and the gust are both past the limit, only the speed is given.
- A second report in one request is all listed as unread, and isn't filed. It begins after an "=", or at a different station and time, along with any METAR, SPECI or COR just before that station.
- If a cloud layer's amount is missing or garbled, the sky is missing, unless another layer covers it all. An unread group is taken for a layer if it begins with an amount or VV, or is some letters and then a height.

Pieces of groups:
- Four figures from 0000 to 3609 are unread if they're the first group after the heading, since 0900 may be all that's left of 09008KT. AUTO, COR and the like are part of the heading. So a low visibility in meters is lost if the report has no wind group at all, though not after /////KT.
- If an unread group and the next would make one readable group when joined, the next is unread too, unless it has a warning, as in "+ TSRA". The two are never read as joined. Any known kind of group counts, even one that isn't captioned, as in "A 3000", "RE RA" or "TEM PO".
- The rest of a split group is an unread group like any other, so it can take the next one too. All of "- SH RA" is unread, and so is the mist in "FZ RA BR".
- A space isn't noticed if the first piece can be read, as in "SH RA" or "1 5/16SM", or if it takes three pieces to make a group, as in "F Z RA".

Comparing:
- The previous report is the next newest by its time. But one that arrives after the newest, and is dated 15 minutes or less before it, isn't kept, unless it revises or completes the one that is. The previous report is used only if it's at most three hours older than the newest.
- A change is mentioned from 3°C, from 10 knots, or when visibility halves or doubles, by 400 m or more, with the lower figure at 5 km or less.
- No change in wind is said to or from a speed of P99KT or P49MPS. If only the gust is one of those, the steady speeds are still compared.
- Weather is said to have started or ended only if the report without it is known to be complete, so "changing to" needs both to be. A report isn't if it has an unread group, has a group of two to four slashes, gives neither sky nor temperature, or remarks on a missing sensor, which includes any MISG or UNAVBL. If such a report lists no weather, the weather counts as missing.
- A caption has at most one start and one ending, each for the most notable weather that has one. An ending that's ruled out isn't in `omitted` either.
- Weather that's only nearby is never "starting", nor what the weather is "changing to", even if a lesser kind of its topic has started at the station.
- Nothing is said to be "changing to" another kind if either report has unidentified precipitation (UP). *Known exception:* `FZUP` doesn't count as unidentified.
- "Changing to" is no all-clear, so it may be said beside a tornado, as in "Tornado, changing to hail".
- Fog is said to have lifted only if the visibility is known, is 1 km or more and is no lower than before, and the sky isn't obscured. Visibilities are compared as they were reported, so 6SM is lower than P6SM, and 9999 is lower than 10SM. If the earlier one is missing, it isn't compared.

Time and revisions:
- A real report for the same time beats a NIL, a bare heading or a heading that was cut short, even one that's marked as a correction. *Known exception:* a corrected NIL with anything after it counts as a real report, so `COR NIL RMK AO2` replaces a storm. A heading with only remarks counts as one too, so a storm for that time is a `conflict`.
- When two reports for one time are compared, their headings and any second report are left out of the text.
- A day and time up to 24 hours ahead of the clock is this month's or next's. Any further ahead, it's taken for the last month that had it.
