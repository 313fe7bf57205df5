# Weather Codes to Captions

This is a TCP server that turns airport weather reports (METAR and SPECI) into short captions for television. You send it a report and the room that you have. It decodes the wind, visibility, weather, cloud and temperature, compares them with the station's previous report, and answers with what viewers would care about most. It tries shorter wordings before it drops a fact, and it can round up several stations in one caption.

## Getting a caption

Build the server and start it. It saves each station's reports in the `--data` folder.

    stet build
    tmp/main --listen 127.0.0.1:9000 --data data

In another bash shell, connect to it and define `ask`, which all the examples here use. It sends one request and prints the reply. A report has to carry its day and time, so `ask` writes the present one in place of NOW.

    exec 3<>/dev/tcp/127.0.0.1/9000
    ask() { echo "${1//NOW/$(date -u +%d%H%MZ)}" >&3; head -n 1 <&3; }

Now ask for a caption of up to 50 characters:

    ask '{"report":"KORD NOW 27025G45KT ////SM +TSRA BKN008CB 17/16 XX9 A2992","name":"Chicago","units":"us","length":50}'

Apart from its time, the reply is:

    {"station":"KORD","status":"new","observed":"2027-01-06T17:51:00.000Z","caption":"Chicago: T-storms, gusts 52 mph, heavy rain, 63°F","omitted":["wind","sky"],"missing":["visibility"],"unread":["XX9"]}

So there was no room for the steady wind or the sky, the station didn't measure the visibility, and the group XX9 couldn't be read.

## The protocol

Each request and each reply is one line of JSON, in UTF-8, that ends with a newline. Every request gets one reply, in order, so you can stream them without waiting. Keep reading the replies as you go: once a few megabytes are unread, the server stops taking requests, and after a minute it closes the connection. Blank lines are ignored, and a connection may be silent for three hours.

A *warning* is a thunderstorm, a tornado, a funnel cloud or any freezing precipitation. Warnings get their room before all other facts, which are called *routine*.

### A report

| Request field | Meaning |
|-|-|
| `report` | One report, from its station and time on. It may begin with METAR or SPECI. |
| `units` | `us` (°F, mph, miles), `uk` (°C, mph, miles) or `metric` (°C, km/h, km). |
| `length` | The most characters (Unicode code points) that the caption may have. From 29 up, there's always room for a tornado, a thunderstorm and freezing rain together. |
| `name` | Optional. The station's name, to begin the caption. |
| `temperature_first` | Optional. `true` or `false`, and false by default. See [The temperature first](#the-temperature-first). |

| Reply field | Meaning |
|-|-|
| `status` | What became of your report: `new`, `corrected`, `repeat`, `older`, or `conflict` if it has the same time as the newest and nothing says which came later. |
| `station`, `observed` | The station's **newest** report. The fields below describe that one, even if yours was older. |
| `caption` | The text to show. It's empty if nothing that may be shown fits. |
| `omitted` | The topics that there was no room for, most important first. src/fact.stet lists them. |
| `missing` | Which of `wind`, `visibility`, `weather`, `sky` and `temperature` aren't known. |
| `unread` | The groups that couldn't be read, in capitals. |

Times decide which report is newest. Of two for one time, a marked correction beats the original, and CCB beats CCA or COR. If they have the same mark, or none, the first stays, unless the second begins with all of its text and goes on. So a report that came cut short is `corrected` by the whole one.

### A roundup

A roundup has `stations` in place of `report` and `name`. It files nothing, so send the reports first:

    ask '{"report":"KRFD NOW 18010KT 10SM SCT040 25/18 A2990","units":"us","length":50}'
    ask '{"report":"KMSN NOW 27020KT 2SM +TSRA BKN020CB 21/19 A2992","units":"us","length":50}'
    ask '{"stations":[{"station":"KRFD","name":"Rockford"},{"station":"KMSN","name":"Madison"}],"units":"us","length":33}'

Apart from its times, the last reply is this, on one line:

    {"caption":"Rockford: 77°F | Madison: Thunder","stations":[
      {"station":"KRFD","status":"shown","observed":"2027-01-06T17:51:00.000Z","omitted":["sky","wind","visibility"],"missing":[],"unread":[]},
      {"station":"KMSN","status":"shown","observed":"2027-01-06T17:51:00.000Z","omitted":["rain","temperature","wind","visibility","sky"],"missing":[],"unread":[]}]}

| Request field | Meaning |
|-|-|
| `stations` | 1 to 20 different stations, in the caption's order. Each has a `station`, in either case, and may have a `name`. With no name, or a blank one, it goes by its code. |
| `length` | The most characters that the whole caption may have. A name never gives way, so no length assures the warnings. Look for them in `omitted`. |
| `max_age` | Optional, and 90 by default. A station is stale if its newest report is dated more than this many minutes ago, from 1 to 1,440. |
| `units`, `temperature_first` | These are as for a report. |

A roundup takes in every report that was answered before it, or sent earlier on its connection. Every station's warnings are offered room first, and if one doesn't fit, no station gets a routine fact. Routine facts then go in turns: every station's first fact, then every station's second, and so on, with warnings counted as a station's first. Spare room goes to fuller wordings, in the order that the facts were taken. With nothing to show, the caption is empty.

The reply has an entry for each station, in the list's order. Its fields mean what they do in a report's reply, except that `status` is the first of these that applies:

| Status | Meaning |
|-|-|
| `unknown` | No report is held. `observed` is null, and the three lists are empty. |
| `stale` | The newest report is too old. `observed` is given, and the three lists are empty. |
| `no_readings` | It has nothing to say, so `omitted` is empty. |
| `no_room` | None of its facts is shown. |
| `shown` | It has a part in the caption. |

### The temperature first

With `"temperature_first":true`, a station's temperature is written straight after its name, or at the start if there's none. It applies to that request alone.

    ask '{"report":"KDEN NOW 33022G34KT 10SM CLR M17/M24 A2990","name":"Denver","units":"us","length":24,"temperature_first":true}'

The caption is "Denver: 1°F, wind 25 mph", where without the field it's "Denver: Gusts to 39 mph". The temperature gets its room before any other routine fact. Warnings still get theirs first, and so does a name that fits beside them, so a stormy station's temperature may be left out. In a roundup, the temperatures are offered room in the list's order, and the turns then go on with the facts that are left.

### Refusals

A refusal is `{"error":"…","message":"…"}`:

| Error | Meaning |
|-|-|
| `bad_request` | The JSON is malformed, a field is missing, unknown, of the wrong type or out of range, or a station is listed twice. |
| `bad_report` | The report doesn't begin with a station and a time. |
| `future` | The report is dated more than 15 minutes ahead. |
| `unavailable` | The report couldn't be saved. It's safe to send it again. |
| `full` | The server already has 50,000 stations, or has no room for another connection. |
| `not_json`, `too_long` | The line doesn't begin with `{`, or has over 4,096 bytes. The connection is then closed. |

## What's proved

Stet's compiler proves these rules for every input, starting from a station's saved reports. They hold of a report's reply and of each station in a roundup that isn't stale. Here the *observation* is a report up to its remarks, a marked forecast, or the first unread group after the pressure.

- **Length.** A caption is never longer than was asked for, and it never cuts a name or a word.
- **Warnings.** A well-formed warning in the observation is never dropped for a routine fact, not even another station's. From 29 characters up, a report's caption has a phrase for each of a tornado or funnel cloud, a thunderstorm and freezing precipitation that's there.
- **Dropping facts.** A topic that has a reading is shown or listed in `omitted`. It's left out only if it wouldn't fit with everything in its shortest wording, or if it's routine and a warning didn't fit.
- **Missing readings.** A caption gives a wind, a visibility, a sky or a temperature only if a group spells one out. It gives a change in one only if both reports have that reading.
- **Endings.** Nothing is said to have ended, passed or lifted if the observation has a tornado or a funnel cloud. Fog never lifts as the figure for visibility falls.
- **Unread groups.** Each group of the observation is decoded, listed in `unread`, or passed over as a placeholder or as only for pilots.
- **The newest report.** It's replaced only by one with a later time or revision, or by more of the same text.
- **Roundups.** A station's part has only topics that its own reports support, and a stale station has no part. A roundup saves nothing.
- **The temperature first.** When that's asked for, a temperature that's shown comes before its station's other facts.

The proofs don't say that a caption's figures or its choice of words are right. They assume that Stet's libraries work, and they don't rule out a panic or promise an answer. `stet prove --list-claims` prints every claim in full.

## What's only tested

- Reading a report's station, time and revision is only tested, and so are noticing a second report and the reply's `status`.
- So is telling which routine groups are readable, garbled, split or only for pilots. The tests use reports that were written by hand and then mixed and damaged, and no real feed.
- So are all the figures, the units, the wordings, the ranking of facts, a roundup's turns, and whether a change really happened.
- So are the refusals, converting old data, and that reports survive crashes, power failures and clients that send at once.

`stet prove --thorough` checks the proofs, and `stet test --thorough --scripts` runs the tests.

## Known limits

**A storm can go unshown.**
- For the same time, `COR NIL RMK AO2` or `COR 27` replaces a storm. So does a NIL for a later time.
- A storm is a `conflict` after a report for its time that has only remarks or slashes. So is a second COR that differs, so mark that one CCB.
- A correction that follows `RMK` in its original's request vanishes.
- If the 12:00 report is sent early, a storm's special report for 11:55 is `older`. A storm from the hour before may then be said to have passed.
- A tornado or a storm that's only in the remarks isn't read. A garbled or split warning, such as `+TSRX` or `FZ RA`, is only listed in `unread`. So is one that follows an unread group after the pressure, as in `Q1013 BLU TSRA`.
- One long name on a stormy station can leave a short roundup empty.

**An all-clear can be false.**
- Freezing rain can be said to have ended beside `VCFZRA`, or when only the thermometer works.
- Storms can have "passed" beside hail, squalls or a storm that's only in the remarks, or when only the thermometer works.
- `FZUP`, which is freezing precipitation of an unknown kind, ends as freezing rain, and can be "changing to" sleet.

**A caption can say what isn't there.**
- A forecast is captioned if its mark is lost, as in `Q1013 TSRA` or `Q101 TEMP0 TSRA`. So is a TAF without the word TAF.
- A cut or a stray space can go unnoticed. `FEW010 OV` is "Mostly clear", `GR` from the color code `GRN` is hail, `RE TS` is a storm, and a cut wind after a garbled or repeated heading is a visibility.
- A warning that's short of room can lose its "nearby".
- Reports don't expire, so a report's reply can describe a storm from weeks ago. Only `observed` tells.

**The server trusts its clients and its machine.**
- There's no sign-in, so listen only where your own systems can reach it. All clients share each station's history, and 50,000 made-up stations shut out new ones until the data is deleted.
- The clock supplies each report's month, so a report that's replayed a month late looks new. Reports that are filed while the clock is far ahead shut out real ones until that time comes.
- A report can be lost if the data folder is moved or replaced while the server runs. Data from an earlier version is converted as it's read, so going back to one may take a backup.
