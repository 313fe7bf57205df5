# Weather Codes to Captions

A TCP server that turns airport weather reports (METAR and SPECI) into short on-air captions. It decodes the wind, visibility, weather, cloud and temperature, compares them with the station's previous report, and fits what viewers would care about most into the length that you ask for. It can also round up several stations in one caption.

## Running it

    stet build
    tmp/main --listen 127.0.0.1:9000 --data data

Each station's newest report, and the one that it's compared with, are saved in the `--data` folder. There's no sign-in, so listen only where your own systems can reach it. All clients share one history for each station, and stations are never forgotten, so 50,000 made-up ones shut out new ones until the data is deleted. The machine's clock has to be right, since it supplies each report's month. Data from an earlier version is converted as it's read, so going back to one takes a backup or an empty folder.

To try it from bash:

    exec 3<>/dev/tcp/127.0.0.1/9000
    report="KORD $(date -u +%d%H%MZ) 27025G45KT ////SM +TSRA BKN008CB 17/16 XX9 A2992"
    echo '{"report":"'$report'","name":"Chicago","units":"us","length":50}' >&3
    head -n 1 <&3

The reply, apart from its time, is:

    {"station":"KORD","status":"new","observed":"2027-01-06T17:51:00.000Z","caption":"Chicago: T-storms, gusts 52 mph, heavy rain, 63°F","omitted":["wind","sky"],"missing":["visibility"],"unread":["XX9"]}

## The protocol

Each request and each reply is one line of JSON, in UTF-8, that ends with a newline. Every request gets one reply, in order, so you can stream them without waiting. Keep reading the replies as you go: once a few megabytes are unread, the server stops taking requests, and after a minute it closes the connection. Blank lines are ignored, and a connection may be silent for three hours.

### A report

| Request | |
|-|-|
| `report` | One report, from its station and time on. It may begin with METAR or SPECI. |
| `units` | `us` (°F, mph, miles), `uk` (°C, mph, miles) or `metric` (°C, km/h, km). |
| `length` | The most characters (Unicode code points) that the caption may have. From 29 up, there's always room for a tornado, a thunderstorm and freezing rain together. |
| `name` | Optional. The station's name, to begin the caption. |
| `temperature_first` | Optional. `true` or `false`, and false by default. See [The temperature first](#the-temperature-first). |

| Reply | |
|-|-|
| `status` | What became of your report: `new`, `corrected`, `repeat`, `older`, or `conflict` if it has the same time as the newest and nothing says which came later. |
| `station`, `observed` | The station's **newest** report. The fields below describe that one, even if yours was older. |
| `caption` | The text to show. It's empty if nothing that may be shown fits. |
| `omitted` | The topics that there was no room for, most important first. src/fact.stet lists them. |
| `missing` | Which of `wind`, `visibility`, `weather`, `sky` and `temperature` aren't known. |
| `unread` | The groups that couldn't be read, in capitals. One that comes after the pressure may be the garbled mark of a forecast, as in `Q1013 TEMP0 TSRA`, so the readings and weather that follow it are listed here too, and aren't captioned. |

Of two reports for one time, a marked correction beats the original, and CCB beats CCA or COR. Of two with the same mark, or none, the longer is newer if it begins with all of the other's text, so a report that came cut short is `corrected` by the whole one. Otherwise the first stays. So a second COR that differs is a `conflict`: mark it CCB to get it shown. If a request runs on into a second report, that one's text doesn't count, and nor does any METAR, SPECI or COR just before its station.

Times decide which report is newest, even if one was sent early. If the 12:00 report comes at 11:50, a special report of a thunderstorm at 11:55 is `older`, and **that storm goes unshown** until a newer report has it. It doesn't lead to "storms have passed" either, since a report that arrives after the newest, dated 15 minutes or less before it, isn't kept for comparing.

Reports don't expire, so a report's reply may describe a storm from weeks ago, and only `observed` says when. A NIL for a later time is the newest report, and replaces even a fresh storm with "No readings available".

### Pieces of groups

A report that's cut short, or has a stray space, can leave a piece of one group that spells another. The text can't always tell, so there are just two simple rules:

- **Four figures from 0000 to 3609 are unread if they're the first group after the heading,** where the wind belongs, since `0900` may be all that's left of `09008KT`. AUTO, COR and the like are part of the heading. So a real visibility of up to 3,600 meters is lost if the report has no wind group at all, though not after `/////KT`. A cut wind is still taken for a visibility if a garbled or repeated heading comes before it, and a cut anywhere else isn't noticed, so `GR` from the color code `GRN` is hail.
- **If an unread group and the next would make one readable group when joined, the next is unread too,** so `FZ RA` isn't rain and `1 0SM` isn't a visibility. The pieces are never read as joined, so that freezing rain goes unshown. A group with a warning is still read, so `+ TSRA` shows its storm, but so does `RE TS`, whose storm is over. A good group is lost if it happens to fit the unread one before it, as `BR` does in `FZ RA BR`. And a space isn't noticed if the first piece can be read, as in `SH RA` or `1 5/16SM`, or if it takes three pieces to make a group, as in `F Z RA`.

### A roundup

A roundup has `stations` in place of `report` and `name`. It files nothing, and takes in every report that was answered before it, or sent earlier on its connection.

    {"stations":[{"station":"KRFD","name":"Rockford"},{"station":"KORD","name":"Chicago"}],"units":"us","length":33,"max_age":90}

With a fine day in Rockford and a storm in Chicago, the reply is this, on one line:

    {"caption":"Rockford: 77°F | Chicago: Thunder","stations":[
      {"station":"KRFD","status":"shown","observed":"2027-01-06T17:54:00.000Z","omitted":["sky","wind","visibility"],"missing":[],"unread":[]},
      {"station":"KORD","status":"shown","observed":"2027-01-06T17:51:00.000Z","omitted":["gusts","rain","temperature","wind","visibility","sky"],"missing":[],"unread":[]}]}

| Request | |
|-|-|
| `stations` | 1 to 20 different stations, in the caption's order. Each has a `station`, in either case, and may have a `name`. With no name, or a blank one, it goes by its code. |
| `units` | As for a report. |
| `length` | The most characters that the whole caption may have. **29 characters don't assure a roundup's warnings,** since a name never gives way, and each station needs room of its own. Look for them in `omitted`. |
| `max_age` | Optional, and 90 by default. A station is stale if its newest report is dated more than this many minutes ago, from 1 to 1,440. |
| `temperature_first` | As for a report. |

Every station's warnings are offered room first, and if one doesn't fit, no station gets a routine fact. Routine facts then go in turns: every station's first fact, then every station's second, and so on, with warnings counted as a station's first. Spare room goes to fuller wordings, in the order that the facts were taken. With nothing to show, the caption is empty.

The reply has an entry for each station, in the list's order. Its fields mean what they do in a report's reply, except that `status` is the first of these that applies:

| Status | |
|-|-|
| `unknown` | No report is held. `observed` is null, and the three lists are empty. |
| `stale` | The newest report is too old. `observed` is given, and the three lists are empty. |
| `no_readings` | It has nothing to say, so `omitted` is empty. |
| `no_room` | None of its facts is shown. |
| `shown` | It has a part in the caption. |

### The temperature first

With `"temperature_first":true`, a station's temperature is written straight after its name, or at the start if there's none. It applies to that request alone.

    {"report":"KDEN 061753Z 33022G34KT 10SM CLR M17/M24 A2990","name":"Denver","units":"us","length":25,"temperature_first":true}

That gives "Denver: 1°F, gusts 39 mph". The temperature gets its room before any other routine fact, so at 24 it's "Denver: 1°F, wind 25 mph", where without the field it's "Denver: Gusts to 39 mph". A change, such as "down 7°", is written straight after the temperature, but gets its room by its usual rank. In a roundup, the temperatures are offered room in the list's order, and the turns then go on with the facts that are left:

    Denver: 1°F | Madison: 23°F, heavy snow | Rockford: 77°F

**Warnings still get their room first,** and so does a name that fits beside them. So a stormy Chicago is "Chicago: 70°F, thunder" at 22, but "Chicago: T-storms" at 21. If a warning doesn't fit, no temperature is shown.

### Refusals

A refusal is `{"error":"…","message":"…"}`:

| Error | |
|-|-|
| `bad_request` | The JSON is malformed, a field is missing, unknown, of the wrong type or out of range, or a station is listed twice. |
| `bad_report` | The report doesn't begin with a station and a time. |
| `future` | The report is dated more than 15 minutes ahead. |
| `unavailable` | The report couldn't be saved. It's safe to send it again. |
| `full` | The server already has 50,000 stations, or has no room for another connection. |
| `not_json`, `too_long` | The line doesn't begin with `{`, or has over 4,096 bytes. The connection is then closed. |

## What's proved

The proofs say when a caption may speak of a topic, and with which words. **They don't say that what it says is right.** The figures, which kind of routine weather a code stands for, and the wordings that each fact has are only tested, in both kinds of caption.

Below, the *observation* is a report up to its remarks, a marked forecast, or the first unread group after the pressure. A *warning* is a thunderstorm, a tornado, a funnel cloud, freezing rain, freezing drizzle, or freezing precipitation of an unknown kind. src/grammar.stet says what a well-formed group is, and src/vocabulary.stet lists the words that a caption may have. Both are for claims alone, so a new code or word has to be added there too.

These hold of each report's reply, starting from the text of the station's saved reports:

- **Length.** A caption is never longer than the length that was asked for.
- **Whole words.** A caption is the whole name or none of it, and then figures and whole words from the list. It never stops at the name.
- **Warnings.** From 29 characters up, the caption names each warning that has a well-formed group in the observation. With less room, a warning is left out only if the caption has no name and nothing but other warnings. No warning is decoded without such a group. Tornadoes and funnel clouds share one phrase, and so does all that freezes. That it names the right one is only tested.
- **At the station or nearby.** Weather is decoded as nearby only if its group has VC, and as light only if it has a minus. What falls in a thunderstorm's group is never nearby. A kind of weather that's named is worded from its strongest group, so it's not nearby if it's also at the station. What freezes isn't worded from a nearby group if any is at the station, or from a light one if any is heavy. That the right "light", "heavy" or "nearby" reaches the caption is only tested. Only one kind is named for each topic, so snow nearby can hide light snow grains at the station. A warning that's short of room may lose its "nearby".
- **Dropping facts.** Each topic that has a reading is shown or listed in `omitted`. It's left out only if it wouldn't fit beside the name and the facts that are shown, with every fact in its shortest wording, or if it's routine and a warning didn't fit.
- **Temperature first.** With `temperature_first`, a temperature that's shown comes before every other fact, and a change in it comes before all but the temperature. The other rules here hold with or without it, so it never takes a warning's room.
- **Missing readings.** A caption gives a wind, a gust, a visibility, a sky or a temperature only if a group of the observation spells one out. "Calm" needs a reported speed of zero, and "clear" needs SKC, CLR, NCD or FEW. `missing` lists just the readings that weren't decoded. A report whose only group is the start of a wind gives no visibility.
- **Changes.** A change is said only between reports that are at most three hours apart, and only if they give what it takes. Whether it really happened is only tested.
  - A change in wind, visibility or temperature needs that reading in both. Neither wind speed may be past the code's limit, as P99KT is.
  - "Starting" needs the earlier report to be complete, an ending needs the newer one to be, and "changing to" needs both.
  - No caption says that anything has ended, passed or lifted if the observation has a tornado or a funnel cloud, even nearby.
  - "Fog has lifted" also needs a visibility whose figure is no lower than any earlier one's, and a sky that isn't obscured.
  - A report isn't complete if it has an unread group or a group of two to four slashes, has neither sky nor temperature, or remarks on a missing sensor. Which remarks are about a sensor is only tested.
- **Unread groups.** Each group of the observation is decoded, listed in `unread`, or passed over as a placeholder or as only for pilots. Which routine groups can be read, and which are passed over, is only tested, and so is where that makes the observation end.
  - A group that's taken for a [piece](#pieces-of-groups) gives no reading, and is listed. That's four figures from 0000 to 3609 that come first, or a group with no warning that fits an unread one just before it. Which groups fit is only tested.
  - Apart from such a piece, an unread group doesn't spoil the rest of the observation, though a missing or garbled cloud layer can make the sky missing. Of two winds, visibilities or temperatures, only one is decoded.
  - From an unread group after the pressure to the remarks or a marked forecast, nothing gives or spoils a reading. All of it is listed or passed over.
  - All that follows an "=" is listed.
- **The newest report.** A station's newest report is replaced exactly when one is filed that has a later time, or is a later correction for the same time, or is the same report with more text at its end. So a correction takes over even if it was cut short. That the newest never goes back is also checked before each save.
- **The previous report.** When a later time takes over, the newest report becomes the previous one. A late report takes that place in just two cases: it corrects or completes the previous one, or it's newer than any previous one and is dated over 15 minutes before the newest. This is proved of the step that picks the previous report. That the server saves the one that was picked is only tested.
- **What's sent.** Each answer to a line that was read is the JSON of a refusal, or of the reply for that request. For a report, that's the reply for the station's history just after its report was filed. So an older report is answered with the newest one's caption.

These hold of each roundup, starting from the saved reports and the clock as it's answered:

- **Length and whole words.** The caption is never longer than was asked for. It's just the shown stations' parts, in the list's order, with " | " between them. A part is that station's whole name or its code, ": ", and then figures and whole words from the list. No name stands alone.
- **Its own weather.** A part speaks of a reading, a topic of weather or a change only if that station's own reports have it, under the rules above on missing readings and changes. That its figures are that station's is only tested. An unknown or stale station has no part.
- **Warnings.** Each well-formed warning in a fresh station's observation, and each topic that has a reading, is shown or listed in `omitted`. If any station's warning is omitted, the caption has nothing but names and other warnings.
- **Dropping facts.** A fact is left out only if it wouldn't fit beside what's shown, with the name that it brings and everything in its shortest wording, or if it's routine and a warning didn't fit.
- **Temperatures first.** With `temperature_first`, each part has its temperature and any change in it first, as a report's caption does. The other rules here hold with or without it.
- **Entries.** Each station's `status`, `observed`, `missing` and `unread` are as described above. `no_readings` is never given to a station with a reading or weather.
- **Nothing is saved.** Answering a roundup only reads the store.

The proofs assume that Stet's libraries, such as the store, work as their authors say. They don't rule out a panic, or say that a good request is accepted and answered.

## What's only tested

- Reading a report's heading: its station, its time and month, its revision, and where its body begins. So is noticing a second report that has no "=" before it, where that one begins, and that it never decides which report is kept.
- Converting the data that an earlier version saved.
- That well-formed routine groups are recognized, that garbled ones aren't, and that `unread` lists nothing else. The tests use reports that were written by hand, mixed and damaged, and no real feed.
- The figures and units, including every temperature and speed, the plus on a speed that's past the limit, and that no wind or visibility is rounded to zero.
- The wording of each kind of weather and sky, the order of the words, the ranking of routine facts, and how large a change has to be.
- That showers of an unknown kind are never called rain, that nearby weather is never "starting" or changed to, and which of several freezing kinds is named.
- A roundup's turns, its ties, the order of each station's facts, and who gets the spare room. They're compared with a slow model, and a roundup of one station is compared with its own caption.
- That `temperature_first` gets the temperature its room before other routine facts, leaves the other facts in their order, and makes no difference to what's saved.
- Which requests are roundups, which of those are refused, and that one takes in every report that was answered before it.
- The `status` of a report's reply. The server is compared with a plain list of all that was sent.
- The protocol, including the refusal of a line that's too long, that each request gets its reply, and that reports survive crashes, power failures and clients that send at once.
