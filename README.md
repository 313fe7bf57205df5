# Weather Codes to Captions

A TCP server that turns airport weather reports (METAR and SPECI) into short on-air captions. It decodes the wind, visibility, weather, cloud and temperature, compares them with the station's previous report, and fits what viewers would care about most into the length that you ask for.

## Running it

    stet build
    tmp/main --listen 127.0.0.1:9000 --data data

Each station's two newest reports are saved in the `--data` folder. There's no sign-in, so listen only where your own systems can reach it. The machine's clock has to be right, since it supplies each report's month.

To try it from bash:

    exec 3<>/dev/tcp/127.0.0.1/9000
    report="KORD $(date -u +%d%H%MZ) 27025G45KT ////SM +TSRA BKN008CB 17/16 XX9 A2992"
    echo '{"report":"'$report'","name":"Chicago","units":"us","length":50}' >&3
    head -n 1 <&3

The reply, apart from its time, is:

    {"station":"KORD","status":"new","observed":"2027-01-06T17:51:00.000Z","caption":"Chicago: T-storms, gusts 52 mph, heavy rain, 63°F","omitted":["wind","sky"],"missing":["visibility"],"unread":["XX9"]}

## The protocol

Each request and each reply is one line of JSON, in UTF-8, that ends with a newline. Every request gets one reply, in order, so you can stream them without waiting. Blank lines are ignored, and a connection may be silent for three hours.

| Request | |
|-|-|
| `report` | One report, from its station and time on. It may begin with METAR or SPECI. |
| `units` | `us` (°F, mph, miles), `uk` (°C, mph, miles) or `metric` (°C, km/h, km). |
| `length` | The most characters (Unicode code points) that the caption may have. From 29 up, there's always room for a tornado, a thunderstorm and freezing rain together. |
| `name` | Optional. The station's name, to begin the caption. |

| Reply | |
|-|-|
| `status` | What became of your report: `new`, `corrected`, `repeat`, `older`, or `conflict` if it has the same time as the newest and isn't marked as a later correction. |
| `station`, `observed` | The station's **newest** report. The fields below describe that one, even if yours was older. |
| `caption` | The text to show. It's empty if nothing that may be shown fits. |
| `omitted` | The topics that there was no room for, most important first. src/fact.stet lists them. |
| `missing` | Which of `wind`, `visibility`, `weather`, `sky` and `temperature` aren't known. |
| `unread` | The groups that couldn't be read, in capitals. |

A refusal is `{"error":"…","message":"…"}`:

| Error | |
|-|-|
| `bad_request` | The JSON is malformed, or a field is missing, unknown or out of range. |
| `bad_report` | The report doesn't begin with a station and a time. |
| `future` | The report is dated more than 15 minutes ahead. |
| `unavailable` | The report couldn't be saved. It's safe to send it again. |
| `full` | The server already has 50,000 stations, or has no room for another connection. |
| `not_json`, `too_long` | The line doesn't begin with `{`, or has over 4,096 bytes. The connection is then closed. |

## What's proved

- A caption is never longer than the length that was asked for.
- A caption is the whole name or none of it, and then a whole wording of each fact that it shows. Nothing is cut to fit.
- A thunderstorm, freezing rain or a tornado that was decoded is in the caption, or else the caption has no name and nothing but those warnings.
- A fact is left out only if it wouldn't fit beside what's shown, with it and those facts in their shortest wordings, or if it's routine and a warning didn't fit.
- A caption gives no wind, visibility, sky or temperature unless one was decoded from that report, and no change in temperature unless both reports had one.
- A station's newest report is replaced only by one with a later time, or by a later revision for the same time. That's also checked before each save.

## What's only tested

Decoding is only tested, which includes recognizing a storm, a missing reading or an unread group, and finding a report's month. So are the units, the wordings themselves, the ranking of routine facts and the other comparisons. The same goes for the protocol, that a reply describes the newest report, and that reports survive crashes, power failures and clients that send at once.
