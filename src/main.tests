// Connections and refusals. The other tests that run the whole server are in scenes/, by subject.
import json
import server/scenarios { wait, write_bytes }
import ./scenes/client {
  chicago, error_for, file, fine, request, rockford, round_up, roundup_request, send, with_field,
  with_region, with_server,
}

with scenarios

test "a reply is one line of JSON, and a blank line gets none" {
  with_server(() => {
    expect send("\r\n{request("KORD 010851Z 22/10 XX9")}\r")
      == `{"station":"KORD","status":"new","observed":"2027-03-01T08:51:00.000Z","caption":"72°F","omitted":[],"missing":["wind","visibility","weather","sky"],"unread":["XX9"]}`
  })
}

test "a connection stays open from one hour's reports to the next" {
  with_server(() => {
    _ = file("KORD 010851Z", on: "feed")
    wait(2h, jumps: 10)
    expect not write_bytes("feed", "", 1s).is_closed()
  })
}

test "a line that isn't JSON, or is too long, closes the connection" {
  with_server(() => {
    (line, error) = each(("HELLO", "not_json"), ("x".repeat(4_097), "too_long"))
    reply = write_bytes("stranger", "{line}\n{request("KORD 010851Z")}\n", 1s)
    expect json.parse(reply.bytes()).at("error").text() == error
    expect reply.is_closed()
    expect file("KORD 010751Z").observed == "2027-03-01T07:51:00.000Z"
  })
}

test "a bad request is refused, and the stream goes on" {
  with_server(() => {
    expect error_for(`{"report":`) == "bad_request"
    expect error_for(`{"reprot":"KORD 010851Z"}`) == "bad_request"
    expect error_for(request("KORD")) == "bad_report"
    expect error_for(request("KORD 011851Z")) == "future"
    expect file("KORD 010851Z").observed == "2027-03-01T08:51:00.000Z"
  })
}

test "a request with a bad name, units or length is refused, and its report isn't kept" {
  with_server(() => {
    report = "KORD 010851Z 22/10"
    for line in [
      request(report, name: "two\nlines"),
      request(report, units: "kelvin"),
      request(report, length: 0),
      `{"report":"KORD 010851Z 22/10","units":"us"}`,
    ] {
      expect error_for(line) == "bad_request"
    }

    expect file(report, length: Int.max_value()).status == "new"
  })
}

test "a temperature_first that isn't true or false is refused, and its report isn't kept" {
  with_server(() => {
    report = "KUGN 010850Z {fine}"
    for value in [`"yes"`, "1", "null", `"true"`] {
      for line in [request(report), roundup_request([chicago], 60)] {
        expect error_for(with_field(line, "temperature_first", value)) == "bad_request"
      }
    }

    expect file(report).status == "new"
  })
}

test "a bad roundup is refused, and the stream goes on" {
  with_region(() => {
    codes = List.filled_by(21, at => "K{at.zero_pad(3)}")
    good = roundup_request([chicago], 60)
    for line in [
      with_field(good, "report", `"KUGN 010850Z TS"`),
      with_field(good, "name", `"Region"`),
      with_field(good, "max_age", "null"),
      with_field(good, "max_age", "1.5"),
      with_field(good, "max_age", `"90"`),
      with_field(good, "stations", "[]"),
      roundup_request([], 60),
      roundup_request(codes.map(code => code[..]), 60),
      roundup_request(["KORD", rockford, "kord"], 60),
      roundup_request(["ORD"], 60),
      roundup_request(["1ORD"], 60),
      roundup_request(["KORD two\nlines"], 60),
      roundup_request([chicago], 0),
      roundup_request([chicago], 60, max_age: 0),
      roundup_request([chicago], 60, max_age: 1_441),
      `{"report":"KUGN 010850Z TS","units":"us","length":60,"max_age":90}`,
      `{"stations":[{"station":"KORD","nmae":"Chicago"}],"units":"us","length":60}`,
      `{"stations":[{"name":"Chicago"}],"units":"us","length":60}`,
      `{"stations":["KORD"],"units":"us","length":60}`,
      `{"stations":null,"units":"us","length":60}`,
      `{"stations":[{"station":"KORD"}],"length":60}`,
      `{"stations":[{"station":"KORD"}]`,
    ] {
      expect error_for(line) == "bad_request"
    }

    expect round_up(["KUGN", chicago], Int.max_value(), max_age: 1_440).statuses()
      == ["unknown", "shown"]
    expect round_up(codes[..20].map(code => code[..]), 1, max_age: 1).stations.size == 20
  })
}
