test "groups that are only for pilots aren't called unread" {
  expect decode("R28L/2400V4000FT 22/10 A2992 Q1013 Q//// $").unread == []
}

test "each form of runway group is known" {
  group = each(
    "R06/M0600V1000FT/U",
    "R24C/P2000N",
    "R24/0350VP1500D",
    "R10/////FT",
    "R24/290050",
    "R24///////",
    "R88/CLRD//",
    "R16LL/CLRD70",
    "R24/SNOCLO",
  )
  expect decode(group) == Observation {}
}

test "a runway group that has other text in it is unread" {
  group = each("R28L/2400FT+TSRA", "R28L/2400FTFZRA", "R24/1200TS", "R28TS/2400FT", "R28L/24X0FT")
  observation = decode("{group} OVC010")
  expect observation.unread == [group]
  expect not observation.lists_all_weather
}

test "an unread group doesn't spoil the others, and a second reading doesn't replace the first" {
  observation = decode("X9 22/10 A29 05/01")
  expect observation.temperature == 220
  expect observation.unread == ["X9", "A29", "05/01"]
}

test "remarks and forecasts aren't taken for observations" {
  expect decode("{each("RMK", "TEMPO", "BECMG", "NOSIG", "FM1200")} 22/10 XYZ") == Observation {}
}

test "a second report on the same line is unread" {
  expect decode("A2992= KJFK 061751Z 22/10") == Observation { unread: ["KJFK", "061751Z", "22/10"] }
}

test "the readings that a report lacks are listed" {
  expect decode("").missing() == [:wind, :visibility, :weather, :sky, :temperature]
  expect decode("00000KT 10SM CLR 00/M01").missing() == []
  expect decode("/////KT 9999 // NCD ///M01").missing() == [:wind, :weather, :temperature]
}
