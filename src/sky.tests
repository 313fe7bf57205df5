import ./helpers { said, unread }

test "the fullest layer describes the sky" {
  (body, caption) = each(
    ("CLR", "Clear skies"),
    ("NSC", "No low clouds"),
    ("FEW250", "Mostly clear"),
    ("FEW020TCU SCT100///", "Partly cloudy"),
    ("BKN/// FEW030CB", "Mostly cloudy"),
    ("SCT010 OVC020 //////CB", "Overcast"),
    ("VV001", "Sky obscured"),
    ("CAVOK", "No low clouds, visibility 6+ miles"),
  )
  expect said(body) == caption
  expect unread(body) == []
}

test "a missing sky isn't clear" {
  body = each("//////", "/////////", "///015", "FEW010 ///030")
  expect said(body) == "No readings available"
  expect unread(body) == []
}

test "a garbled layer is unread, and the layers under it don't stand for the whole sky" {
  group =
    each("OVC", "OVC02", "BKN0X0", "BKN020XX", "OVC02é", "0VC020", "BKM020CB", "OV020", "VV0X1")
  expect said("FEW010 {group}") == "No readings available"
  expect unread("FEW010 {group}") == [group]
}

test "a group that doesn't look like a layer leaves the sky alone" {
  group = each("XX9", "270150", "A29921", "XX///", "M40///", "= OVX020")
  expect said("FEW010 {group}").lower_ascii().contains("mostly clear")
}

test "each cover has a shorter wording, and with less room than that there's nothing" {
  (group, shortest) = each(
    ("SKC", "Clear"),
    ("NSC", "No low cloud"),
    ("FEW020", "Few clouds"),
    ("SCT020", "Some clouds"),
    ("BKN020", "Cloudy"),
    ("OVC020", "Cloudy"),
    ("VV002", "Sky hidden"),
  )
  expect said(group, length: shortest.size) == shortest
  expect said(group, length: shortest.size - 1) == ""
}
