expect [0, 59, 3600, 32_492, 90_061].map(length) == ["0s", "59s", "1h", "9h 1m 32s", "1d 1h 1m 1s"]
expect [-128, 0, 3].map(signed_length) == ["−2m 8s", "0s", "+3s"]
expect [0, 3600, 20_700, -12_600].map(zone_label) == ["UTC", "UTC+1", "UTC+5:45", "UTC−3:30"]

test "a zone can change the day as well as the hour" {
  expect "{day(1_799_143_200, 0)} {clock(1_799_143_200, 0)}" == "5 Jan 2027 10:00:00"
  expect "{day(1_799_143_200, -39_600)} {clock(1_799_143_200, -39_600)}" == "4 Jan 2027 23:00:00"
}

test "a length that's shown reads back exactly, so what's shown adds up" (seconds: i32) {
  shown = length(seconds)
  var total = 0
  for part in shown.trim_prefix("−").words() {
    unit = match part.last_bytes(1) {
      "d" => 86_400
      "h" => 3600
      "m" => 60
      else => 1
    }

    total += unit * (part[..part.size - 1].to_int() else panic("not a number"))
  }

  expect (if shown.starts_with("−") { -total } else { total }) == seconds
}
