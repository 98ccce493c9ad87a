// This is 10:00 UTC on 5 January 2027.
const ten = 1_799_143_200

test "the same instant reads alike in every zone and style" {
  written = each(
    "Tue, 5 Jan 2027 10:00:00 +0000",
    "Tue, 05 Jan 2027 02:00:00 -0800 (PST)",
    "Mon, 4 Jan 2027 23:00:00 -1100",
    "5 Jan 2027 15:45 +0545",
    "5 Jan 27 05:00:00 EST",
    "5 Jan 2027 18:00:00 +0800 (CST)",
    "Tue, 05 Jan 2027 10:00:00.987 +0000 (UTC)",
    "2027-01-05 10:00:00.123456789 +0000 UTC m=+123.45",
    "2027-01-05T11:00:00.5+01:00",
  )
  expect read_time(written).instant() == ten
}

expect read_time("5 Jan 2027 06:30:00 -0330") == :readable(Stamp { instant: ten, offset: -12_600 })

expect read_time(" ") == :missing
expect read_time(each("5 Jan 2027 10:00:00", "5 Jan 2027 10:00:00 IST", "5 Jan 2027")) == :no_zone
expect read_time(each("soon", "31 Feb 2027 10:00 +0000", "5 Jan 2027 10:00 +0199")) == :garbled
expect read_time("31 Dec 9999 23:00:00 -1200") == :garbled
