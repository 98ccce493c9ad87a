import ./host { read_host }

// Returns the host's service, and whether it's an entrance.
fn place_of(word: Str) -> (Service, Bool)? {
  host = try read_host(word)
  service = try service_of(host)
  (service, service.is_entrance(host))
}

expect read_service(each("Microsoft 365", " MICROSOFT 365 ")) == Service.microsoft
expect read_service("google workspace") == Service.google
expect read_service(each("", "microsoft", "google.com", "Microsoft 3650")) is none

test "a service has its names, those under them, and its addresses to the ends of the range" {
  for word in [
    "outlook.com", "MB1.Prod.Outlook.com.", "a.office365.com", "a.exchangelabs.com",
    "a.outbound.protection.outlook.com", "email.protection.outlook.com", "2603:1080::",
    "[IPv6:2603:10ff:ffff::1]",
  ] {
    expect place_of(word) == some((Service.microsoft, false))
  }

  for word in ["google.com", "a-mx.google.com", "2002:a00::", "2002:aff:ffff::1"] {
    expect place_of(word) == some((Service.google, false))
  }
}

test "an entrance's name covers those under it" {
  under = each("", "in1.", "a.b.")
  expect place_of("{under}mail.protection.outlook.com") == some((Service.microsoft, true))
  expect place_of("{under}mx.google.com") == some((Service.google, true))
}

test "a name or an address that only comes close is no service's" {
  word = each(
    "myoutlook.com",
    "outlook.com.evil.example",
    "mx.google.com.au",
    "com",
    "2603:107f:ffff::1",
    "2603:1100::",
    "2002:9ff:ffff::1",
    "2002:b00::",
    "10.5.0.0",
  )
  expect place_of(word) is none
}
