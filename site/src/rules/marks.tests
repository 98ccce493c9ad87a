import ./host { read_host }

fn covers(typed: Str, host: Str) -> Bool? { (try read_mark(typed)).covers(try read_host(host)) }

expect covers(each("Ours.Example", " *.ours.example.", "@ours.example"), "a.ours.example") == true
expect covers("ours.example", each("yours.example", "ours.example.evil", "example")) == false
expect covers("exch1", "EXCH1") == true
expect covers("example", "ours.example") == false

expect covers(each("192.0.2.7", "192.0.2.0/24", "192.0.2.9/24"), "[192.0.2.7]") == true
expect covers("192.0.2.7", each("192.0.2.70", "a.192.0.2.7")) == false
expect covers("2001:db8::/32", "[IPv6:2001:DB8::5]") == true

expect read_mark(each("", "*", "two words", "a..b", "192.0.2", "192.0.2.0/40", "me@a.b")) is none
