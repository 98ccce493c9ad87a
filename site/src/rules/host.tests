expect read_host("MX.Shop.Example.") == some(Host.name("mx.shop.example"))
expect read_host(each("", "unknown", "[]")) is none

expect read_host(each("[192.0.2.1]:25", "192.0.2.1:25", "[::ffff:192.0.2.1]"))?.label()
  == "192.0.2.1"

expect read_host(each("[IPv6:FE80:0::1]", "[fe80::1%4]"))?.label() == "fe80::1"

expect Host.name(each("a.b.shop.example", "shop.example")).domain() == "shop.example"
expect Host.name("mx.shop.co.uk").domain() == "shop.co.uk"
expect read_host(each("exch01", "192.0.2.1", "localhost.localdomain"))?.domain() is none
