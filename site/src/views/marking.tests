import test_tabs { css, open_tab }
import ../page_steps { add_servers, saved_servers, verified_hops }
import ../rules/fixtures {
  from_another_customer, google_lines, microsoft_lines, paste_of, prompt_paste, through_our_filter,
}

with test_tabs

test "everything is shaded until a server is marked, and then only what came before it" {
  tab = open_tab("/")
  tab.click("The late invoice")
  expect tab.count(css(".hop.unverified")) == 6 and tab.count(css(".border")) == 0
  tab.click("Hop 4 is mine")
  expect tab.texts(css(".hop.unverified .node")) == ["1", "2", "3"]
  expect tab.texts(css(".gap.unverified .amount")) == ["+6s", "+3s", "+2s", "+9h 1m 32s"]
  expect tab.texts(css(".border + .hop .node")) == ["4"]
  expect tab.has_text(css(".border"), "from out-19.bulkpipe.example (203.0.113.19)")
  tab.click("Hop 4 is mine")
  expect tab.count(css(".hop.unverified")) == 6
}

test "a forged hop stays shaded though its name is marked, and the page says why" {
  tab = open_tab("/")
  tab.click("The boss's request")
  tab.click("Mark harborline.example as mine")
  expect tab.texts(css(".hop.unverified .node")) == ["1"]
  expect tab.has_text(css(".lookalike"), "hop 2 got the message from vps-66.cheaphost.example")
}

test "unmarking a hop removes the domain that covered it, which can be undone" {
  tab = open_tab("/")
  tab.click("The late invoice")
  tab.click("Mark harborline.example as mine")
  tab.click("Hop 5 is mine")
  expect tab.is_visible("Unmarked harborline.example") and tab.count(css(".hop.unverified")) == 6
  tab.click("Undo")
  expect tab.count(css(".hop.unverified")) == 3
}

test "typed marks outlast a reload, and the headers don't" {
  tab = open_tab("/")
  tab.click("The late invoice")
  add_servers(tab, "10.20.0.0/16")
  expect tab.stored(:local, "my-servers") == `{"entries":["10.20.0.0/16"]}`
  tab.reload()
  expect tab.value("Paste raw headers") == ""
  tab.click("The late invoice")
  expect tab.texts(css(".border + .hop .node")) == ["5"]
}

test "a mistyped mark is pointed out" {
  tab = open_tab("/")
  add_servers(tab, "10.20.0")
  expect tab.has_text(css(".chip"), "not a name or an address")
}

test "a handoff over a public address is trusted once that address is marked" {
  tab = open_tab("/")
  tab.type(
    "Paste raw headers",
    """
      Received: from MX.ours.example (2001:db8::20) by box.ours.example
      Received: from out.theirs.example (192.0.2.1) by mx.ours.example
      """,
  )
  tab.click("Mark ours.example as mine")
  expect tab.count(css(".hop.unverified .lookalike")) == 1
  tab.click("I know that 2001:db8::20 is mine")
  expect tab.count(css(".hop.unverified, .lookalike")) == 0
}

test "a wait that starts at an unverified time is shaded, even past the border" {
  tab = open_tab("/")
  tab.click("The customs papers")
  tab.click("Hop 3 is mine")
  expect tab.texts(css(".gap.unverified .amount")) == ["0s", "+5m 7s", "?", "+47m 10s"]
  tab.click("Hop 2 is mine")
  expect tab.texts(css(".gap.unverified .amount")) == ["0s", "+5m 7s"]
}

test "the message's own servers are suggested as she types" {
  tab = open_tab("/")
  tab.click("The late invoice")
  tab.type("Add your servers", "MX")
  expect tab.texts(css("[role=option]")) == ["mx1.harborline.example"]
  tab.click(css("[role=option]"))
  expect tab.texts(css(".border + .hop .node")) == ["4"]
}

test "a greeting that imitates a private address is seen through" {
  tab = open_tab("/")
  tab.paste(
    "Paste raw headers",
    """
      Received: from a ([10.0.0.1]) b (unknown [93.184.216.66]) by mx.ours.example
      Received: from boss ([10.0.0.9]) by box.ours.example
      """,
  )
  tab.click("Mark ours.example as mine")
  expect tab.texts(css(".hop.unverified .node")) == ["1"]
  expect tab.has_text(css(".lookalike"), "hop 2 may have got the message from 93.184.216.66.")
  expect tab.texts(css(".lookalike button")) == ["I know that 93.184.216.66 is mine"]
}

test "a line that has two times isn't verified, and the page says why" {
  tab = open_tab("/")
  tab.type("Paste raw headers", "Received: by a; 5 Jan 2027 10:00 GMT\n ; 5 Jan 2027 01:00 GMT")
  tab.click("Hop 1 is mine")
  expect tab.has_text(css(".hop.unverified .flaw"), "This line can be read in two ways")
}

test "a service is offered in place of its domain, and is then kept and removed like any mark" {
  tab = open_tab("/")
  tab.paste("Paste raw headers", paste_of(microsoft_lines))
  expect tab.count(css(".hop.unverified")) == 5
  expect tab.texts(css(".my-servers .primary")) == ["My mail is on Microsoft 365"]
  tab.click("My mail is on Microsoft 365")
  expect tab.texts(css(".hop.unverified .node")) == ["1"]
  expect tab.has_text(css(".border"), "from 93.184.216.34.")
  expect tab.count(css(".my-servers .primary, .lookalike, .summary .alert")) == 0
  tab.click("Show 4 hops")
  expect tab.attribute("Hop 3 is mine", "aria-pressed") == "true"
  tab.click("Hop 3 is mine")
  expect tab.is_visible("Unmarked Microsoft 365") and tab.count(css(".hop.unverified")) == 5
  tab.click("Undo")
  expect tab.texts(css(".hop.unverified .node")) == ["1"]
  tab.reload()
  expect tab.value("Paste raw headers") == ""
  expect tab.stored(:local, "my-servers") == `{"entries":["Microsoft 365"]}`
  tab.paste("Paste raw headers", paste_of(microsoft_lines))
  expect tab.texts(css(".hop.unverified .node")) == ["1"]
}

test "a service is offered even when ordinary marks verify every hop, but only for the last hop" {
  tab = open_tab("/")
  tab.paste("Paste raw headers", paste_of(microsoft_lines + ["by box.ours.example; 17:04:12"]))
  expect tab.texts(css(".my-servers .primary")) == ["Mark ours.example as mine"]
  tab.paste("Paste raw headers", paste_of(from_another_customer("2603:10a6:99::1")))
  add_servers(tab, "outlook.com, 2603:1080::/25")
  expect tab.count(css(".hop.unverified")) == 0
  expect tab.texts(css(".my-servers .primary")) == ["My mail is on Microsoft 365"]
}

test "one service can be picked and the other typed, and neither is then suggested again" {
  tab = open_tab("/")
  tab.type("Add your servers", "O")
  expect tab.texts(css("[role=option]")) == ["Microsoft 365", "Google Workspace"]
  tab.click(css("[role=option]", text: "Microsoft 365"))
  tab.paste("Paste raw headers", paste_of(google_lines))
  expect tab.count(css(".hop.unverified")) == 3
  expect tab.texts(css(".my-servers .primary")) == ["My mail is on Google Workspace"]
  add_servers(tab, "google workspace")
  expect tab.texts(css(".hop.unverified .node")) == ["1"]
  tab.type("Add your servers", "Workspace")
  expect tab.count(css("[role=option], .chip .danger, .my-servers .primary")) == 0
}

test "our filter in front of a service may be forged until its address is marked" {
  address = each("93.184.216.34", "10.0.0.4")
  tab = open_tab("/")
  add_servers(tab, "Microsoft 365, ours.example")
  tab.paste("Paste raw headers", paste_of(through_our_filter(address)))
  expect tab.texts(css(".hop.unverified:has(.lookalike) .node")) == ["1"]
  expect tab.has_text(css(".summary .alert"), "may be forged")
  tab.click("I know that {address} is mine")
  expect tab.count(css(".hop.unverified")) == 0
  expect tab.has_text(css("#verdict"), "It waited 9h 2m between")
  expect tab.texts(css(".detail")) == ["That was after it reached your servers."]
}

test "an address isn't offered for marking when the entrance would still not vouch" {
  tab = open_tab("/")
  add_servers(tab, "Microsoft 365, ours.example")
  tab.paste("Paste raw headers", paste_of(through_our_filter("2603:10a6:99::1")))
  expect tab.has_text(
    css(".lookalike"),
    "from 2603:10a6:99::1, which could have written this line.",
  )
  expect tab.count(css(".lookalike button")) == 0
}

test "typing a server whose name is part of a service's doesn't choose the service" {
  tab = open_tab("/")
  tab.type("Paste raw headers", "Received: by work")
  add_servers(tab, "work")
  tab.press("enter")
  expect tab.stored(:local, "my-servers") == `{"entries":["work"]}`
}

test "Enter adds the address that she typed, and a stranger's is added only if she picks it" {
  set_time_limit(120s)
  tab = open_tab("/")
  tab.paste("Paste raw headers", prompt_paste.replace("by out.sender", "by box.ours"))
  tab.click("Mark ours.example as mine")
  add_servers(tab, "93.184.216.3")
  expect saved_servers(tab) == ["ours.example", "93.184.216.3"]
  expect tab.texts(css(".hop.unverified:has(.lookalike) .node")) == ["1"]
  tab.type("Add your servers", "93.184.216.")
  if each("click", "keys") == "click" {
    tab.click(css("[role=option]", text: "93.184.216.34"))
  } else {
    tab.press("down")
    tab.press("enter")
  }

  expect saved_servers(tab) == ["ours.example", "93.184.216.3", "93.184.216.34"]
  expect tab.count(css(".hop.unverified")) == 0
}

test "Enter adds the domain that she typed, and a service's full name still chooses it" {
  tab = open_tab("/")
  tab.paste("Paste raw headers", prompt_paste.replace("ours.example", "yours.example"))
  add_servers(tab, "ours.example")
  expect saved_servers(tab) == ["ours.example"] and tab.count(css(".hop.unverified")) == 3
  add_servers(tab, "google workspace")
  add_servers(tab, "MICROSOFT 365, a.example")
  expect saved_servers(tab) == ["ours.example", "Google Workspace", "Microsoft 365", "a.example"]
}

test "whatever part of a suggestion she enters, and however, her servers are just what she typed" {
  set_time_limit(300s)
  tab = open_tab("/")
  tab.paste("Paste raw headers", prompt_paste)
  way = each("alone", "after a comma", "twice", "corrected", "after an arrow", "then nothing")
  var typed = List<Text>()
  for suggestion in ["box.ours.example", "93.184.216.34", "Google Workspace"] {
    for part in [suggestion[1..], suggestion[..suggestion.size - 1], suggestion] {
      if way == "after a comma" { typed.push("s{typed.size}") }
      if way == "after an arrow" {
        tab.type("Add your servers", "e")
        tab.press("down")
      }

      add_servers(tab, if way == "after a comma" { "s{typed.size - 1}, {part}" } else { part })
      match way {
        "twice" => tab.type("Add your servers", part)
        "corrected" => tab.press("backspace")
        "then nothing" => tab.click("Add your servers")
        else => {}
      }

      tab.press("enter")
      typed.push(part)
      expect saved_servers(tab) == typed
    }
  }
}

test "once she has picked a suggestion, Enter adds no other" {
  tab = open_tab("/")
  tab.type("Add your servers", "o")
  if each("click", "keys") == "click" {
    tab.click(css("[role=option]", text: "Microsoft 365"))
  } else {
    tab.press("down")
    tab.press("enter")
  }

  tab.press("enter")
  tab.click("Add your servers")
  expect tab.texts(css("[role=option]")) == ["Google Workspace"]
  tab.press("enter")
  expect saved_servers(tab) == ["Microsoft 365"]
}

test "a server is saved as its suggestion spells it, or else as she typed it" {
  tab = open_tab("/")
  tab.paste("Paste raw headers", prompt_paste)
  add_servers(tab, "  MX.Ours.Example ")
  add_servers(tab, "  Other.Example ")
  expect saved_servers(tab) == ["mx.ours.example", "Other.Example"]
  expect verified_hops(tab) == "2 of 3"
}

test "unmarking a hop removes every mark that covers it and no other, and Undo restores them" {
  tab = open_tab("/")
  tab.paste("Paste raw headers", prompt_paste)
  add_servers(tab, "ours.example, mx.ours.example, other.example")
  tab.click("Hop 2 is mine")
  expect tab.is_visible("Unmarked ours.example, mx.ours.example")
  expect saved_servers(tab) == ["other.example"] and verified_hops(tab) == "0 of 3"
  tab.click("Undo")
  expect saved_servers(tab) == ["other.example", "ours.example", "mx.ours.example"]
  expect verified_hops(tab) == "2 of 3"
}
