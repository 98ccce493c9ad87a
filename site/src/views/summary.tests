import test_tabs { css, open_tab }
import ../page_steps { verified_hops }
import ../rules/fixtures { after_top_line, prompt_paste, three_hops }

with test_tabs

test "the invoice's summary names the wait and counts the rest" {
  tab = open_tab("/")
  tab.click("The late invoice")
  expect tab.is_focused(css("#verdict"))
  expect tab.is_visible("Invoice 2041 for €8,450, due today")
  expect tab.texts(css("#verdict")) == [
    "It waited at least 8h 59m 24s between queue7.postwagon.example and mx1.harborline.example.",
  ]
  expect tab.texts(css(".summary dd")) == ["9h 1m 44s", "8h 59m 24s", "1", "1", "0 of 6"]
  tab.click("Hop 5 is mine")
  expect tab.texts(css(".summary dd"))[4] == "2 of 6"
  expect tab.has_text(css(".detail"), "before it reached your servers")
  expect tab.count(css(".summary .alert")) == 0
}

test "a prompt message still gets a warning if it borrows our name" {
  tab = open_tab("/")
  tab.click("The boss's request")
  tab.click("Mark harborline.example as mine")
  expect tab.texts(css(".summary dd")) == ["11s", "None found", "0", "1", "2 of 3"]
  expect tab.has_text(css(".summary .alert"), "may be forged")
}

test "a single hop has no overall time" {
  tab = open_tab("/")
  tab.type("Paste raw headers", "Received: by a; 5 Jan 2027 10:00 +0000")
  expect tab.texts(css(".summary dd")) == ["Unknown", "0", "0", "0 of 1"]
  expect tab.count(css(".sum")) == 0
}

test "the copied report has the verdict, each hop and the border" {
  tab = open_tab("/")
  tab.click("The boss's request")
  tab.click("Hop 2 is mine")
  tab.click("Copy report")
  expect tab.copied() == """
    The headers show no delay.
    Every wait that can be measured is under a minute.

    Subject: Urgent: wire this before five
    From: Ingrid Holm <ingrid@harborline.example> [unverified]
    Dated: 7 Jan 2027 15:48:18 UTC [unverified]
       +2s: Prompt. This counts from the sender's date, so it isn't in the sum.
    1. mailbox.harborline.example, 7 Jan 2027 15:48:20 UTC, id 0A1B2C3D4 [unverified]
       +9s: Prompt.
       Names don't match. The sender answered to mailbox.harborline.example, but it connected from vps-66.cheaphost.example (192.0.2.66).
    --- Trust ends here. It came from vps-66.cheaphost.example (192.0.2.66). ---
    2. mx1.harborline.example, 7 Jan 2027 15:48:29 UTC, id 3D55A90F8
       +2s: Prompt.
    3. mailbox.harborline.example, 7 Jan 2027 15:48:31 UTC, id E10C77B29

    Overall: 11s
    """
}

test "once its hops are verified, a delay that the sender's date had canceled is found" {
  tab = open_tab("/")
  tab.paste(
    "Paste raw headers",
    """
      Received: by b; 5 Jan 2027 01:58 +0000
      Received: by a; 5 Jan 2027 01:00 +0000
      Date: 5 Jan 2027 02:00 +0000
      """,
  )
  expect tab.texts(css("#verdict")) == ["The clocks disagree, so no delay is certain."]
  tab.click("Hop 1 is mine")
  expect tab.texts(css("#verdict")) == ["It waited 58m between a and b."]
  expect tab.texts(css(".summary dd")) == ["58m", "58m", "1", "0", "2 of 2"]
  expect tab.has_text(css(".gap.kind-delay"), "An unverified time contradicts all of this delay")
}

test "the report warns of a line that a stray blank cut off, as the page does" {
  tab = open_tab("/")
  (delivered, postmark, headline) = each(
    ("10:00:02", "Not timed", "The headers can't rule out a delay."),
    ("13:00:00", "Delayed", "It waited 3h between mx.ours.example and box.ours.example."),
  )
  whole = three_hops("01:00:00", "10:00:00", delivered)
  tab.paste("Paste raw headers", whole.replace("Received: from pc", "\nReceived: from pc"))
  tab.click("Mark ours.example as mine")
  tab.click("Copy report")
  expect tab.count(css(".hop")) == 2
  expect tab.has_text(css(".inbox .alert"), "1 Received line was left out, starting at line 4.")
  expect tab.copied()?.contains("1 Received line was left out, starting at line 4.") == true
  expect tab.texts(css(".postmark span, #verdict")) == [postmark, headline]
  expect tab.copied()?.starts_with(headline) == true
}

test "a backdated message can't keep a delay on our servers out of the verdict" {
  tab = open_tab("/")
  undated = three_hops("10:00:00", "10:00:02", "13:00:02")
  blame = "It may have sat in the sender's outbox, or the sender's clock may be wrong."
  added = "On your own servers, it waited 3h between mx.ours.example and box.ours.example."
  tab.paste("Paste raw headers", "{undated}\nDate: 4 Jan 2027 10:00:00 +0000")
  expect tab.texts(css(".detail")) == [blame]
  tab.click("Mark ours.example as mine")
  expect tab.texts(css("#verdict")) == ["It waited 1d between the sender and out.sender.example."]
  expect tab.texts(css(".detail")) == ["{blame} {added}"]
  tab.click("Copy report")
  expect tab.copied()?.contains(added) == true
  tab.paste("Paste raw headers", undated)
  expect tab.texts(css(".detail")) == ["That was after it reached your servers."]
}

test "a Message-ID is on the page and in the report as unverified, if there is one" {
  tab = open_tab("/")
  tab.click("The late invoice")
  tab.click("Copy report")
  id = "Message-ID: <2041.7f3a@kaveri-paper.example>"
  expect tab.texts(css(".message-id")) == ["{id} Unverified"]
  expect tab.copied()?.contains("\n{id} [unverified]\n") == true
  tab.paste("Paste raw headers", three_hops("10:00:00", "10:00:01", "10:00:02"))
  expect not tab.screen().contains("Message-ID")
}

test "a wait from the Date to our gateway sends her to its log, and then to the sender" {
  tab = open_tab("/")
  lines = prompt_paste.lines().filter(line => not line.contains("from pc"))
  tab.paste("Paste raw headers", "{lines.join("\n")}\nDate: 5 Jan 2027 01:00:01 +0000")
  tab.click("Mark ours.example as mine")
  tab.click("Copy report")
  headline = "It waited 9h between the sender and mx.ours.example."
  detail = "That wait ended when your server accepted it. "
    + "Its log will show whether it turned away earlier tries. "
    + "It may also have sat in the sender's outbox, or the sender's clock may be wrong."
  expect tab.texts(css("#verdict, .detail")) == [headline, detail]
  expect tab.copied()?.starts_with("{headline}\n{detail}\n") == true
}

test "a ticket's, a signature's and an invoice's Received text give no hop and no warning" {
  tab = open_tab("/")
  ticket = "Ticket: 4411\nReceived: 5 Jan 2027 19:00:02 +0000\nHeaders:"
  signed = after_top_line("DKIM-Signature: v=1; h=from:to:\n received:received; s=dkim")
  tab.paste("Paste raw headers", "{ticket}\n{signed}\n\nReceived: 10 pallets")
  tab.click("Mark ours.example as mine")
  expect tab.texts(css(".postmark span")) == ["No delay"]
  expect verified_hops(tab) == "2 of 3"
  expect tab.count(css(".alert, .lookalike, .flaw")) == 0
}
