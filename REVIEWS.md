# Reviews

These have since been fixed: the first review's bugs 2 and 5, its bug 3 apart from the two subjects, its finding about Enter, and the second review's bug 1. The rest are open.

## 8 January 2027, at 8c63c6e

I used the built page in Chromium, with real pastes, keys and file drops. I tried 34 ways of writing a time, the years 1 and 9999, the end of summer time, several wrong clocks at once, forged greetings, a ticket's text around the headers, one message inside another, and text that only resembles a header. I also tried folding by button, keyboard and graph, Clear and Undo, two tabs, a phone's width, 25 MB messages and 100 KB Received lines. All the headers were made up.

I found no panic, and no fault in the order of hops, the signed sum or folding. The slowest paste took 20 s: 20 MB, with a body whose last line begins `Received:`.

### Bugs, worst first

Each starts from this paste, with ours.example marked. By itself it gives "No delay", with 2 of 3 hops verified. A bare time stands for that time on `5 Jan 2027`, with `+0000`. Hop 1 is the bottom Received line.

    Received: from mx.ours.example (mx.ours.example [10.0.0.4]) by box.ours.example; 10:00:02
    Received: from out.sender.example (out.sender.example [93.184.216.34]) by mx.ours.example; 10:00:01
    Received: from pc ([192.168.1.5]) by out.sender.example; 10:00:00
    From: a@sender.example

1. **Other text is taken for the message's Date, and nine hours become "No delay".** Add `Date: 01:00:00` at the end. The page rightly says "It waited 9h between the sender and out.sender.example." Now make either change:
   - Double-space the paste, as a ticket may. Above it, put a ticket's own two lines, single-spaced, and one blank line: `From: bob@ours.example` and `Date: 10:00:00`.
   - Above the Date, add a signature whose second line has lost its indent: `DKIM-Signature: v=1; h=from:to:` and then `date:message-id; s=dkim`.

   *Right:* the same verdict, or a warning, since the message is the same and the page accepts both styles of paste. The verdict is right if the headers under the ticket's lines are single-spaced, or the signature keeps its indent.

   *Seen:* "The headers show no delay", with no warning about the paste. The first also says that the message is from bob@ours.example. The second says that its Date has no readable time.

2. **A ticket's "Received:" date becomes a verified hop, and her servers get the blame.** Put `Ticket: 4411`, `Received: 19:00:02` and `Headers:` on three lines straight above the paste.

   *Right:* three hops and no delay, or a warning. The line has no `from`, no `by` and no other clause, so nothing in it says that a server handled the message.

   *Seen:* a fourth, verified hop, and no warning: "It waited 9h between box.ours.example and (unnamed server). That was after it reached your servers." With `Received: Tuesday evening`, `Why so late?` and a blank line there instead, that is the only hop, and the page says that the three real ones were left out.

3. **Honest headers are said to have a Received line left out, and her gateway to be perhaps forged.** After the top line, add a correctly folded signature that covers the Received fields:

       DKIM-Signature: v=1; d=ours.example; h=from:to:
        received:received; s=dkim

   *Right:* nothing changes. Every Received field was read, and the paste is just as it was delivered.

   *Seen:* "1 Received line was left out", "Not timed", only 1 of 3 hops verified, and "An unverified hop bears one of your names. It may be forged."

   The false warning and "Not timed" also come from `Subject: Payment received: (INV-2041)`, from `Subject: Payment received: from Acme`, and from `Received: 10 pallets` in an invoice's body. With the first of those subjects in a ticket's text above the headers, no hop is verified.

4. **"Real delay in transit" counts the same half hour twice.** Mark nothing. Set hop 2 to 13:00:00 and hop 3 to 09:00:00, and add this at the top: `Received: from box.ours.example ([10.0.0.5]) by store.ours.example; 10:30:00`.

   *Right:* 30m. By README.md's rule, the real parts of the first and last waits are the same stretch, from 10:00 to 10:30.

   *Seen:* "Real delay in transit 1h", beside "Overall 30m".

5. **The verdict points at the sender alone, though the wait ended when the chosen service accepted the message.** Choose only Google Workspace, and use this paste, whose sender adds no Received line of its own:

       Received: by 2002:a05:7300::1 with SMTP id m4; 10:00:01
       Received: from out.sender.example (out.sender.example. [93.184.216.34]) by mx.google.com; 10:00:00
       Date: 01:00:00
       From: a@b.example

   *Right:* the verdict names Google Workspace. README.md says that it does "if the wait ended when it accepted the message", and Google may have turned away earlier tries.

   *Seen:* "It waited 9h between the sender and mx.google.com. It may have sat in the sender's outbox, or the sender's clock may be wrong."

### For the owner to decide

I saw each of these too. They follow a stated rule or limit, or may be deliberate, but each could mislead a technician. README.md doesn't warn of the first six.

- **Enter can save a server that she didn't type.** It picks the first suggestion that contains her text. Typing `93.184.216.3` saved a stranger's `93.184.216.34`, which verified his forged hop and removed the warning. Typing `ours.example` saved `yours.example`.
- **Every hop after the border counts as hers.** Mark only sender.example, as for mail that she sent, and put nine hours between the recipient's two servers. That's "after it reached your servers", or "On your own servers" if another delay is longer.
- **The domain that's offered may be shared.** After a last hop of inbound-smtp.us-east-1.amazonaws.com, the page offers "Mark amazonaws.com as mine". A line forged on a rented EC2 machine is then verified.
- **Two messages can read as one.** A paste into the field that has no From is added to what's there. Two prompt messages' Received lines, pasted in turn, gave "It waited 8h 59m 58s".
- **A Date with no zone still allows "No delay",** even one that's three days early. So does a Date that a stray blank line has cut off, and then nothing mentions it.
- **The report lacks the page's warning** that an unverified hop bears one of her names.
- **A forged hop is verified** if the gateway got it from a private address, or from a 6to4 spelling of one such as `2002:c0a8:101::1`. It is too behind `from [10.0.0.1] by mx.ours.example (client 93.184.216.34)`, behind a rewrap that begins a line with `ip:93.184.216.34`, and where mail reaches a service's inner hop without an entrance.
- **A sender can invent a delay on her servers.** If her gateway writes no time, a first header of `X+A: ; 01:00:00` gives nine hours between verified hops. If it does write one, its line is shaded, but the headline still puts nine hours between her two servers.
- **One fast clock can hide a delay, or make one.** Hops at 10:00, 13:00, 10:00 and 12:58 give "Clocks differ" and no real delay, though with 12:50 last they give a delay of 2h 50m. Hops at 10:00, 13:00 and 09:54 give "It waited 3h", with −6m overall.
- **A wrong Date cancels a delay before her gateway.** With hop 1 at 01:00:00 and the Date at 10:00:00, the nine hours are "Probably a clock".
- **A slow clock on her gateway reads as a delay,** with a sentence that says to check it. China's `CST` gave a delay of 14h, with only the ladder's hint about time zones.
- **A short domain under a country's code gives a false mismatch.** From smtp.web.de to mout.web.de is "A hop may be missing, renamed or forged."
- **A one-word name hides a mismatch.** A forged `by mailbox`, followed by `from mailbox (vps.evil.example [93.184.216.34])`, shows none. The hop does stay shaded.

## 8 January 2027, second review, at defac81

I used the built page in Chromium, and looked where the review above didn't. I tried about 70 styles of Received line, including local filters' and delivery agents', and subjects in eight character sets. I dropped files with other line ends and encodings, an mbox, two files at once, and forwards on either side of 1 MB. I also tried dragged text, printing, dark mode, high contrast, odd and repeated marks, several Undos in a row, and damaged or full storage. All the headers were made up, and the servers' styles are from memory.

I found no panic in 7,384 random edits of five messages, and no new way to get a stranger's line verified. The code hasn't changed since the review above, so its bugs are still open.

### Bugs, worst first

Each starts from the same paste as the bugs above, with ours.example marked, and writes times in the same way.

1. **A folded field with a line of only a space ends the headers, and nine hours become "No delay".** Add these four lines at the end, with one space in place of `␣`. Then add an empty line and a body, and drop it as an .eml file.

       X-Ham-Report: Not spam.
       ␣
        Content preview: hello
       Date: 01:00:00

   *Right:* "It waited 9h between the sender and out.sender.example", as it says without the `␣` line. Only an empty line ends a message's headers. RFC 5322 has readers accept a line of white space inside a field (sections 4 and 4.2), and spam filters' reports can have one. Unlike the stray blank line in the review above, this is the message just as it was delivered.

   *Seen:* "The headers show no delay", with no Date and no warning. With that field pasted straight after the top line instead, there's one hop, "Not timed", and "2 Received lines were left out".

2. **A file's Received lines past its first megabyte are dropped with no warning.** Make a forward from bob@ours.example, with two prompt hops of its own. Its first part is a picture, as 14,000 lines of 76 letters. Its second is the paste as `message/rfc822`, with hop 1 at 01:00:00. Drop that file, which is 1.08 MB.

   *Right:* "Not timed" and "3 Received lines were left out". That's what the page says when the same text is pasted, or when the file's picture has 12,000 lines. README.md says that the page warns of lines left out, and gives no limit for files.

   *Seen:* "The headers show no delay", about Bob's forward. Nothing says that the file was cut short, and the late message isn't in the field.

3. **A local step in OpenSMTPD's style makes her own gateway "perhaps forged".** Replace the top line with `Received: from localhost (mx.ours.example [local]) by mx.ours.example (OpenSMTPD) with ESMTPA id 1; 19:00:02`.

   *Right:* 2 of 3 hops verified, and "That was after it reached your servers", as with `from localhost (localhost)`. By README.md, a hop with no address vouches if its greeting is `localhost`, "with nothing beside it but a note that the connection was local".

   *Seen:* 1 of 3 verified, and "An unverified hop bears one of your names. It may be forged." The nine hours on her own machine are put before the border: "That wait ended when your server accepted it. Its log will show whether it turned away earlier tries." Marking localhost and 127.0.0.1 too changes nothing.

4. **The printed page lacks the warning that lines were left out.** Set hop 1 to 01:00:00 and hop 3 to 10:05:01, and put an empty line above hop 1's. Then view the page with its print styles.

   *Right:* "1 Received line was left out", as on the screen and in the report. README.md says that the page warns of such lines, and means it to be printed. The missing line is the one that shows a wait of nine hours.

   *Seen:* "It waited 5m between mx.ours.example and box.ours.example. That was after it reached your servers", with "Overall 5m" and "Verified hops 2 of 2". Nothing says that a line is missing.

5. **Headers that are pasted into "Your servers" can be saved.** Paste the three Received lines there, with a tab after each `Received:`, or a no-break space as text from a web page may have. Then reload.

   *Right:* nothing is saved, as happens with a plain space. README.md says that "the headers are never sent or saved".

   *Seen:* every name, address and time in them is in the browser's storage, as entries in her list, with no warning. So were the address and the subject from `From:⇥boss@a.example` and `Subject:⇥Layoffs, Friday`, where `⇥` is a tab.

### For the owner to decide

I saw each of these too. They follow a stated rule or limit, or may be deliberate, but each could mislead a technician.

- **The page can offer the sender's domain as hers.** Mark nothing, and rename her two servers `gateway` and `mailbox`. The button reads "Mark sender.example as mine", and pressing it verifies all three hops.
- **qmail-scanner's line leads her to mark a stranger.** With a top line of `from 93.184.216.34 by mx.ours.example (envelope-from <a@sender.example>, uid 89) with qmail-scanner-2.08`, her gateway "may be forged". The cure that's offered is "I know that 93.184.216.34 is mine", which is the sender's address.
- **Exim's local step reads as a forgery.** A top line of `from mail by mx.ours.example with spam-scanned`, where `mail` is a user, shades her gateway and gives "A hop may be missing, renamed or forged". A delay in her filter is then put before the border.
- **A delay inside Google can be sent to the sender.** Choose Google Workspace, and let the message pass mx.google.com, `2002:a05:6214::2`, and nine hours later mx.google.com again, from mail-sor-f69.google.com, as a group's mail may. The verdict says "Ask the sender whether earlier tries were turned away", and Google's two names are a mismatch.
- **A whole message that's dragged into the field as text is added to what's there,** though pasting it replaces that. Two prompt messages gave "It waited 8h 59m 58s".
- **Marking a private range raises false alarms.** With 10.0.0.0/8 marked, a sender's honest `by out.sender.example (10.1.1.1)` "bears one of your names. It may be forged."
- **Courier's times can't be read,** since it writes `id 0000000000012345.000000005F5E1000.00001234` after them. With that on her gateway, nine hours on her own servers are "between out.sender.example and box.ours.example".
- **A qmail gateway that writes `by 0`** is shaded, and gives the mismatch "0 had it".
- **Some mistaken marks aren't pointed out.** `O365`, `Gmail`, `10.0.0.x`, `'ours.example'` and a name that ends in a zero-width space are all accepted as names.
- **A mark that can't be saved looks saved.** With the browser's storage full, it takes effect, but isn't stored, and nothing says so.
