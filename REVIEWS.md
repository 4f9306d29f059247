# Reviews

## 2027-01-07, of 68d77db
I found one bug. It takes someone who can see a sender's link, and a post that was refused.

### Bug: a stranger can leave a refused post, and it replaces a good forecast
**Input.** On a new mailbox, with a relay that keeps a copy of the first datagram:

1. Met leaves `Calm` with `--topic wind --keep 12h`, and an `--issued` that's 5 minutes and 5 seconds ahead. It's told `refused: "the forecast was issued in the future"`.
2. Met leaves `Gale` on the same topic, at importance 100 and with no `--issued`. It's told `stored as …`.
3. Six seconds later the copy from step 1 is sent to the server, unchanged, from another socket. That needs no key.
4. Met leaves `Gale again` on the same topic, and the cabin calls with 1,000 bytes.

**The right answer.** The cabin gets met's gale warning, and never `Calm`. NOTES.md says that a post that's refused supersedes nothing. Rule 6 says that nobody without a sender's key can leave mail, and its one exception is for copies of polls.

**What it did.** It stored the copy and deleted `Gale` unsent. It refused `Gale again` with `there's a newer forecast on that topic`. The cabin saved only `Calm`, and printed `0 messages still waiting`. Nobody was told that `Gale` was lost.

A letter that was refused for lack of room is stored in the same way, if a copy of it is sent once the cabin has made room.

### For the owner to decide
All but the last are limits that README.md or NOTES.md already gives. I saw each one happen.

- **Should an urgent message be refused because lesser mail fills the mailbox?** With 1,000 letters of importance 1 waiting, or 250 from the same sender, a storm warning of 100 gets `the mailbox has no room for it`. That's easier to reach now, since calls with `--min-importance` never clear the lesser mail, and `--keep` may be years.
- **Should `--get` bring a message that's below the minimum?** It does, as the question in NOTES.md says. A named letter of importance 10 came whole with `--min-importance 50`.
- **Should a call with a minimum pay to hear about lesser mail?** One in which nothing qualified was sent 89 bytes and not 42, to be told that a partly held forecast of importance 1 had left.
- **Should the cabin warn that its polls have grown too large?** With 112 messages partly held, a poll has 1,477 bytes. Through a relay that drops what IP would have to fragment, a call then got no reply, and the error pointed to the link, the budget, the key and `--session`. With `--get` that starts at 111.
- **May a restore send a forecast that was replaced?** The cabin had `Gale`, and after a restore it paid for the older `Calm` too, with no warning. A copy of a poll from after the backup was also answered again.
- **Should a mistyped `--session` be for ever?** After `--session 4200000000`, three more calls and a lost `.collector.json`, three calls failed before one got in. Each call that's made before the loss adds another.
- **Should an option that's given twice be refused?** `--get A --get B` names only B, and says nothing of A. With 101 bytes it brought B and left A waiting. The last `--min-importance` wins in the same way.

### What I tried, and found right
- **2,520 random calls** through the built programs, checked against a separate model. They mixed budgets, minimums, lists, named messages, short versions and forecasts. Two in five lost, repeated and delayed datagrams, and some of those had the cabin or the server killed. No bill was over its budget, no file was wrong, no part or message was lost, and nothing came that was superseded, or unnamed and below the minimum. Without loss, ordinary calls brought the best worth, and `needs` was the exact bill.
- **Edges:** messages of 0, 1, 16,000 and 16,001 bytes, bytes that aren't text, the longest names, expiries past the year 9999, expiry between two calls for the same message, odd values of the options, IPv6, and IPv4 on an IPv6 socket.
- **Strangers and races:** junk of 0 to 65,507 bytes, 40 copies of a post at once, 60 forecasts at once and out of order, three cabins on one inbox, and two servers on one folder.
- **Files:** each of the store's files cut short, the data folder replaced while in use, a restore after a cut call, and an inbox and its record reached through links. Each either worked or gave an error.
- **The largest mailbox,** 1,000 messages of 16,000 bytes: a call of 1 MB took 25 s, and fetching all 16 MB took 3 minutes, on a busy machine. That's about 45 ms for each of 4,000 polls, which a satellite's round trips would dwarf, so I don't count it as a bug.

I didn't try a full disk, a power cut or a change of the server's clock.

## 2027-01-07, second review, of 7a69055
The code is the same as in the review above, and I looked where that one didn't. I found two more bugs. Its bug is still there, and turns out not to need a stranger.

### Bug: one wrong bit in the cabin's record changes a letter, and the good copy is deleted
**Input.** On a new mailbox and inbox:

1. Mum leaves `Take 10 mg a day. ` followed by 1,000 of `x`.
2. The cabin calls with `--get ID --budget 650`, and prints `ID: 1 of 2 parts`.
3. One bit of `.collector.json` changes, as it might on a worn memory card. `bXVtClRha2UgMTAg` becomes `bXVtClRha2UgOTAg`.
4. The cabin calls with 2,000 bytes.

**The right answer.** The cabin names the damaged record and exits with 1, without sending anything. README.md says so of any damaged record, and rule 8 says that a saved file is the message, whole.

**What it did.** It saved `Take 90 mg a day. …`, confirmed it, printed `0 messages still waiting` and exited with 0. `--get ID` then said `ID: gone`. Of 300 such records, each with one bit changed at random, 146 gave a wrong letter with no warning, and 134 were named as damaged.

If `bXVtCl` becomes `bXVtGl` instead, each call is sent 621 bytes and fails with `a message has no heading`, which doesn't name the record. Three calls in a row did that, and saved none of the other mail that was waiting.

### Bug: `--short` changes bytes that aren't UTF-8
**Input.** A sender whose text is in Latin-1 gives `--short $'Gale, -5\xb0C'`, where `b0` is a degree sign, with a full message of 900 bytes or so. The cabin calls with 130 bytes.

**The right answer.** The `.short` file has the sender's ten bytes, by rule 8, or else `leave` refuses the option. The same bytes in the full message arrive unchanged.

**What it did.** `leave` said `stored as …`, and the file had `f4 8f ba b0` in place of `b0`. So the sign is lost, and the cabin pays for four bytes in place of one. UTF-8 that's cut inside a character, as by `head -c`, is changed in the same way.

### The earlier bug needs no stranger
Met leaves `Gale` on a topic. It then leaves `Calm` there, with an `--issued` that's 5 minutes and 2 seconds ahead, over a link that delays replies by 2.5 s. `leave` printed `refused: "the forecast was issued in the future"` and exited with 1. But its own second try had been stored, and the cabin got only `Calm`. A post that's refused should supersede nothing.

### For the owner to decide
I saw each of these happen. Those on clocks were in a simulation of the real programs.

- **Should a warning's short version go first?** A warning of 800 bytes with a short version, a budget of 1,000 and one lost part brought neither version. The call was sent 954 bytes, and exited with 0. With a warning of 16,000 bytes and a link that went off after 24 of its 32 parts, there was also nothing to read.
- **Should a wrong clock close a topic?** Met left a forecast while its clock and the server's were a year ahead, as they would be on one machine. Once they were put right, each gale warning on that topic got `there's a newer forecast on that topic`, even 30 days later. The cabin was sent the stale one.
- **Should the server trust a clock that jumps?** One call while it was three days ahead deleted a letter that was to be kept for two, and printed `0 messages still waiting`. After a restart with it three days behind, a forecast that had expired was sent, and a new one was refused as from the future.
- **Should the record be tied to one mailbox?** One call to another mailbox with the same key dropped five parts of a letter that was still waiting in the first, without a word. Its `needs` went from 2,741 back to 5,556.
- **Should a forecast that's left again unchanged be paid for again?** The same text, topic and `--issued`, left twice, was sent twice. It also counted as fresh for `--keep 12h` although it was issued three days before.
- **Should copies of a refused post be able to shut the cabin out?** With 990 of the largest messages waiting, 2,000 copies a second of one refused post of 40 bytes left a call with no reply at all. That needs no key. Copies of a stored post did no harm at that rate, and nor did refused ones when the messages were of 500 bytes.

### What I tried, and found right
- **Updates:** a mailbox and an inbox from each of five earlier versions, after a cut call, with the server stopped or killed. All the mail arrived, held parts weren't paid for again, and old posts and topics were remembered.
- **Full disks and power cuts:** a limit on file size at either end, and in simulation full disks, failed syncs and about 830 runs of faults in a call with `--get` and a minimum. No mail was lost, and no bill in those runs was over its budget. While the server can't write at all, the cabin gets no mail, and its error points to other causes.
- **The server's files,** with one bit changed, 100 times. It either exited with 4 or delivered all the mail unchanged.
- **Slow links:** replies that took up to six times `--wait` cost repeats, as README.md warns, but stayed in the budget. With the default wait and a fifth of the datagrams lost, 16,000 bytes took 50 s.
- **A large record,** with 31 of 32 parts of 100 messages. Finishing them all took half a second.
- **Odd input:** many forms of `--keep`, `--issued`, `--budget`, `--wait` and `--inbox`, and host names. `leave` refuses 1 GB of input, though it uses 2 GB of memory first.

I didn't try a disk that was really full, or a server with several addresses. As the issue asked, I didn't check README.md's "What's proved" again.
