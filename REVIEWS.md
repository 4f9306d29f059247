# Reviews

## 2027-01-07, of 68d77db
I found one bug. It takes someone who can see a sender's link, and a post that was refused.

### Bug: a stranger can leave a refused post, and it replaces a good forecast
**Input.** On a new mailbox, with a relay that keeps a copy of the first datagram:

1. Met leaves `Calm` with `--topic wind --keep 12h`, and an `--issued` that's 5 minutes and 5 seconds ahead. It's told `refused: "the forecast was issued in the future"`.
2. Met leaves `Gale` on the same topic, at importance 100 and with no `--issued`. It's told `stored as …`.
3. Six seconds later the copy from step 1 is sent to the server, unchanged, from another socket. That needs no key.
4. Met leaves `Gale again` on the same topic, and the cabin calls with 1,000 bytes.

**The right answer.** The cabin gets met's gale warning, and never `Calm`. NOTES.md says that a post that's refused supersedes nothing. Rule 6 says that nobody without a sender's key can leave mail, and its one exception is for copies of polls.

**What it did.** It stored the copy and deleted `Gale` unsent. It refused `Gale again` with `there's a newer forecast on that topic`. The cabin saved only `Calm`, and printed `0 messages still waiting`. Nobody was told that `Gale` was lost.

A letter that was refused for lack of room is stored in the same way, if a copy of it is sent once the cabin has made room.

### For the owner to decide
All but the last are limits that README.md or NOTES.md already gives. I saw each one happen.

- **Should an urgent message be refused because lesser mail fills the mailbox?** With 1,000 letters of importance 1 waiting, or 250 from the same sender, a storm warning of 100 gets `the mailbox has no room for it`. That's easier to reach now, since calls with `--min-importance` never clear the lesser mail, and `--keep` may be years.
- **Should `--get` bring a message that's below the minimum?** It does, as the question in NOTES.md says. A named letter of importance 10 came whole with `--min-importance 50`.
- **Should a call with a minimum pay to hear about lesser mail?** One in which nothing qualified was sent 89 bytes and not 42, to be told that a partly held forecast of importance 1 had left.
- **Should the cabin warn that its polls have grown too large?** With 112 messages partly held, a poll has 1,477 bytes. Through a relay that drops what IP would have to fragment, a call then got no reply, and the error pointed to the link, the budget, the key and `--session`. With `--get` that starts at 111.
- **May a restore send a forecast that was replaced?** The cabin had `Gale`, and after a restore it paid for the older `Calm` too, with no warning. A copy of a poll from after the backup was also answered again.
- **Should a mistyped `--session` be for ever?** After `--session 4200000000`, three more calls and a lost `.collector.json`, three calls failed before one got in. Each call that's made before the loss adds another.
- **Should an option that's given twice be refused?** `--get A --get B` names only B, and says nothing of A. With 101 bytes it brought B and left A waiting. The last `--min-importance` wins in the same way.

### What I tried, and found right
- **2,520 random calls** through the built programs, checked against a separate model. They mixed budgets, minimums, lists, named messages, short versions and forecasts. Two in five lost, repeated and delayed datagrams, and some of those had the cabin or the server killed. No bill was over its budget, no file was wrong, no part or message was lost, and nothing came that was superseded, or unnamed and below the minimum. Without loss, ordinary calls brought the best worth, and `needs` was the exact bill.
- **Edges:** messages of 0, 1, 16,000 and 16,001 bytes, bytes that aren't text, the longest names, expiries past the year 9999, expiry between two calls for the same message, odd values of the options, IPv6, and IPv4 on an IPv6 socket.
- **Strangers and races:** junk of 0 to 65,507 bytes, 40 copies of a post at once, 60 forecasts at once and out of order, three cabins on one inbox, and two servers on one folder.
- **Files:** each of the store's files cut short, the data folder replaced while in use, a restore after a cut call, and an inbox and its record reached through links. Each either worked or gave an error.
- **The largest mailbox,** 1,000 messages of 16,000 bytes: a call of 1 MB took 25 s, and fetching all 16 MB took 3 minutes, on a busy machine. That's about 45 ms for each of 4,000 polls, which a satellite's round trips would dwarf, so I don't count it as a bug.

I didn't try a full disk, a power cut or a change of the server's clock.
