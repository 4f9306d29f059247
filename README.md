# Cabin Satellite Mailbox
A UDP mailbox for a cabin that pays for every byte of its satellite link. Family and forecast services leave messages, each with an importance, an expiry and perhaps a short version. The cabin calls with a byte budget, and the server solves a knapsack problem to choose what to send. It chooses again after every burst, as losses eat the budget, and keeps whatever isn't confirmed for another session.

## Running it
`stet release` builds three programs: the server out/main, and the clients out/leave and out/cabin. Each has `--help`. If a client is given an option twice, even with the same value, it names the option and exits with 2, sending nothing. The server takes the last of a repeated option.

    export CABIN_KEY=$(openssl rand -hex 16) SENDER_KEY=$(openssl rand -hex 16)
    SENDER_KEYS=mum:$SENDER_KEY out/main --listen 127.0.0.1:7400 --data data &

    seq 1000 | out/leave --server 127.0.0.1:7400 --from mum --keep 72h --short 'All well'
    echo 'Gale from the north' |
      out/leave --server 127.0.0.1:7400 --from mum --keep 12h --topic wind --importance 80

    out/cabin --server 127.0.0.1:7400 --inbox inbox --budget 500
    out/cabin --server 127.0.0.1:7400 --inbox inbox --budget 5000

The first call saves the forecast and the letter's short version, prints their files' names, and ends with `highest importance waiting: 10` and `1 message still waiting`. The second brings the whole letter.

SENDER_KEYS has a `name:key` for each sender, with commas between. A message may have 16,000 bytes, and so may its short version. Both are passed on byte for byte, in any encoding. A message with a `--topic` is a forecast. On a very slow link, raise the cabin's `--wait`, or it will pay for repeats of parts that were only late. Datagrams are authenticated, but **not encrypted**.

PROTOCOL.md describes the datagrams, and NOTES.md the rules.

## Limits to know
- **A full mailbox or quota refuses even the most important message.** Nothing is evicted for it. The mailbox holds 1,000 messages, and 250 from each sender.
- **A short version doesn't go first.** If the full version is chosen, a loss or a cut link can leave you with neither version until a later call.
- **Expiry trusts the server's clock, even when that jumps.** A jump ahead can drop mail for good. After a jump back, a message that had expired but wasn't yet dropped can be sent.
- **An inbox serves one mailbox.** A call to another mailbox drops the parts that the cabin holds from the first.
- **A forecast that's left again is paid for again,** even if it says just the same.

## Calling for important mail only
`--min-importance N`, from 1 to 100, has the mailbox choose as though the messages below N weren't there, for this call only. It picks neither version of them, and what the others can't use of the budget isn't spent. A message of exactly N qualifies, and both of its versions go by the importance that its sender gave.

    out/cabin --server 127.0.0.1:7400 --inbox inbox --budget 1000 --min-importance 50
    1799306539306539723-met-storm.full
    highest importance waiting: 10
    12 messages still waiting

The closing lines speak of all that's waiting, so they show what you passed over. It's no error if nothing qualifies. The call still confirms what the cabin owes, and the cabin keeps any parts that it has of the lesser mail. A minimum above 1 adds 2 bytes to each poll.

With `--list`, the list ends before the first message that's below N. With `--get`, **the full version of a message that you name comes even if it's below N**. The minimum applies to the rest of the call, including that message's short version.

## Choosing what to fetch
`--list N`, from 1 to 1000, makes a call that brings no mail, and prints up to N waiting messages. The most important is first, and ties go to the lower id.

    out/cabin --server 127.0.0.1:7400 --inbox inbox --budget 500 --list 10
    1799306539306539723 met-storm importance=100 needs=954 expires=2027-01-09T12:00:00Z

`needs` is the smallest budget that would finish the full version by `--get`, if nothing is lost, and it allows for the parts that the cabin holds. The list comes out of the budget. An entry costs 20 bytes and its `met-storm`, and each datagram of up to 512 bytes of them costs 39 more over IPv4. If the budget or the link runs out, you get the start of the list. A message that's left during the call may be missed.

`--get ID,ID` names up to ten messages, for this call only. Their full versions go before all other mail, in your order, and start even if they can't finish. So any message can arrive by calls of 700 bytes. The rest of the budget goes to the most valuable mail, as usual.

    out/cabin --server 127.0.0.1:7400 --inbox inbox --budget 700 --get 1799306539306539723
    1799306539306539723: 1 of 2 parts

An id that isn't in the mailbox gets the line `ID: gone`, if the budget has room to say so, and that's no error.

The cabin keeps an unfinished message's parts through any number of calls. Once the message has left the mailbox, the next call with 47 bytes to spare drops them, or 67 over IPv6. Until then each such version adds 13 bytes to every poll. Past about 100 of them IP has to fragment a poll, and the server can't read one with over 3,000. Removing `.collector.json` clears them, at the cost of those parts.

## If a post is refused
A *post* is what one run of `leave` sends. The mailbox saves a refusal before it tells the sender, and then refuses every copy of that post, even after a restart. Running `leave` again makes a new post, which is judged afresh. These limits are left:

- **A restore or a wipe forgets the refusals since the backup,** and the earlier programs saved none. A copy of such a post is judged afresh.
- **The mailbox remembers 100,000 refusals for each sender.** To make room for another, it forgets those whose posts have expired, and a copy of one could then be stored if the server's clock goes back. If none has expired, a post that it would refuse gets no answer, so `leave` says that it may or may not be stored. Other posts are still stored.
- **A stored post is forgotten once it has expired and its sender leaves another.** A copy of it is then told that it has expired, although the post was stored, and may have replaced a forecast. `leave` can only meet that if its post expires during its ten seconds of tries.

## If the cabin is shut out
The server ignores a call whose session number is lower than its last. The cabin takes its numbers from its clock and from `.collector.json` in the inbox, so it falls behind if it once called with its clock ahead, and then loses that file. Every call then gets no reply at all, and the error gives its session's number. No mail is lost by that, though it still expires.

1. Check the link and the key, since those faults look the same.
2. Have someone restart the server. It prints `last session N` as it starts, and an earlier start's line may be out of date.
3. Call once with `--session` and N + 1. Later calls go on from there, without the option.

**If nobody can read that line for you,** search upward. Add 32,000,000, which is about a year, to the number in the error, and call with that. While there's no reply, double the step and call again, up to the highest number allowed, which is 4,200,000,000. That takes at most eight calls, and the server sends nothing for one that it ignores. Write down the number that works.

Don't start at the highest number, since the server's never comes down. Once its last session is 4,200,000,000 or more, a cabin that loses its record again has to call with the highest, and then keep calling, as each call counts one higher. If that's too far to go, only a restore or a wipe is left.

## If the cabin's record is damaged
`.collector.json` has a checksum. If even one bit of it has changed, the cabin gives its path and exits with 1, without sending anything or changing the file. Removing it loses no mail, though some may be paid for again.

**An earlier program's record has no checksum until this cabin has saved it,** which it does as a call begins. Damage from before then may go unseen, and change a message that's partly held. If you doubt such a record, or calls fail with `a message has no heading`, remove it.

## Restoring or wiping the mailbox
Stop the server, replace or remove its data folder, and start it again. You needn't wait, or touch the inbox: a new message gets an id that no earlier one had, so the cabin's confirmations and parts aren't taken for its. These limits are left:

- **A restore brings back what was in the backup,** such as a letter since delivered, which may be paid for again, or a forecast since replaced, which may be sent.
- **The mailbox forgets all that came after the backup,** or everything if it's wiped. Mail from that time is lost unless the cabin has it. A post that's still being repeated is stored again, and a forecast that's older than a forgotten one is accepted.
- **That includes the sessions,** so a copy of an old poll is answered again. Let a call end before you restore, or it may get its budget a second time, and spend it on letters that it already has.
- **Ids rely on the server's clock.** If that goes back, an id can be repeated by a post that arrives at the very millisecond of a forgotten one. If the clock has gone back by over 11 days, or a rush of a million posts has put the ids that far ahead of it, so can one that arrives an exact multiple of 10^9 ms from a forgotten one. The new message could then be deleted unsent, or joined to the old one.
- **Ids of ten digits are from the earlier programs,** whose restores could give one to two messages. Those two still can't be told apart.

Mailboxes and inboxes from all earlier programs open with their mail and their parts, but the datagrams differ, so update all three programs together. Going back takes a backup of both folders from before the update.

## What's proved
In a call, the cabin sends *polls*, and the server answers each with a *burst* of replies. A message travels in *parts*, and a reply called a *done* ends the call. The rules' numbers are those in NOTES.md.

- **The budget (rule 1).** A session's replies never add up to more than the budget in its first poll, or in the poll that they answer. Headers and repeats count. A burst is sent at most once, and only after its cost is saved. A poll that's repeated, out of date or gives a smaller budget than its session's gets nothing and changes nothing. No session is refunded or reopened.
- **Leaving mail.** A post that's accepted is stored with all that it says, unless it's taken for a copy of an earlier one. Telling a copy from a new post is only tested. The sender is told that it's stored only once it's on disk, and its id never comes to stand for another message. A readable post is refused only if it's a copy of a refused one, if it has expired, if it's a forecast from the future or older than its topic's newest while that counts, or if a quota or the ids have run out.
- **Refused posts (rule 7).** A refusal changes no message or topic, and the sender is told of it only once it's on disk. While it's remembered, a copy of that post is refused too, and no change to the mailbox stores it. Only a post from a sender who has 100,000 refusals can make the mailbox forget any.
- **Keeping mail (rule 2).** Until it expires, a message stays until the cabin confirms its full version or a newer forecast replaces it. Confirming the full version removes it, and confirming the short one leaves the full one as it was.
- **Whole messages (rules 2 and 8).** Each part has the right bytes of the right version, and polls and replies are read as they were written. Whatever the order of the parts, and with any repeats, the cabin puts together the whole version or nothing. It confirms only what it has put together and saved. It saves its record of what has arrived before it waits for more, and never saves a message over a file that it finds says something else.
- **Ids across a restore (part of rules 2 and 8).** A new message can get a forgotten one's id only in the two cases under "Ids rely on the server's clock", above. It never gets an id of the earlier programs, unless the clock reads before 1970-01-01T00:00:05Z.
- **Forecasts (rule 3).** The mailbox holds only the newest forecast that it has accepted on each of a sender's topics. One that's dated over five minutes ahead of the server's clock doesn't count as newer, and only then can an older one replace it. So one that a wrong clock let in can't close its topic for longer than that. Just before it sends a part or a list entry, the server checks that the message is still there and hasn't expired.
- **The best use of the budget (rule 4).** For each burst, the server picks versions of the messages that meet the minimum. They fit what's left of the budget, with room for a done, and no other choice that fits is worth more, by PROTOCOL.md's costs and worths. The burst has only parts of those versions that the poll doesn't list as held, and finishes the more valuable before it starts the less. This holds in an ordinary call, and with `--get` once the named messages leave nothing to send.
- **Ending a call.** The server ends a call only when these rules leave it nothing to send. While a done fits, it has an answer for every poll, apart from those that get nothing under "The budget". A done gives the number of messages in the mailbox and their highest importance, whatever the minimum.
- **The minimum (rule 4).** No part of a message that's below the poll's minimum is sent, except of a full version that the poll names. No list shows such a message. A minimum of 1 leaves out no message, and adds no byte to a poll.
- **Named messages (rule 5).** While a missing part of a named message fits, with room for a done, only such parts are sent, whatever their importance. They go in the order of the names and then of the parts, passing over only those that don't fit. Next the server says which named ids are gone, as far as that fits, and only then sends other mail.
- **Lists.** A poll for a list gets no mail. Its entries carry on from the cabin's last, in order and without a gap, up to the number that it asks for. They stop short only where the next wouldn't fit or is below the minimum. Each has its message's id, sender, topic, importance and expiry, and `needs` is the cost of the missing parts and a done. The cabin never takes an entry twice or out of order.
- **Keeping parts (rule 9).** The cabin's record loses a part only when its version is whole, or the server says that the message is gone. The server says that only of a message that isn't in the mailbox. If the poll lists parts of such a message, the server says so before it ends the call, if that fits.
- **Keys (part of rule 6).** The server takes a poll only if it was sealed with the cabin's key, and a post only if it was sealed with that of the sender whom it names. Anything else changes nothing and gets no answer.

Where these proofs stop:

- **The server's rules are about the polls that it gets.** That the cabin puts your `--budget` and your other options into them is only tested, and so is what a whole call brings.
- **A copy of a datagram is as well sealed as the original.** Someone who sees a poll may get its burst. It isn't proved that a seal is hard to forge.
- **A restore or a wipe is outside them,** except for the rule on ids across a restore. The rules that an id stands for one message and that only the newest forecast is kept are proved of a mailbox that began empty. Those two, and the ones on refunds and on storing a refused post, are also checked on every change as the server runs.
- **They trust Stet's store and `io.save`** to keep what's saved.

src/burst_rules.stet has the exact rules for a burst.

## What's only tested
- That the budget, the mail and the refusals outlast crashes, power cuts and simultaneous requests.
- That those ids do keep new mail safe and whole through restores and wipes, from the post to the file, and that the earlier programs' folders open.
- That the server prints its last session, and that a cabin which is given the next number gets in.
- That the server gives the proved code the right keys and the right time, tells IPv4 from IPv6, and does send each answer.
- That the budget which a list gives brings a message that's named first, and one byte less doesn't (part of rule 5).
- That a whole call without a minimum brings the same mail as before, ties included, for the same bytes.
- That a whole list is printed in order, without gaps or repeats, over a bad link, and that the cabin does drop the parts of a message that's gone.
- How long a burst is, that no part is in it twice, and how ties are broken.
- That mail does arrive, and only once, over a link that loses, repeats and delays datagrams.
- How a post and its outcome are written and read, that a post is remembered until it expires so that a copy isn't stored again, that a different post isn't taken for a copy, that a post over a quota or from the future is refused, and which refusals are forgotten past 100,000.
- That both clients refuse an option that's given twice.
- That `leave` puts just the sender's bytes in its post (part of rule 8).
- The rest of `leave`, and of the cabin's client: how it reads `--budget`, `--get`, `--list` and `--min-importance` and puts them in its polls, the lines that it prints, how it numbers its sessions, which replies it takes, how it lists the parts that it holds, how it names its files, that it stops at a damaged record (part of rule 8), and that it writes and reads back all of its record of what has arrived.

With a full mailbox of the largest messages, a poll took 0.04 s for a budget of 1 MB. With no real limit on the budget it took 0.4 s, and the server used 220 MB, or 260 MB with a minimum that every message met. A list of all 1,000 took under a second, in 46 round trips.
