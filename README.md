# Cabin Satellite Mailbox
This is a mailbox for an off-grid cabin that pays for every byte of its satellite link. Family and forecast services leave messages, each with an importance, an expiry and perhaps a short version. The cabin calls with a budget in bytes, and the server sends the most valuable mail that fits. Lost datagrams are repeated out of the same budget, and whatever the cabin hasn't confirmed waits for another call.

## Running it
There are three programs: the server `out/main`, the senders' client `out/leave`, and the cabin's client `out/cabin`. These commands build them, leave a letter and a forecast, and make two calls.

    stet release
    export CABIN_KEY=$(openssl rand -hex 16) SENDER_KEY=$(openssl rand -hex 16)
    SENDER_KEYS=mum:$SENDER_KEY out/main --listen 127.0.0.1:7400 --data data &

    seq 1000 | out/leave --server 127.0.0.1:7400 --from mum --keep 72h --short 'All well'
    echo 'Gale from the north' |
      out/leave --server 127.0.0.1:7400 --from mum --keep 12h --topic wind --importance 80

    out/cabin --server 127.0.0.1:7400 --inbox inbox --budget 500
    out/cabin --server 127.0.0.1:7400 --inbox inbox --budget 5000
    kill $!

The first call has room for the forecast and the letter's short version, and the second brings the whole letter. They print the names of the files that they save in `inbox`. Your ids will differ.

    1799306540306540112-mum-wind.full
    1799306539306539723-mum.short
    highest importance waiting: 10
    1 message still waiting
    1799306539306539723-mum.full
    0 messages still waiting

SENDER_KEYS has a `name:key` for each sender, with commas between, and a key needs at least 16 bytes. A message with a `--topic` is a forecast, and replaces that sender's last one on the topic. Each program lists its options with `--help`.

## What's proved
The compiler proves these for every input.

- **You're never sent more than your budget,** counting headers and repeats. The server saves the charge before it sends anything, and a second copy of a request costs nothing.
- **The budget goes to the best mail.** The server keeps a few bytes for its closing reply. Each time that it chooses, no other choice that fits the rest is worth more, and the more valuable mail goes first. It doesn't end a call while something that you asked for would fit.
- **The server follows your request.** The messages that you name go first. It picks nothing else that's below your minimum importance. A list brings no mail, and has the right entries in order.
- **Mail is kept** until it expires, a newer forecast replaces it, or the cabin confirms its full version. Confirming the short version never deletes the full one.
- **Stale forecasts aren't sent.** The mailbox keeps only the forecast that counts as newest on each topic. Just before it sends or lists a message, it checks that the message is still there and hasn't expired.
- **The cabin puts together a whole message or nothing,** however its parts are reordered or repeated. It confirms a message only once the file is on disk, and never saves over a file that it finds says something else. It keeps a message's parts until that's whole, or the server says that it has left.
- **A sender is told the outcome only once it's on disk,** unless the message can't be read at all. A new message that's accepted is stored just as the server read it, under an id that the mailbox has never used. One is refused only for a reason that's true of it. That changes no mail, and no copy of it is stored while the refusal is remembered.
- **A datagram that wasn't sealed with the right key** changes nothing and gets no answer.

The proofs trust Stet's libraries to keep what's saved, and don't show that a seal is hard to forge. They're about a mailbox that began empty and hasn't been restored, apart from one which shows that a restore can repeat an id only in the cases under [Restoring or wiping the mailbox](#restoring-or-wiping-the-mailbox).

## What's only tested
- Mail does arrive, and only once, over a link that loses, repeats and delays datagrams. A list arrives without gaps, and the budget that it gives for a message is just enough.
- The budget, the mail and the refusals outlast crashes, power cuts and simultaneous requests.
- New mail is safe after a restore or a wipe, and folders from the versions with four-byte ids or no checksum still open. A cabin that's shut out gets back in with `--session`.
- The server tells a copy of a message from a new one, enforces its quotas, refuses a forecast from the future, and forgets the right refusals when it has too many.
- The server gives the proved code the right keys, time and kind of network, and does send each answer. How much it sends at once and how it breaks ties are only tested too.
- Both clients refuse an option that's given twice.
- `leave` sends just the sender's bytes, and the server reads them as they were sent.
- The cabin asks for the budget and the options that you gave it. It numbers its calls, takes the right replies, names its files and prints its lines correctly. It reads back its record of what has arrived, reports that to the server, and stops if the record is damaged.

## Limits
- **Datagrams are authenticated, but not encrypted.** Someone who can see the link can read the mail, and may get some at your cost by copying a request.
- **A message may have 16,000 bytes,** and so may its short version. Both are passed on byte for byte, in any encoding.
- **A full mailbox or quota refuses even the most important message,** and nothing is evicted for it. The mailbox holds 1,000 messages, and 250 from each sender.
- **A short version doesn't go first.** If the full version is chosen, a loss or a cut link can leave you with neither until a later call.
- **Expiry trusts the server's clock, even when that jumps.** A jump ahead can drop mail for good. After a jump back, a message that had expired but wasn't yet dropped can be sent.
- **An inbox serves one mailbox.** A call to another drops the parts that the cabin holds from the first.
- **A forecast that's left again is paid for again,** even if it says just the same.
- **A very slow link needs a longer `--wait`,** or the cabin pays for repeats of parts that were only late.
- **Each unfinished message adds 13 bytes to the cabin's requests.** Past about 100 of them IP has to fragment a request, and the server can't read one with over 3,000. Once a message has left the mailbox, the next call with 47 bytes to spare drops its parts, or 67 over IPv6. Removing `.collector.json` from the inbox drops them all.

With a full mailbox of the largest messages, the server answered a request in about 0.05 s for a budget of 1 MB. With no real limit on the budget it took 0.4 s, and used up to 260 MB.

## Recovery
### If the server stops
It exits with 0 after SIGTERM, 2 for a bad option or key, 3 if another server is using its data folder, 4 if the data is damaged, and 1 for any other failure. If the data is damaged, restore it as described below.

### If a message is refused
Run `leave` again, which makes a new *post* that's judged afresh. The mailbox refuses every copy of the old post, even after a restart, within these limits:

- A restore or a wipe forgets the refusals since the backup, and the servers from before refusals were saved remembered none.
- The mailbox remembers 100,000 refusals for each sender. To make room it forgets those whose posts have expired, and a copy of one could then be stored if the server's clock goes back. If none has expired, a post that it would refuse gets no answer, but other posts are still stored.
- A stored post is forgotten once it has expired and its sender leaves another. A copy is then told that it has expired, although the post was stored. `leave` can only meet that if its post expires during its ten seconds of tries.

### If the cabin is shut out
Each call has a session number, and the server ignores one that's lower than its last. The cabin falls behind if it once called with its clock ahead, and then loses `.collector.json`. Every call then gets no reply, and the error gives its number. No mail is lost by that, though it still expires.

1. Check the link and the key, since those faults look the same.
2. Have someone restart the server. It prints `last session N` as it starts, and an earlier start's line may be out of date.
3. Call once with `--session` and N + 1. Later calls go on from there, without the option.

If nobody can read that line for you, add 32,000,000, which is about a year, to the number in the error, and call with that. While there's no reply, double the step and call again, up to the highest number allowed, which is 4,200,000,000. That takes at most eight calls, and the server sends nothing for one that it ignores. Write down the number that works.

Don't start at the highest number, since the server's never comes down. From there, a cabin that loses its record again has to call with the highest and then keep calling, as each call counts one higher. If that's too far to go, only a restore or a wipe is left.

### If the cabin's record is damaged
The cabin records what has arrived in `.collector.json`, with a checksum. If even one bit has changed, it gives the path and exits with 1, without sending or changing anything. Remove the file. That loses no mail, though some may be paid for again.

A record from before there were checksums gets one when this cabin first calls. Damage from before then may go unseen, and change a message that's partly held. If you doubt such a record, or calls fail with `a message has no heading`, remove it.

### Restoring or wiping the mailbox
Stop the server, replace or remove its data folder, and start it again. You needn't wait or touch the inbox, since new messages get new ids. These limits are left:

- A restore brings back what was in the backup. A letter since delivered may be paid for again, and a forecast since replaced may be sent.
- All that came after the backup is forgotten, so mail from that time is lost unless the cabin has it. A post that's still being repeated is stored again, and a forecast that's older than a forgotten one is accepted.
- Sessions are forgotten too, so a copy of an old request is answered again. Let a call end before you restore, or it may get its budget twice.
- Ids rely on the server's clock. If that goes back, a post that arrives at the very millisecond of a forgotten one can repeat its id. So can one that arrives an exact multiple of 10^9 ms from it, if the clock has gone back by over 11 days, or a rush of a million posts has put the ids that far ahead. The new message could then be deleted unsent, or joined to the old one.
- Ids of ten digits are from the programs that had four-byte ids, whose restores could give one id to two messages. Those two still can't be told apart. No new message gets such an id, unless the clock reads before 1970-01-01T00:00:05Z.

### Updating
Every earlier version's mailbox and inbox open with their mail and their parts. The datagrams have changed between versions, so update all three programs together. Going back to a version with four-byte ids, no checksum or no saved refusals takes a backup of both folders from before the update.

## Choosing what to fetch
These options last for one call.

**`--min-importance N`,** from 1 to 100, has the mailbox choose as though the messages below N weren't there, and leaves the rest of the budget unspent. Both versions of a message go by the importance that its sender gave. It's no error if nothing qualifies, and the closing lines still count all that's waiting. The cabin still confirms what it owes, and keeps its parts of the lesser mail. A minimum above 1 adds 2 bytes to each request.

**`--list N`,** from 1 to 1000, brings no mail, and prints up to N waiting messages that meet the minimum. The most important is first, and ties go to the lower id. An entry looks like this:

    1799306539306539723 met-storm importance=100 needs=954 expires=2027-01-09T12:00:00Z

`needs` is the smallest budget that would finish the message by `--get` if nothing is lost, allowing for the parts that the cabin holds. An entry costs 20 bytes and its `met-storm`, and each datagram of up to 512 bytes of them costs 39 more over IPv4. If the budget or the link runs out, you get the start of the list. A message that's left during the call may be missed.

**`--get ID,ID`** names up to ten messages. Their full versions go before all other mail, in your order, even if they're below the minimum. They start even if they can't finish, and the cabin keeps the parts, so any message can arrive by calls of 700 bytes. An unfinished one gets a line such as `ID: 1 of 2 parts`. One that isn't in the mailbox gets `ID: gone`, if the budget has room to say so, and that's no error. The rest of the budget goes to the most valuable mail, and the minimum applies to that, including a named message's short version.

If a client is given any option twice, even with the same value, it names the option and exits with 2, sending nothing. The server takes the last of a repeated option.

## Reading further
NOTES.md has the rules that must always hold, and the finer points of behavior. PROTOCOL.md describes the datagrams. The exact claims are beside the code, and those on what the server sends are in src/burst_rules.stet.
