# Cabin Satellite Mailbox
A UDP mailbox for a cabin that pays for every byte of its satellite link. Family and forecast services leave messages, each with an importance, an expiry and perhaps a short version. The cabin calls with a byte budget, and the server solves a knapsack problem to choose what to send. It chooses again after every burst, as losses eat the budget, and keeps whatever isn't confirmed for another session.

## Running it
`stet release` builds three programs: the server out/main, and the clients out/leave and out/cabin. Each has `--help`.

    export CABIN_KEY=$(openssl rand -hex 16) SENDER_KEY=$(openssl rand -hex 16)
    SENDER_KEYS=mum:$SENDER_KEY out/main --listen 127.0.0.1:7400 --data data &

    seq 1000 | out/leave --server 127.0.0.1:7400 --from mum --keep 72h --short 'All well'
    echo 'Gale from the north' |
      out/leave --server 127.0.0.1:7400 --from mum --keep 12h --topic wind --importance 80

    out/cabin --server 127.0.0.1:7400 --inbox inbox --budget 500
    out/cabin --server 127.0.0.1:7400 --inbox inbox --budget 5000

The first call saves the forecast and the letter's short version, prints their files' names, and ends with `1 message still waiting`. The second brings the whole letter.

SENDER_KEYS has a `name:key` for each sender, with commas between. A message may have 16,000 bytes, and one with a `--topic` is a forecast. On a very slow link, raise the cabin's `--wait`, or it will pay for repeats of parts that were only late. Datagrams are authenticated, but **not encrypted**.

PROTOCOL.md describes the datagrams, and NOTES.md the choices that the spec left open.

## What's proved
- **The budget.** The replies that are chosen in a session never add up to more than the budget that opened it. Each is charged for its whole datagram and its IP and UDP headers, every time, and sending a burst puts out no more than was charged. A repeated or older poll gets nothing.
- **Leaving mail.** A new post that's accepted is stored as it was written, with its short version and its importance, under a new id. A copy of it stores nothing. A post is refused only if it has expired, is a forecast from the future or older than its topic's newest, or a quota or the ids have run out.
- **Keeping mail.** A poll removes a message that hasn't expired exactly when it confirms its full version. Otherwise the message stays as it was, but for a short version that's confirmed. A post changes or removes one only if it is the forecast that the post supersedes.
- **Forecasts.** Every part that's chosen is of a message that's in the mailbox and hasn't expired. The mailbox only ever has the newest accepted forecast on each of a sender's topics, and one that was issued earlier never replaces it.
- **The best use of the budget.** Each burst follows a choice of versions that fits what's left, less one done, and no other choice from the mailbox that fits is worth more, by PROTOCOL.md's costs and worths. It has only parts of that choice that the cabin lacks, and has none of a version unless it finishes the more valuable ones. It's a done only if that choice leaves nothing to send, and it's empty only if a done doesn't fit. src/burst_rules.stet has the exact words.
- **Whole messages.** Each part that's chosen has the bytes of the version and the place that it names. Given such parts, in any order and with any repeats, the cabin puts together the whole document or nothing. It confirms only an item that it has put together and saved, and its polls confirm no others.
- **Keys.** The server takes a poll only if it has the tag of the cabin's key, and a post only if it has the tag of the sender whom it names. Any other datagram gets no answer and changes nothing.

These take the word of Stet's store, whose rows they're about. They don't show that a tag is hard to forge.

## What's only tested
- That a burst is sent only after its charge is saved, so that the budget holds through crashes, power cuts and simultaneous polls, and that IPv4 is told from IPv6.
- That a forecast is held back if it expires or is superseded while that charge is being saved.
- The order and length of a burst, and that mail does arrive, intact and once, over a link that loses, repeats and delays datagrams.
- The datagrams' layout, that quotas are enforced, `leave`, and the rest of the cabin's client.

With a full mailbox of the largest messages, a poll took 0.04 s for a budget of 1 MB. With no real limit on the budget it took 0.4 s, and the server used 220 MB.
