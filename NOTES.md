# Notes

## Open questions about the spec
There are none.

## Rules that must always hold
1. The server never sends me more in a session than my budget, counting headers and repeats, even if it restarts or my datagrams arrive twice.
2. A message stays in the mailbox until I confirm all of it, it expires, or a newer forecast replaces it.
3. Confirming a short version never deletes the full message.
4. I'm never sent a forecast that has expired or been superseded.
5. What's left of my budget goes to the most valuable messages that fit in it.
6. Nobody without my key can spend my budget or confirm my mail, and nobody without a sender's key can leave any. The exception is that someone who can see the link may get a burst, at my cost, with a copy of one of my polls.
7. A message that the mailbox accepts after a restore or a wipe stays until I confirm that very message, it expires, or a newer forecast replaces it.
8. Every file that the cabin saves is one version of one message, whole, under its own sender's name.

## Other rules
- The headers that count are the mailbox's, UDP's and IP's, but not the link's own framing. The cabin's own datagrams aren't counted.
- A session isn't tied to an address. Each burst goes to wherever its poll came from.
- A short version is worth half of its message. Once the cabin has it, the full message is worth the other half.
- The most important message doesn't always go. Several small messages beat a large one if their importances add up to more.
- A message that's larger than the budget doesn't start, so 16,000 bytes never arrive by calls of 10,000. It waits until it expires, and only its short version can go.
- A forecast is superseded by one from the same sender, on the same topic, that was issued later.
- A post that's refused supersedes nothing. One that's accepted does so from the moment that it's on disk, so the older one may still go out while it's being saved, but never once its sender has been told that it's stored.
- Letters expire too, and are dropped then even if they're unconfirmed.
- A message has expired from the very millisecond that it names, by the server's clock.
- The mailbox holds 1,000 messages, and 250 from each sender. A sender may have 100,000 posts that haven't expired, counting the delivered ones. Past that a post is refused, and nothing is evicted for it.
- A forecast that arrives after a newer one is refused, even if the newer one has been delivered or has expired. Of two that were issued at the same time, the second to arrive wins.
- A forecast is refused if it was issued over five minutes ahead of the server's clock. A sender may use 10,000 topics, ever.
- The cabin confirms an item only once its file is on disk. It keeps unanswered confirmations and partly received items for its next session, even if it's stopped or loses power while it waits, and drops a partial item after a whole session in which it didn't grow.
- The cabin never saves a message over a file that says something else. It adds a number to the name instead, as in `ID-mum.2.full`.
- The cabin gives up, with exit code 1, after five unanswered polls in a row. That also happens when losses have used the last of the budget.
- The cabin numbers a session by its clock in seconds, or one more than its last if that's higher, or `--session` if that's higher still. The number is used up even if the call gets no answer. A new inbox may repeat the last session's number, and then that one call gets no more than is left of that session's budget, or no answer if its own is smaller.
- `leave` sends a post as one datagram, which IP may fragment, and gives up after five tries.
