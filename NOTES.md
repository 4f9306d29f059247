# Notes

## Open questions about the spec
- **Does rule 6 cover someone who can see the link?** Not fully. They can't make a poll, but if their copy of one arrives first, its burst goes to them and is charged to the cabin. Tying a session to an address would narrow that, and would end a session whose address changes.
- **Should a message that's larger than every budget come a piece at a time?** We say no, since a piece is worth nothing alone. So 16,000 bytes never arrive by calls of 10,000. The message waits until it expires, and only its short version can go.
- **Should a newer forecast that's refused still supersede the older one?** We say no. So if it has already expired when it arrives, the older one is still sent.
- **Which headers count?** The link's own framing can't be seen from here. We count the mailbox's header, UDP's and IP's. The cabin's own datagrams aren't counted, since the spec limits "the server's bytes".
- **What is a short version worth?** We say half of the message. Once the cabin has it, the full message is worth the other half.
- **Does the most important message always go?** No. The spec asks for a knapsack, so several small messages beat a large one if their importances add up to more.
- **What supersedes a forecast?** We say a forecast from the same sender, on the same topic, that was issued later. It counts from the moment that it's on disk, so the older one may still go out while it's being saved, but never once its sender has been told that it's stored.
- **Do letters expire too?** We say yes. Every message has an expiry, and is dropped then even if it's unconfirmed.

## Rules that must always hold
1. The server never sends me more in a session than my budget, counting headers and repeats, even if it restarts or my datagrams arrive twice.
2. A message stays in the mailbox until I confirm all of it, it expires, or a newer forecast replaces it.
3. Confirming a short version never deletes the full message.
4. I'm never sent a forecast that has expired or been superseded.
5. What's left of my budget goes to the most valuable messages that fit in it.
6. Nobody without my key can spend my budget or confirm my mail, and nobody without a sender's key can leave any.
7. A message that the mailbox accepts after a restore or a wipe stays until I confirm that very message, it expires, or a newer forecast replaces it.
8. Every file that the cabin saves is one version of one message, whole, under its own sender's name.

## Other rules
- A message has expired from the very millisecond that it names, by the server's clock.
- The mailbox holds 1,000 messages, and 250 from each sender. A sender may have 100,000 posts that haven't expired, counting the delivered ones. Past that a post is refused, and nothing is evicted for it.
- A forecast that arrives after a newer one is refused, even if the newer one has been delivered or has expired. Of two that were issued at the same time, the second to arrive wins.
- A forecast is refused if it was issued over five minutes ahead of the server's clock. A sender may use 10,000 topics, ever.
- The cabin confirms an item only once its file is on disk. It keeps unanswered confirmations and partly received items for its next session, even if it's stopped or loses power while it waits, and drops a partial item after a whole session in which it didn't grow.
- The cabin never saves a message over a file that says something else. It adds a number to the name instead, as in `ID-mum.2.full`.
- The cabin gives up, with exit code 1, after five unanswered polls in a row. That also happens when losses have used the last of the budget.
- The cabin numbers a session by its clock in seconds, or one more than its last if that's higher, or `--session` if that's higher still. The number is used up even if the call gets no answer. A new inbox may repeat the last session's number, and then that one call gets no more than is left of that session's budget, or no answer if its own is smaller.
- `leave` sends a post as one datagram, which IP may fragment, and gives up after five tries.
