# Notes

## Rules that must always hold
1. The server never sends me more in a session than my budget, counting headers and repeats, even if it restarts or my datagrams arrive twice.
2. A message stays in the mailbox until I confirm the full version of that very message, it expires, or a newer forecast replaces it. So confirming a short version never deletes the full one, and a confirmation from before a restore or a wipe never deletes a message that's accepted after it.
3. I'm never sent a forecast that has expired or been superseded, even if I name it, and no list shows one.
4. What's left of my budget goes to the most valuable messages that fit in it, and the mailbox never picks one that's less important than I asked for. But those which I name come first, and a list brings none.
5. No byte goes to other mail while a missing part of a message that I named would fit. So if nothing is lost and the message is still there, a call that names it first, with the budget that the list gave, brings it whole.
6. Nobody without my key can spend my budget or confirm my mail, and nobody without a sender's key can leave any. The exception is that someone who can see the link may get a burst, at my cost, with a copy of one of my polls.
7. Once the mailbox has refused a post, no copy of it is stored, and it replaces nothing. README.md gives the limits.
8. Every file that the cabin saves is one version of one message, under its own sender's name. It has exactly the bytes that the sender gave, whether or not they're text, and a damaged record never changes them. The exception is damage to a record from before records had a checksum, until this cabin first saves it.
9. The cabin never throws away a part of a message that's still waiting, until that version is whole.

## Other rules
### What a call costs and brings
- The headers that count are the mailbox's, UDP's and IP's, but not the link's own framing. The cabin's own datagrams aren't counted.
- A short version is worth half of its message. Once the cabin has it, the full message is worth the other half. A list and `highest importance waiting` still go by the importance that the sender gave.
- The most important message doesn't always go. Several small messages beat a large one if their importances add up to more.
- A message that's larger than the budget doesn't start unless I name it. Until then only its short version can go.
- A named message's missing parts go in order, and one that doesn't fit is passed over. So its last part, which is usually smaller, may come before the others, and so may a later named message. Once none fits, its short version can go like any other mail.
- `ID: gone` is printed even for a message that an earlier call saved, but not for one that this call has saved. Telling me comes after the named parts and before other mail, and costs 39 bytes over IPv4, and 8 for each id.
- Telling the cabin to drop the parts of a message that has left costs the same, but comes last, from bytes that no mail or entry could use. A call with `--min-importance` pays for it too, however unimportant that message was.
- `ID: 7 of 10 parts` counts the full version's parts. There's no such line for a message of which none is held, or one that I've been told is gone.
- A list stops at the first entry that doesn't fit, even if a later one would.

### Leaving mail
- A forecast is superseded by one from the same sender, on the same topic, that was issued later. One that arrives after a newer one is refused, even if the newer one has been delivered or has expired. Of two that were issued at the same time, the second to arrive wins.
- A forecast is refused if it was issued over five minutes ahead of the server's clock. While a topic's newest is dated that far ahead, it doesn't count as newer. Any forecast that's otherwise acceptable replaces it, and becomes the topic's newest. Until one does, it can still be sent.
- A forecast supersedes the older one from the moment that it's on disk. So the older one may still go out while it's being saved, but never once its sender has been told that it's stored.
- A message has expired from the very millisecond that it names. Letters expire too, and are dropped then even if they're unconfirmed.
- A sender may have 100,000 posts that haven't expired, counting the delivered ones, and may use 10,000 topics, ever. Past either, a post is refused.
- A copy of a refused post is given the first reason again, even if that's no longer true.
- `leave` sends a post as one datagram, which IP may fragment, and gives up after five tries.

### Sessions and the inbox
- A session isn't tied to an address. Each burst goes to wherever its poll came from.
- The cabin numbers a session by its clock in seconds, or one more than its last if that's higher, or `--session` if that's higher still. The number is used up even if the call gets no answer. A new inbox may repeat the last session's number, and then that one call gets no more than is left of that session's budget, or no answer if its own is smaller.
- The cabin gives up, with exit code 1, after five unanswered polls in a row. That also happens when losses have used the last of the budget.
- The cabin keeps unanswered confirmations and partly received items for its next session, even if it's stopped or loses power while it waits.
- If a message's file name is taken by a file that says something else, the cabin adds a number to the name, as in `ID-mum.2.full`.
