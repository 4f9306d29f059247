# The protocol
Everything goes over UDP, to one port. Numbers are big-endian, and times are signed milliseconds since 1970. A name is 1 to 32 of `a-z`, `0-9` and `_`.

Each datagram is a *body* followed by an 8-byte *tag*. The tag is the start of HMAC-SHA-256 over the body and then a *context*, which isn't sent. A request's context is empty. A datagram with a wrong tag gets no answer. Nothing is encrypted.

## Leaving a message
A sender seals a **post** with its own key, and sends it again until it gets an outcome. A post with the same body as an earlier one gets the same id or the same refusal, and changes nothing. README.md says how long each is remembered.

| Bytes | Field |
|-|-|
| 1 | 1 |
| 1 + n | the sender's name, after its size |
| 8 | when it was issued |
| 8 | when it expires |
| 1 | its importance, from 1 to 100 |
| 1 + n | a forecast's topic, which is a name, after its size. A letter has size 0 |
| 2 + n | the short version, of up to 16,000 bytes, after its size, which is 0 if there's none |
| the rest | the full message, from 1 to 16,000 bytes |

The **outcome** has the same key, and its context is the SHA-256 of the post's body. It's `2, 0` and the message's 8-byte id once the message is on disk, or else `2` and a code once the refusal is. Code 1 isn't saved, since no copy can be read either. If an outcome can't be saved, there's no answer.

| Code | Meaning |
|-|-|
| 1 | The post can't be read |
| 2 | There's no room |
| 3 | It has already expired |
| 4 | The server has had a newer forecast on this topic |
| 5 | The forecast was issued over five minutes ahead of the server's clock |

An id is a *serial* times 10^9, plus the server's time in milliseconds modulo 10^9. The serial is the server's time in seconds, or one more than the last serial if that's higher. So ids rise, and a mailbox that repeats a serial after a restore still gives a new id. A message that was stored when ids had four bytes keeps its number.

## A session
The cabin sends a **poll**, and the server answers with a *burst* of replies. It never sends unasked, so switching the link off ends the session at no cost. Both directions are sealed with the cabin's key.

| Bytes | Field |
|-|-|
| 0 or 2 | 10, and then the *minimum* importance, from 2 to 100. A poll without these has a minimum of 1 |
| 1 or more | the *request* |
| 4 | the session's number |
| 2 | the round |
| 4 | the budget, in bytes |
| 2 + 9n | the *items* that the cabin confirms, after their count |
| 13 each, to the end | an item that it has only partly, and 4 bytes in which bit i is set if it has part i |

An item is a message's 8-byte id, and then 0 for its full version or 1 for its short one.

| Request | Its bytes |
|-|-|
| The best mail that fits | 3 |
| Named messages first | 7, a count of up to 10 (1), and that many different ids (8 each) |
| A list, and no mail | 8, how many more entries are wanted (2), and the importance (1) and id (8) of the last that the cabin has, or 255 and 0 if it has none |

The server doesn't remember a request or a minimum. The cabin names a message in each poll, until it has saved the full version or been told that it's gone.

Each session needs a higher number than the last, starting from 1, and each of its polls a higher round, even a poll that's sent because the last got no answer. Any other poll is ignored. The budget is the one in the first poll that the server gets, and a later poll that names a smaller one is ignored too. The cabin lists its partial items in every poll, and an item that it confirms until that poll or a later one gets a reply.

A reply begins with its kind (1) and the round that it answers (2). Its context is the session's 4-byte number. Only parts share a burst, and any other reply comes alone.

| Reply | Kind | The rest | Its cost over IPv4 |
|-|-|-|-|
| **part** | 4 | how many replies the burst has (1), the item (9), the part's index (1), the item's number of parts (1), and up to 512 bytes | 51 and those bytes |
| **entries** | 9 | up to 512 bytes of entries | 39 and those bytes |
| **gone** | 6 | the ids of up to 64 messages that aren't in the mailbox (8 each) | 39 and those bytes |
| **done** | 5 | the highest importance that's still waiting, or 0 if nothing is (1), and how many messages are (2) | 42 |

Over IPv6 each reply takes 20 more from the budget.

An item's parts join up to a *document*. That's the *heading* `SENDER` or `SENDER-TOPIC`, a newline, and then the message.

| Bytes | In an entry |
|-|-|
| 8 | the message's id |
| 1 | its importance |
| 2 | what it *needs*, which is the cost of its full version's missing parts and of one done |
| 8 | when it expires, in whole seconds and not milliseconds, rounded down |
| 1 + n | its heading, after its size |

### What a burst holds
For each poll the server solves the knapsack again, for what's left of the budget less one done, among the messages whose importance is at least the poll's minimum. A message is worth its importance, and a short version half of that. An item costs its missing parts. The burst is the start of that plan, with the most valuable item first. It has at most eight parts, and more than one only if they take at most half of those bytes, so that an important part that's lost can still be repeated.

If the poll names messages, the burst is the first of these that isn't empty.
1. The missing parts of their full versions, in the poll's order and then by index, leaving out each that doesn't fit with a done still left. The limits of eight and of half apply, and the minimum doesn't.
2. A gone, with the named ids that aren't in the mailbox, or as many as fit with a done still left.
3. The start of the knapsack's plan.

If the poll asks for a list, the burst is one reply, with the entries that follow the cabin's last. They go by falling importance and then by rising id, and stop at the number that's wanted, or at the first that's below the minimum or doesn't fit with a done still left. The cabin takes only entries that follow its last, so a late reply repeats none.

If all that leaves nothing to send, and the poll lists partial items whose messages have left, the burst is a gone with as many of their ids as fit with a done still left. The cabin then drops those parts. Otherwise the burst is a done. If even that doesn't fit, there's no answer. A message that's below the minimum hasn't left, and a done counts it.
