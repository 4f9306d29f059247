# The protocol
Everything goes over UDP, to one port. Numbers are big-endian, and times are signed milliseconds since 1970. A name is 1 to 32 of `a-z`, `0-9` and `_`.

Each datagram is a *body* followed by an 8-byte *tag*. The tag is the start of HMAC-SHA-256 over the body and then a *context*, which isn't sent. A request's context is empty. A datagram with a wrong tag gets no answer. Nothing is encrypted.

## Leaving a message
A sender seals a **post** with its own key, and sends it again until it gets an outcome. A post with the same body as an earlier one gets the same id, and isn't stored again.

| Bytes | Field |
|-|-|
| 1 | 1 |
| 1 + n | the sender's name, after its size |
| 8 | when it was issued |
| 8 | when it expires |
| 1 | its importance, from 1 to 100 |
| 1 + n | a forecast's topic, which is a name, after its size. A letter has size 0 |
| 2 + n | the short version, of up to 16,000 bytes, after its size, which is 0 if there's none |
| the rest | the full message, from 1 to 16,000 bytes |

The **outcome** has the same key, and its context is the SHA-256 of the post's body. It's `2, 0` and the message's 4-byte id once the message is on disk, or else `2` and a code.

| Code | Meaning |
|-|-|
| 1 | The post can't be read |
| 2 | There's no room |
| 3 | It has already expired |
| 4 | The server has had a newer forecast on this topic |
| 5 | The forecast was issued over five minutes ahead of the server's clock |
