# Cabin Satellite Mailbox
A UDP mailbox that chooses the most valuable messages to fit each short, metered satellite session. PROTOCOL.md describes its datagrams.
