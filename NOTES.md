# Notes

## Rules that must always hold
1. An accepted batch has no gaps, and begins right after the last accepted batch.
2. No accepted batch has a reading above its rod's proof load.
3. An overload is never hidden: a rejection names every one that arrived intact, whatever else went wrong, even after a lost or stray byte. A frame has arrived if all of it is in the reply that the client read.
4. A batch with nothing wrong is accepted whole.
5. Decoding an encoded frame gives back the same rod, sequence and counts.
6. A damaged frame is never shown as a reading, and a watch never accepts an overload.
7. A larger count never converts to a smaller tension.
8. Every rod that a client or a watch has can be overloaded, even after a re-zero: some count from its gauge rejects a batch.
9. A list in which every rod can be overloaded, and no id is repeated, is accepted.
10. Every frame from a watch's start to its place is settled exactly once, and none is passed over without a word.
11. Every overload that arrives at a watch is reported, and its rod never again shows another level.
12. One rod's overload never costs a watch a sound reading, not even by making it fall behind.
13. A watch loses a frame only after three replies lacked it and had a later frame intact. So an outage never loses one.
14. A frame that arrives intact before it's settled is never lost. If it's from a listed rod and within its proof load, it's accepted in its turn.
15. On a sound link, and within the limit in README.md, a watch loses only the frames that were gone when it first asked, or when an outage ended.
16. After a re-zero, those same counts from that rod read exactly 0 kN. Each frame from it that's settled afterward is read with the new offset, even one that had already arrived.
17. A re-zero changes nothing for any other rod, and a refused one changes nothing at all.
18. However often a rod is re-zeroed, its zero stays within a tenth of its proof load of the one that it was listed with.
19. A rod is never normal while its latest reading is more than half of its proof load below zero.
20. Within the limits in README.md, no spoiled or missing frame stops a watch for good, with or without deadlines.
21. A stop for an outage never makes a watch forget a reply that counted against a frame.
22. Frames that have been given up never make a later request longer to get past them.

## Other rules
### Rods and connections
- A scale is above 0 and at most 2,000,000,000 newtons a count, with up to six decimal places. A proof load is above 0.
- Connecting to a hub gives up after 10 seconds, and a TLS handshake after 25, whatever the `patience`.
- A hub that closes an idle connection costs one rejection, or stops one round of a watch.

### What a rejection says
- Sequence numbers wrap, so a rejection says "missing" or "went back" by the shorter way around.
- A cut-off names the frame after the last one that arrived, even if that's past the end of the batch. A damaged frame is taken to have used one sequence number, for its report and for `resume_at`.
- Lost or stray bytes that shift a reply's frames get it rejected as garbled, unless the link gave a reason of its own, as it does when a lost byte runs out the `patience`. Each whole 20 bytes between its intact frames, or at either end, counts as one damaged frame. So a frame that has lost a byte is reported as missing, and 20 stray bytes before a frame as a damaged frame and a sequence that went back. A frame that's pushed past the end of the reply is reported as cut off, or as damaged if it and the stray bytes just before it fill 20 bytes. `resume_at` then passes it, even if it's an overload, though a retry gets it unless the stray bytes come every time.

### When a frame is lost
- A reply counts against the frame that its request began at, and each later one before its first intact frame. A reply that has the frame at the place, or only earlier frames, clears the count. Otherwise it carries over to the next stretch and the next round, and frames that three replies have lacked aren't asked for again. So a round may give a loss that earlier rounds' replies showed, even if it gets no intact frame itself.
- A stretch ends at the first frame that has arrived. A reply can't show where in a stretch its damaged frames were, so they're taken to be its last, and those past a round's last frame are left for the next round. A stretch that spans two rounds is given in two parts.

### How much is asked for
- A request is for at least a quarter of a round, and any frames past the round's end are kept for the next. That drops to two frames for the rest of a round once a reply is shifted, or has a damaged frame or a gap inside it.
- A request grows to get past what's in its way, up to 116 frames, or half a round and 16 more. After stray bytes before the frame that's due, it has room for as many frames again. After a reply with no intact frame, even an empty one from a hub that could be reached, it doubles. That carries over, so the first round after an outage may wait for 16 frames, or a whole round's worth. But if a whole round's worth at the place is known to be spoiled, a round's first request is for just 16 frames, or a quarter of the round if that's more.
- A loss ends that growth, even if it's only part of a stretch. Requests are then their usual size, in that round and later ones, until another reply has something in its way.

### When a round stops
- A reply that ends before its first 20 bytes stops the round at once, unless it's a lone frame that timed out partway, since that may be a lost byte. Other replies with no intact frame stop it from the third for a frame, if the reply was cut off, or as garbled if the request can't grow. A call to the `Hub` that breaks stops it as garbled.
- A reply whose intact frames are all earlier than the place stops the round, even if it has damaged ones too.

### Overloads, levels and re-zeros
- If intact frames share a number before it's settled, the first sound one is accepted, and a re-zero doesn't bring back one that has given way. An overload among them is reported too, and one from before the place is reported by every round in which it arrives. Either counts toward its rod's peak, but isn't its latest reading.
- An overload takes effect in frame order within the round that reports it, so its rod's earlier readings in that round still change its level.
- The warning share, and half of the proof load below zero, are compared with a reading's tension, which is rounded up to a whole newton.
- A rod can be re-zeroed at any level, and even if it's silent. A waiting overload that's still one afterward isn't reported again, and its new tension reaches the board when it's settled.

### The demo
- When a hub's numbering has gone back for three rounds in a row, the demo starts a new watch at the hub's frame, and still shows the old one's overloaded rods as overloaded.
