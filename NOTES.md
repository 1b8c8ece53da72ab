# Notes

## Open questions
- **How does watching go on after an overload?** The spec rejects the batch, and wants each accepted batch to continue from the last one, so no batch after an overload could ever be accepted. The same goes for a frame that the hub has lost for good. Here a client keeps both rules without exception, and never passes a rejected batch. To go on, the program makes a new client that starts after it, so a break in the record is always the program's own choice.
- **What are the hub's bytes?** The spec names a frame's fields but gives no layout, and no way to ask for frames. README.md has the protocol that was invented for this package.
- **Does each rod have its own sequence?** Here the hub numbers all of its frames in one sequence, whichever rod they're from.
- **Should `resume_at` pass frames that only look damaged?** Stray bytes can push an intact frame out of a reply, and are then counted as that frame. If 40 of them follow frame 0 in a batch of three, frames 1 and 2 are called damaged and `resume_at` is 3, even if both are overloads. A retry gets them, unless the stray bytes come every time. The other choices are to stop `resume_at` at the last intact frame, where a frame that's damaged for good could hold a program up, or to let a `Hub` read past the size that was asked for.
- **Should an overload end the wait for its batch?** Here it's reported when the batch ends. At ten samples a second, that's up to 5 seconds late in a batch of 50, and 109 minutes late in the largest.
- **Does a hub keep its numbering when it restarts?** Here it's taken to. If it starts again from 0, and passes a client's place before that client next asks, the client carries on with no rejection, and never sees the new frames before that place. Noticing would take a field that a frame doesn't have.

## Rules that must always hold
1. An accepted batch has no gaps, and begins right after the last accepted batch.
2. No accepted batch has a reading above its rod's proof load.
3. An overload is never hidden: a rejection names every one that arrived intact, whatever else went wrong, even after a lost or stray byte. A frame has arrived if all of it is in the reply that the client read.
4. A batch with nothing wrong is accepted whole.
5. Decoding an encoded frame gives back the same rod, sequence and counts.
6. A damaged frame is never shown as a reading.
7. A larger count never converts to a smaller tension.
8. Every rod that a client watches can be overloaded: some count from its gauge rejects a batch.
9. A list in which every rod can be overloaded, and no id is repeated, is accepted.

## Other rules
- A scale is above 0 and at most 2,000,000,000 newtons a count, with up to six decimal places. A proof load is above 0.
- A frame from a rod with no calibration rejects its batch, since its proof load isn't known.
- A count below a rod's offset gives a negative tension, which is accepted.
- Connecting to a hub gives up after 10 seconds, whatever the `patience`.
- A request that fails isn't sent again unless the program asks. So a hub that closes an idle connection costs one rejection.
- A damaged frame is taken to have used one sequence number, for its report and for `resume_at`.
- Sequence numbers wrap, so a rejection says "missing" or "went back" by the shorter way around.
- A client reads only as many bytes as it asked for. A frame that stray bytes push past the end of those hasn't arrived, so an overload in it is named only when a retry brings it whole. It's reported as cut off, or as damaged if it and the stray bytes just before it fill 20 bytes.
- A reply whose frames have shifted is rejected as garbled, unless the link gave a reason of its own. Each whole 20 bytes between its intact frames, or at either end, counts as one damaged frame. So a frame that has lost a byte is reported as missing, and 20 stray bytes before a frame as a damaged frame and a sequence that went back.
- A cut-off names the frame after the last one that arrived, even if that's past the end of the batch. A reply that has lost a byte is cut off too, once the `patience` has run out.
- The demo gives up on a batch after three tries. A try doesn't count if no frame came, or if the hub had yet to sample the rest.
