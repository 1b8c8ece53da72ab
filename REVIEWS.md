# Reviews
Bugs 1 to 3 below are fixed, as are questions 2 and 9. For bug 4, NOTES.md now gives the real time limit. The owner has let the other questions stand as built.

## 2027-01-07, at f5f1ab6
I ran the demo and README.md's program, and drove a watch and a `TcpHub` against scripted hubs over a real socket. These showed nothing wrong:
- 3,000 random voyages, checked against README.md's rules, with dropped and damaged frames, lost and stray bytes, outages, moving hubs, wrapping numbers, mixed round sizes and re-zeros.
- 600 voyages with outages, on a hub that's exactly at README.md's limit.
- Pairs of rounds of 65,535 frames that were all sound, all overloads, or had every 50th dropped or damaged. No pair took 3 seconds.

Unless a case says otherwise, rod 1 has offset 0, a scale of 1 and a proof load of 100 kN. The watch starts at frame 0, with settings 80, 2 and 4.

### Bug 1: a brief refusal in words sends a watch far past its hub, and it then misses overloads
- **Input:** README.md's program, on a hub that takes ten samples a second and keeps them all. From second 1 to second 3, a gateway answers each request with `Port already in use\r\n` (21 bytes), and hangs up. The link is sound after that. Frame 60, which is sampled at second 6, is rod 1 at 997 kN.
- **Right:** frame 60 is reported as an overload. It was sampled three seconds after the fault ended, and the hub had it. README.md says that a hub that hung up loses nothing, and that on a sound link a watch loses only frames that were gone. At most, the frames that were sampled during the fault could be called lost.
- **It did:** call frames 12 to 2,544 lost within those two seconds, though the hub had sampled only 30. Each later round stopped with "the sequence went back to frame 0 when frame 2545 was due", and the overload was never reported. The hub needs over four minutes to reach that frame, so each second of the fault costs about two minutes of readings. A hub that waits for the frame instead gives "didn't answer in time", which offers no `found` to restart from.
- **Compare:** with `Port is in use\r\n` (16 bytes), nothing is lost and frame 60 is reported. The demo also runs ahead, but recovers by starting a new watch when the hub answers from its oldest frame.
- **Without a clock:** a hub has frames 0 to 7, and frame 6 is 150 kN. Its first 300 replies are those 21 bytes, cut off as `:closed`. Forty rounds of four lose frames 0 to 99, report no overload and end at place 100.

### Bug 2: with rounds of one to four, one frame that never comes can stop a watch for good
- **Input:** a hub has plenty of frames, and frame 6 is 150 kN. The link loses all 20 bytes of frame 1 each time that it's sent, so those replies are a frame short and time out. Run 30 rounds of four, which is README.md's own size.
- **Right:** frame 1 is lost, the others are accepted, and frame 6 is reported. README.md says that a watch gets past lost frames, and that a frame that never comes is lost. The hub answers every request, and frames 2 and 3 came in its first reply.
- **It did:** accept frame 0, and then stop all 30 rounds with "frame 1 didn't arrive, as the hub didn't answer in time". It never handed over frames 2 and 3 or reported the overload, and rod 1 stayed normal. Rounds of one, two and three are stuck at frame 1 too.
- **Also:** rounds of one and four are stuck in the same way if frame 1 always loses just one byte, and the hub closes the idle connection before the `patience` has run out.
- **Compare:** rounds of 5, 8 and 100 lose frame 1 alone, and report frame 6. Rounds of one to four do get past a frame that the hub itself leaves out, as the fake's `drop_frame` does.

### For the owner to decide
README.md or NOTES.md gives each of these, so they aren't bugs. I tried each, and each could hurt a user.
1. **Should a saved offset count toward the tenth?** Five watches in turn, each listed with the last one's saved offset and re-zeroed under 10 kN more, moved the zero by 50 kN. A true 129 kN then read 79 kN, and the rod was normal. One re-zero alone lets a true 110 kN be accepted as 100.
2. **Should a reading far below zero count as calm?** After 95 kN, two frames at the smallest count, as a broken gauge might give, were accepted as -2,147,483.648 kN. They ended the rod's warning, and it showed as normal and not silent.
3. **Should a silent rod be re-zeroed?** One whose latest reading was 9 kN, 50 frames earlier, was. If that was a real load, it reads 9 kN too low from then on.
4. **Should a watch say what it skipped when a restarted hub catches up?** A watch at frame 100 stopped three times as "went back", and then carried on. The new frame 50 was an overload, and was neither reported nor called lost.
5. **Should `resume_at` pass frames that were only pushed out of a reply?** With 40 stray bytes after frame 0 in a batch of three, two overloads were called damaged, and `resume_at` was 3.
6. **Should a list of rods be checked further for wrong units?** A 245 kN rod with a scale of 2.5 was accepted with its scale in kilonewtons, or its proof load in newtons. It was then normal at a true 500 kN.

## 2027-01-07, second review, at 2ccc09f
The code is as it was for the review above, so its bugs are still open. I looked where it didn't: cancellation, real TLS, and use from another project. These showed nothing wrong:
- TLS 1.2 and 1.3 with a real certificate, with one-byte records, damaged and short frames, abrupt closes and rounds of 65,535. An untrusted certificate, and TLS at only one end, each stop the round and lose nothing.
- Adding the package to a new project as README.md says, then building its samples, running its test and making a release. The compiler refuses a forged `Batch`, a moved `next_sequence`, a changed calibration, and one `TcpHub` in two tasks.
- The demo from frames far past the hub's, from the largest frame, and with no hub.
- Re-zeroing every rod with the largest round waiting. That took 0.4 seconds for 1,000 rods, 3 for 10,000 and 17 for 65,535.

The cases have the same rod and watch as above, and a `TcpHub` with its default `patience`, over a real socket. Frames read 50 kN unless a case says otherwise.

### Bug 3: a watch whose rounds have a deadline can stop for good at a missing frame, even on a sound link
Each round here is `tasks.limit_waits(deadline, () => watch.next_round(size))`, as in the project's own tests, and as a dashboard would write to redraw on time.
- **Input, on a sound link:** a hub has frames 5 to 2,004, so 0 to 4 are gone, and frame 150 is 150 kN. The link carries 48 frames a second, like a 9,600-baud line. Run 60 rounds of 200, each with a deadline of 1 second. That's within README.md's limit for a hub.
- **Right:** frames 0 to 4 are lost, the later ones are accepted, and frame 150 is reported. README.md says that a watch gets past lost frames, and that after a cancel it's enough to run another round. Every reply began at frame 5, and brought over 40 intact frames.
- **It did:** stop all 60 rounds with "frame 0 didn't arrive, as the wait for the hub was canceled". It accepted no reading, called nothing lost and never reported the overload. If the hub has every frame but frame 1 is always damaged, it's stuck at frame 1 in the same way.
- **Compare:** if the hub still has frames 0 to 4, the same rounds report frame 150 after 4 seconds. With them gone, it takes 10 seconds with a deadline of 2, and 6 with no deadline.
- **Also, on a fast link:** frame 1 always loses one byte, and frame 150 is 150 kN. Rounds of 4, 8 and 100 with a deadline of 1 second were all stuck at frame 1 for 60 rounds. So were 12 rounds of 100 at 5 seconds, and 7 rounds of four at 15 seconds, which is longer than the `patience`. With no deadline, all three sizes lose frame 1 alone and report frame 150, so this isn't bug 2.
- **Also, as a late warning:** a hub takes ten samples a second, frame 1 is always damaged, and the rod reads 95 kN from frame 20, at second 2. Rounds of 1,000 with a deadline of 1 second gave the warning at second 26. Without the damaged frame, they gave it at second 4.

### Bug 4 (minor): connecting over TLS can take 25 seconds, where NOTES.md says 10
- **Input:** a `TcpHub` on `grants.peer`, with a `patience` of 1 second. The hub accepts the connection and never answers the handshake, as a hung one would. Run one round.
- **Right:** the round stops after 10 seconds. NOTES.md says, "Connecting to a hub gives up after 10 seconds, whatever the `patience`."
- **It did:** stop after 25 seconds, with "the hub can't be reached: the connection timed out". Nothing was lost.

### More for the owner to decide
README.md or NOTES.md allows each of these too. I tried each, and each could hurt a user.

7. **Should an overload that has arrived wait for its round's retries?** In a round of four, frame 0 was 150 kN and frame 1 always lost a byte. The overload arrived at once, and was reported 50 seconds later. In a round of 100 in which every 25th frame lost a byte, it took 130 seconds. So README.md's "a smaller one warns sooner" doesn't make even its own rounds of four prompt.
8. **Should a watch keep up with its hub on a link that's a little noisy?** README.md's limit is only for a sound link. With its own figures (rounds of 100, 1,000 frames kept and 25 samples between requests), damaging every 50th frame each time lost 48,890 of 100,000 frames, of which at most 2,000 were the damaged ones. Damaging every 20th frame just once lost 63,770, though one retry would have brought any of those. Every 100th cost only the damaged frames.
9. **Should a watch cope with a gateway that greets each connection?** With 61 stray bytes at the start of each connection, and a sound link otherwise, rounds of four called every frame lost, including an overload. Rounds of 100 lost the last four frames of each round. With 60 bytes, neither lost any.
