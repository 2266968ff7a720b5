# Reviews

## 2027-01-08, at 830da3e
**No bug was found.** All of this was tried on the built server:
- About 145,000 random changes on small fields, 9,000 of them accepted resizes, against a model written for the review. It agreed on the kind of each refusal, places and names, flows, targets, walks, lane lengths, times to clear and `narrowed-gate` lines. Each drop matched its preview, and each plan survived a kill.
- About 90,000 more on cluttered fields of up to about 160 m a side, with many gates and counted areas. None panicked or took over 0.4 s.
- The edges of numbers and of a line's length, odd text, a line cut short by a hang-up, and news during half a line.
- A stranger, 200 bad tokens, 500 idle connections, and 100 races between two fences that together cut off the exit.
- Kills and shutdowns during a run of resizes, a shutdown during a slow change, and a second server on the same folder.
- Each data file cut short, emptied, removed and corrupted. The server had the whole plan or refused to start, except as in 7 below.
- Nine 500 by 500 m plans with 32 counted areas: open sides, markets, long strips and winding ways. See 8 below.

### For the owner to decide
Each of these was seen. None is counted as a bug, but each could hurt a user. The worst come first.

1. **The limit can pass a long area that needs three times as long.** README.md's example is 37 s against 55, but the gap can be far wider, and it affects flows and targets too. Send `field 60 30`, `place gate e 59 0 1 30`, `place gate s 0 29 50 1`, `place crowd pit 0 0 50 2`, `place fence bar 0 2 40 1` and `people pit 500`. It shows `clear 42`, `target pit flow 700` is `met`, and `clear-limit 60` is accepted. The pit is full, so 400 of its people are in a dead end 2 m wide. As an area of their own, they get a flow of 132 and `clear 182`. Should the server warn of such an area?
2. **The limit ignores an area with no head count, without a warning.** Under `clear-limit 60`, a 20 by 10 m area was accepted whose 1,000 people would have got `too-slow e 237`. After the last count is cleared, all gates but one can be removed, and the limit stays set. Likewise, a target that needs the whole of the only gate stays `met` beside a larger area that has no target.
3. **People may walk through a lost gate, and one opening may count as two gates.** Send `field 40 20`, `place gate e 39 5 1 10`, `place gate e2 39 15 1 5`, `place crowd a 2 5 10 6`, `people a 60` and `clear-limit 60`. Then `place fence f 38 15 1 5` boards up all of e2's front and is accepted, with `clear-without e 55`, though the only way to e2 is through e. Splitting an only gate into two halves that touch also turns `too-slow e never` into `ok`.
4. **Walking takes no time.** An area with `walk a 502` showed `clear 28`, and passed `clear-limit 60`.
5. **A post's only lane may use the gate that's lost.** With one gate of 4 m and one of 3 m, a limit is accepted, though removing the first gets `blocks-lane`.
6. **A stall one metre in front of a gate can narrow it with nobody told.** Send `field 40 20`, `place gate e 39 5 1 10`, `place crowd a 2 5 10 6` and `place fence w 20 2 1 18`. Then `place stall bar 35 5 3 10` leaves 4 m of the gate's 10 usable. It gets no `narrowed` line, since the fence's gap is narrower, and no `narrowed-gate` line, since it doesn't touch the gate. It shows only once the fence is removed.
7. **A data file that's cut short after a kill loses confirmed changes.** With half of `state.1`'s contents gone, the server started at revision 8 of 15, and only its log said that it had dropped an incomplete line. After a clean stop, the same damage is refused. So take care when copying a killed server's folder.
8. **A winding way out is slower than any time in README.md.** On a 500 by 500 m field, with 32 counted areas in the west, 32 gates of 12 m in the east and six staggered 445 m fences between them, a change took 14 s, setting a limit with no slack 25 s, and starting the server 19 s. With three fences, a change took 13 s. Other changes wait meanwhile.
9. **A drop undoes another organizer's resize.** ann drags a 2 by 2 stall, bo makes it 6 by 6, and ann's drop makes it 2 by 2 again. Her preview does show that.
10. **Giving land back and renting it again can move a north gate.** On a 40 by 20 field, a gate at `29 0 1 1` is at `39 0 1 1` after `field 30 20` and `field 40 20`, since it was in the corner in between.
