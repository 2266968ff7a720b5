# Reviews
Settled since: crossing a lost gate (3 in the first review), and 1, 5 and 7 in the second. Targets and limits no longer wait for slow plans to be measured, and README.md has those plans' times (8 in the first, and 2 in the second). The other gaps stay as built.

## 2027-01-08, at 830da3e
**No bug was found.** All of this was tried on the built server:
- About 145,000 random changes on small fields, 9,000 of them accepted resizes, against a model written for the review. It agreed on the kind of each refusal, places and names, flows, targets, walks, lane lengths, times to clear and `narrowed-gate` lines. Each drop matched its preview, and each plan survived a kill.
- About 90,000 more on cluttered fields of up to about 160 m a side, with many gates and counted areas. None panicked or took over 0.4 s.
- The edges of numbers and of a line's length, odd text, a line cut short by a hang-up, and news during half a line.
- A stranger, 200 bad tokens, 500 idle connections, and 100 races between two fences that together cut off the exit.
- Kills and shutdowns during a run of resizes, a shutdown during a slow change, and a second server on the same folder.
- Each data file cut short, emptied, removed and corrupted. The server had the whole plan or refused to start, except as in 7 below.
- Nine 500 by 500 m plans with 32 counted areas: open sides, markets, long strips and winding ways. See 8 below.

### For the owner to decide
Each of these was seen. None is counted as a bug, but each could hurt a user. The worst come first.

1. **The limit can pass a long area that needs three times as long.** README.md's example is 37 s against 55, but the gap can be far wider, and it affects flows and targets too. Send `field 60 30`, `place gate e 59 0 1 30`, `place gate s 0 29 50 1`, `place crowd pit 0 0 50 2`, `place fence bar 0 2 40 1` and `people pit 500`. It shows `clear 42`, `target pit flow 700` is `met`, and `clear-limit 60` is accepted. The pit is full, so 400 of its people are in a dead end 2 m wide. As an area of their own, they get a flow of 132 and `clear 182`. Should the server warn of such an area?
2. **The limit ignores an area with no head count, without a warning.** Under `clear-limit 60`, a 20 by 10 m area was accepted whose 1,000 people would have got `too-slow e 237`. After the last count is cleared, all gates but one can be removed, and the limit stays set. Likewise, a target that needs the whole of the only gate stays `met` beside a larger area that has no target.
3. **People may walk through a lost gate, and one opening may count as two gates.** Send `field 40 20`, `place gate e 39 5 1 10`, `place gate e2 39 15 1 5`, `place crowd a 2 5 10 6`, `people a 60` and `clear-limit 60`. Then `place fence f 38 15 1 5` boards up all of e2's front and is accepted, with `clear-without e 55`, though the only way to e2 is through e. Splitting an only gate into two halves that touch also turns `too-slow e never` into `ok`.
4. **Walking takes no time.** An area with `walk a 502` showed `clear 28`, and passed `clear-limit 60`.
5. **A post's only lane may use the gate that's lost.** With one gate of 4 m and one of 3 m, a limit is accepted, though removing the first gets `blocks-lane`.
6. **A stall one metre in front of a gate can narrow it with nobody told.** Send `field 40 20`, `place gate e 39 5 1 10`, `place crowd a 2 5 10 6` and `place fence w 20 2 1 18`. Then `place stall bar 35 5 3 10` leaves 4 m of the gate's 10 usable. It gets no `narrowed` line, since the fence's gap is narrower, and no `narrowed-gate` line, since it doesn't touch the gate. It shows only once the fence is removed.
7. **A data file that's cut short after a kill loses confirmed changes.** With half of `state.1`'s contents gone, the server started at revision 8 of 15, and only its log said that it had dropped an incomplete line. After a clean stop, the same damage is refused. So take care when copying a killed server's folder.
8. **A winding way out is slower than any time in README.md.** On a 500 by 500 m field, with 32 counted areas in the west, 32 gates of 12 m in the east and six staggered 445 m fences between them, a change took 14 s, setting a limit with no slack 25 s, and starting the server 19 s. With three fences, a change took 13 s. Other changes wait meanwhile.
9. **A drop undoes another organizer's resize.** ann drags a 2 by 2 stall, bo makes it 6 by 6, and ann's drop makes it 2 by 2 again. Her preview does show that.
10. **Giving land back and renting it again can move a north gate.** On a 40 by 20 field, a gate at `29 0 1 1` is at `39 0 1 1` after `field 30 20` and `field 40 20`, since it was in the corner in between.

## 2027-01-08, at 20f9f60
**No bug was found.** This review looked where the one above didn't, again on the built server:
- About 94,000 random changes by three organizers, 30,000 of them accepted, against a new model of the lines that weren't compared before: where `narrowest` and `bottleneck` lines lie and whom they name, `narrowed` lines, the thing after `with`, each lane's rectangles, the map, and that the news adds up to `show`.
- Six organizers dragging, dropping and resizing at once. All heard the same news, and each resting drag got its preview. Twenty who reset their connections just after a drop were each announced by name.
- A client that stops reading during a drag, one that only watches, half a line left for 30 s, a flood of `show` and `map`, a script of 2,500 lines sent at once, and the server's own output sent back to it.
- Data saved by two older builds, after a stop and after a kill. It was read unchanged, and those builds then refused the newer data.
- The data folder reached through a link, and removed, replaced or emptied while in use. Writes that fail for a while and then work. See 6 below.
- Odd `TOKENS`, and about 40 plans of 400 to 500 m in length with up to 32 counted areas. None panicked. See 2 and 8 below.

### For the owner to decide
Each of these was seen, and none is counted as a bug. The worst come first, and the ten above still stand.

1. **Halving a gap that two crowds share gets no `narrowed` line.** Send `field 40 30`, `place gate e 39 2 1 8`, `place gate e2 39 20 1 8`, `place fence n 20 0 1 7`, `place fence s 20 23 1 7`, `place crowd a 2 2 3 3`, `place crowd b 2 22 3 3`, `people a 45` and `people b 45`. Then `place stall bar 20 7 2 8` takes everyone's way out from 16 m to 8, and `clear` from 6 to 11. No one area or gate had more than 8 m, so nothing is said to be narrowed, though the block's `narrowest` and `bottleneck` lines do name the stall. Two areas of 700 people went from `clear 64` to `clear 128` in the same way. Should everyone's way out get a `narrowed` line too?
2. **A large plan can take over half a minute a change, even with no winding way.** On a 500 by 500 m field with nearly 300 scattered stalls, 32 counted areas in the west and 32 gates of 4 to 27 m on the east and south, a change took 21 s, and setting a limit with no slack 37 s. After that, even setting a walk target took 34 s. With three long fences, such a limit took 51 s. README.md's slowest figure is 7.5 s. Previews also wait for one another: on a winding plan, a drag that merely overlapped something waited 47 s behind someone else's.
3. **The limit can be got round, and the plan doesn't say by whom.** Under `clear-limit 30`, bo's narrowing of a gate got `too-slow s 137`. After `flow-rate 1000`, it was accepted. Lowering a head count is just as free. Those who are connected see whose changes they were, but `show` puts no name on a setting, and still has the area as ann's after bo has cut its count from 300 to 30.
4. **A lane may need turns that no ambulance could make, and may fill the only exit.** The vehicle is a square, so a 4 m alley between stages with two right-angle bends passes. And with one 4 m gate, a post's lane takes all of it, while a crowd's target for all 264 people a minute shows `met`.
5. **Picking a thing up and putting it back takes the blame for it.** ann places fence `w`, and bo drags it and drops it where it was. From then on, `narrowest` lines have `w:bo`, and ann's stall in the gap gets `cuts-off e a with w:bo`.
6. **One change is confirmed after the data folder has been swapped.** With the running server's folder renamed and a copy put in its place, the next change got `ok 6`, and later ones `not-saved`. A restart came up at revision 5. Emptying the files in place also let one `ok` through, and the server then refused to start. A removed folder starts an empty plan with only a warning in the log, unless `DATA_THERE=1` is set, which README.md doesn't mention.
7. **`drag move` doesn't move a new thing's outline.** After `drag place stall beer 10 0 2 2`, `drag move beer 20 0` gets `error missing beer`, and `drop` puts the stall at 10 0. Such a drag has to be moved by another `drag place`, but README.md's "Begins this connection's drag, or moves it on" can be read the other way.
8. **The server starts with tokens that are useless or weak.** With `TOKENS='ann:correct horse battery staple'`, ann's `hello` always gets `error say-hello`. A token of one letter is accepted too.
