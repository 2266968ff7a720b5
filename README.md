# Festival Ground Plan

This is a TCP server on which a festival's organizers lay out one field together, and see at once whose change narrows an exit or blocks a vehicle lane.

After each change, the server works out how far each crowd has to walk and how many people a minute can get out. It compares those with the organizers' targets, and tells everyone where the narrowest points are and who narrowed them. Given head counts, it also says how long the field takes to clear, even with one gate lost. While someone drags a thing, the others see its outline and a preview of its effect.

A missed target is only a warning. But the server refuses a change that would cut off an exit, block a first aid post's vehicle lane, overcrowd an area or break the licence's limit on the time to clear. Before you rely on its figures, read [what they can't promise](#what-the-figures-cant-promise).

## Running it

    stet build
    TOKENS=ann:change-me-0123456789,bo:change-me-9876543210 tmp/main --listen 127.0.0.1:7000 --data data

`TOKENS` lists the organizers, each with a secret token. Use random ones. The connection isn't encrypted, so put a tunnel in front of it on a network that you don't trust. The plan is saved in the `--data` folder.

To keep that data safe:
- Set the environment variable `DATA_THERE=1` once there's a plan. The server then refuses to start if its folder is missing. Without it, the server starts an empty plan, with only a warning in its log.
- Don't swap or replace the folder while the server is running. It can confirm one more change that's then lost.
- Don't trust a partial copy of a killed server's folder. It can open at an earlier revision, with only a line in the log to say so. Stop the server cleanly, and then copy the whole folder.

## An example
Start the server with a new data folder, and connect with any line client, such as `nc 127.0.0.1 7000`. These lines sign in as ann, and lay out two gates, a fence, a first aid post and a crowd of 300. She'd like 450 people a minute to be able to leave, and the field has to clear in 60 seconds with either gate lost.

    hello change-me-0123456789
    field 30 12
    place gate east 29 2 1 8
    place gate south 22 11 5 1
    place fence wall 16 3 1 4
    place aid post 0 9 3 3
    place crowd main 2 1 10 6
    target main flow 450
    people main 300
    clear-limit 60

The server answers each change with what it made different, and then `ok 1` to `ok 9`.

Now sign in as bo on a second connection. From here on, every line of his session is shown, and `>` marks those that he sends. He first gets ann's whole plan. The crowd's way out is 8 m wide, and it clears in 35 seconds, or 55 without the east gate.

    > hello change-me-9876543210
    plan 9
    field 30 12
    lane-width 4
    flow-rate 66
    clear-limit 60
    thing gate east 29 2 1 8 ann
    flow east 528 width 8
    narrowest east 8 at 29 2 1 8 east:ann
    thing crowd main 2 1 10 6 ann
    people main 300
    flow main 528 width 8 target 450 met
    walk main 28
    narrowest main 3 at 16 0 1 3 wall:ann
    narrowest main 5 at 16 7 1 5 wall:ann
    thing aid post 0 9 3 3 ann
    lane post 19 3,8,23,4
    thing gate south 22 11 5 1 ann
    flow south 330 width 5
    narrowest south 5 at 22 11 5 1 south:ann
    thing fence wall 16 3 1 4 ann
    clear 35 width 8 for main
    bottleneck 3 at 16 0 1 3 wall:ann
    bottleneck 5 at 16 7 1 5 wall:ann
    clear-without east 55 width 5 for main
    bottleneck 5 at 22 11 5 1 south:ann
    end
    ok bo

His beer stall takes 2 m of the gap north of the fence. It's accepted, but the target is now missed. Ann gets the same block, which says that bo narrowed the way out.

    > place stall beer 16 0 3 2
    change 10 bo
    thing stall beer 16 0 3 2 bo
    thing gate east 29 2 1 8 ann
    flow east 396 width 6
    narrowest east 1 at 16 2 1 1 beer:bo wall:ann
    narrowest east 5 at 16 7 1 5 wall:ann
    thing crowd main 2 1 10 6 ann
    people main 300
    flow main 396 width 6 target 450 missed
    walk main 28
    narrowest main 1 at 16 2 1 1 beer:bo wall:ann
    narrowest main 5 at 16 7 1 5 wall:ann
    clear 46 width 6 for main
    bottleneck 1 at 16 2 1 1 beer:bo wall:ann
    bottleneck 5 at 16 7 1 5 wall:ann
    clear-without east 55 width 5 for main
    bottleneck 5 at 22 11 5 1 south:ann
    narrowed main from 8 to 6 by bo
    narrowed east from 8 to 6 by bo
    end
    ok 10

He tries the next stall as a drag. The preview warns that it would block the post's lane, so he sends `cancel` and not `drop`. A narrower south gate is refused, since the field would then need 69 seconds without the east one.

    > drag place stall tacos 16 10 3 2
    outline 1 bo stall tacos 16 10 3 2
    ok 1
    preview 1 10 tacos 16 10 3 2
    refused bo blocks-lane post with wall:ann
    end
    > cancel
    outline-gone 1
    ok
    > move south 22 11 4 1
    refused bo too-slow east 69
    error too-slow east 69

The map draws the field, with `!` for the narrowest points and `=` for the lane.

    > map
    map 10
    |................SSS...........|
    |..cccccccccc....SSS...........|
    |..cccccccccc....!............G|
    |..cccccccccc....#............G|
    |..cccccccccc....#............G|
    |..cccccccccc....#............G|
    |..cccccccccc....#............G|
    |................!............G|
    |...=============!=========...G|
    |+++=============!=========...G|
    |+++=============!=========....|
    |+++=============!=====GGGGG...|
    end
    ok

## The protocol
A cell is one metre square. A RECT is `X Y WIDTH HEIGHT`, from the north-west corner at 0 0. A name is 1 to 32 of `a-z`, `0-9`, `-` and `_`.

| Request | What it does |
|-|-|
| `hello TOKEN` | Signs in, and gets the plan. It has to come first |
| `place KIND NAME RECT` | Adds a `stall`, `fence`, `stage`, `aid` (a first aid post), `crowd` (a crowd area) or `gate`. A gate is one cell deep, along the field's edge |
| `move NAME X Y [WIDTH HEIGHT]`, `remove NAME` | Moves, resizes or removes a thing. A move or drop that leaves its place and size as they are gets the next revision, with an empty block, and the thing keeps the name that it bore |
| `drag place …`, `drag move …` | Begins this connection's drag, or moves it on. While it's of a new thing, `drag move` with that name moves the outline, which keeps its kind, and its size unless one is given. If the name has been taken, its preview and its drop get `exists` |
| `drop`, `cancel` | Ends the drag, with or without making its change |
| `target CROWD flow N`, `target CROWD walk N` | Sets the least people a minute, or the most metres. `none` clears it |
| `people CROWD N` | Sets an area's head count, at most 1,000,000 and at most 5 a cell. It stays when the area moves, and `none` clears it |
| `field WIDTH HEIGHT` | Sizes the field: 100 by 60 at first, and at most 500 by 500. Gates on the east and south edges go with them |
| `lane-width N` | Sets how wide lanes have to be: 4 m at first, and at most 20 |
| `flow-rate N` | Sets how many people pass a metre of width in a minute: 66 at first, and at most 1,000 |
| `clear-limit SECONDS` | Sets the longest that the field may take to clear with any one gate lost, at most 86,400. There's none at first, and `none` lifts it |
| `show`, `map` | Sends the plan again, or draws it |

`field` carries a gate whose cells are all in the last column to the new last column, and one whose cells are all in the last row to the new last row. A one-cell gate in the south-east corner does both, and a gate that only touches the edge with one end stays where it is. A gate keeps its size and its place along the edge, and if it has moved, it bears the name of whoever resized the field. If one would stick out past the end of its edge or land on something, the resize is refused and no gate moves.

Each request gets one reply, a line that begins with `ok` or `error`. `ok` is followed by the new revision for a change, which is on disk by then, and by the drag's id for a drag. A change's news comes before its reply.

| Error | Meaning |
|-|-|
| `overlaps NAME`, `outside NAME`, `off-edge GATE` | It doesn't fit |
| `cuts-off GATE CROWD`, `no-exit CROWD`, `blocks-lane POST` | It isn't safe. `with NAME:WHO` may follow, naming a thing without which the exits and lanes would have stayed open. Only the 16 obstacles that were placed or moved last are tried |
| `overcrowded CROWD` | The area would hold more than 5 people a cell. Every other error but `too-slow` comes first |
| `too-slow GATE SECONDS`, `too-slow GATE never` | The `clear-without` line would have these figures, which break the limit. A plan with no head counts is within any limit |
| `missing NAME`, `exists NAME`, `not-a-crowd NAME`, `not-dragging` | It doesn't suit the plan as it is |
| `too-many KIND` | There's room for 1,000 stalls, 1,000 fences and 32 of each other kind |
| `bad-line usage`, `name`, `kind` or `number` | The command has a mistake |
| `bad-line unknown`, `say-hello`, `bad-token`, `try-later` | The server then closes the connection |
| `not-saved`, `maybe-saved` | The disk failed or the server is stopping. After the second, look at the plan before you try again |

News can come at any time between replies. The first three of these are blocks, which finish with `end`.

| News | Meaning |
|-|-|
| `plan REVISION` | The whole plan. Forget what you had, outlines too. Drags under way follow it |
| `change REVISION WHO` | What one change made different |
| `preview ID REVISION NAME RECT` | What a drop at RECT would make different, or its `refused` line. It holds until the next change |
| `outline ID WHO KIND NAME RECT`, `outline-gone ID` | A drag has moved, or ended |
| `refused WHO ERROR` | Someone tried a change that isn't safe |
| `bye REASON` | The server is closing the connection: `shutdown`, `full` or `too-long` |

| Line in a block | Meaning |
|-|-|
| `field …`, `lane-width …`, `flow-rate …`, `clear-limit …` | The settings. The last is there only while a limit is set, or as `clear-limit none` in the change that lifts it |
| `thing KIND NAME RECT WHO`, `removed NAME` | A thing, and who last gave it a different place or size. Its lines of the next five kinds follow, and replace all that it had |
| `people CROWD N` | Its head count |
| `flow NAME PEOPLE width METRES` | People a minute, from a crowd area to all gates, or from all crowd areas to a gate. `target N` may follow, with `met`, `missed` or `missed-together` |
| `walk CROWD METRES` | The longest walk to a nearest gate. `target N` may follow, with `met` or `missed` |
| `narrowest NAME METRES at RECT NAME:WHO …` | One opening of the narrowest cross-section, and the things that form it |
| `lane POST METRES X,Y,WIDTH,HEIGHT …` | A shortest lane to a gate, as a chain of rectangles |
| `clear SECONDS width METRES for CROWD …` | The time to clear, and the slowest group. It follows the things, while any area has a head count. When a line of these three kinds differs, a block has them all, and they replace the old ones. When the last count goes, it has `clear none` |
| `clear-without GATE SECONDS width METRES for CROWD …` | The same with one gate lost: the one whose loss gives the most whole seconds, or the first by name on a tie. If a loss leaves a counted area with no way to another gate, it's `clear-without GATE never`, which is worse than any time and has no `bottleneck` lines |
| `bottleneck METRES at RECT NAME:WHO …` | One opening of the cross-section of the group above it, as in `narrowest` |
| `narrowed NAME from METRES to METRES by WHO` | This change narrowed that crowd's way out, or that exit. A change to a crowd area may lower an exit's flow, but doesn't narrow it |
| `narrowed-all from METRES to METRES by WHO` | With two or more crowd areas, this change narrowed everyone's way out: the narrowest cross-section between all of them together, counted or not, and all the gates. It follows any `narrowed` lines. Placing, moving, resizing or removing a crowd area gets none |
| `narrowed-gate GATE from METRES to METRES by WHO` | This change made that gate's opening smaller, whether or not any flow changed. These follow any `narrowed` and `narrowed-all` lines. A gate gets none for being placed or removed |

A flow's figures are for its area alone, but flow targets are judged with everyone leaving at once. People leave in files a metre wide, no two of which share a cell. An area needs its target divided by the flow rate, rounded up, and takes no more files than that. A target is `missed` if the area misses it even alone, though that area still competes for room. It's `met` if every arrangement that gets the most files out gives the area its whole need, and otherwise it's `missed-together`.

A gate's opening is the number of its cells that share a side with a cell that people can walk on, outside that gate. So an obstacle that doesn't touch the gate shows only in the flows.

A group is one or more areas with head counts. Its width is the narrowest cross-section between the whole group and the gates, and its time is its people × 60 ÷ (width × flow rate) seconds. The field's time is the slowest group's, rounded up. Groups are compared before rounding, and a tie goes to the one with the most areas. Flow targets play no part in it. The limit binds every change, including the one that sets it.

A lost gate counts as a fence would, so nobody walks on its cells, and `bottleneck` lines may name it.

A plan that's read from disk is checked again for overlaps, edges, exits, lanes and overcrowding, and the server won't start if it fails. One that's over its limit opens unchanged, with its true times, and the log says that it's over. Every change then gets `too-slow`, unless it leaves the plan within its limit or lifts the limit.

## What the figures can't promise
A real crowd can be slower than the flows, targets and times say, and the limit is judged by those same times.
- **A long area that's partly fenced in can show far too short a time.** People may set out from any cell of their area, so a narrow place that holds up only part of it is missed. A full pit of 50 by 2 m behind a 40 m barrier shows 42 seconds, though the 400 people in its dead end need 182. Its flow is overstated in the same way. Split such an area at the barrier's ends.
- **Walking takes no time.** A time to clear is only the time spent passing the bottleneck.
- **Only the people that the plan knows of are counted.** An area with no head count plays no part in the times or the limit, so a lost gate may even leave it with no way out. An area with no flow target takes no room from those that have one.
- **Any organizer can get round the limit,** by raising the flow rate or lowering a head count. Those who are connected see who did it, but the plan doesn't keep that name.
- **Gates are lost one at a time, and two gates side by side count as two,** even if one mishap would shut both. So lay out each opening as one gate.
- **A lane may have turns that no ambulance could make.** A vehicle is taken to be a square as wide as the lane, which needs no more room to turn. A lane may also fill a gate that a crowd needs, and it needn't survive the loss of a gate.

## What's proved, checked and tested
**These are proved:**
- No two placed things share a cell, all are on the field, and every gate lies along one of its sides.
- No change is saved that leaves an area with more than 5 people a cell.
- An accepted change does what was asked, under its organizer's name, and leaves every other thing and setting alone, apart from the gates that a resize carries. A refused change leaves the plan as it was.
- A thing bears the name of whoever placed it, or last gave it a different place or size.
- A drop never moves a newer thing that has taken the name of the one that was picked up. Moving an outline on under the same name never swaps it for another thing, and a new thing's outline can always be moved on.
- An accepted resize carries every gate that lies along the east or south edge, in one revision. It moves nothing else, changes no thing's size, and puts its organizer's name on just the gates that moved. Everything fits a field that's at least as wide and as high as before.
- A change is checked first for fit, and then for safety. It passes the first check exactly when its names suit the plan, everything fits, and there aren't too many of a kind.
- Each save that alters the plan is its next revision. The store also checks that as it writes.
- Comparing the plans from before and after a change finds every gate whose opening is smaller, with its true openings for the `narrowed-gate` line.

These proofs cover the plan itself. What leads to it and from it is only tested: reading a request, knowing who sent it, remembering what a drag picked up, choosing which error to name, and writing and sending every line, including its figures.

**These are checked on every change.** A search finds each of them, and a small check goes over what it found. It's proved that the check passes only what's true, and that no saved change, measured flow or time can skip it, in a plan or a preview. A change that leaves the field, the flow rate, the head counts and every thing's place and size as they are keeps the widths and times that were checked before, and it's proved that those still hold. A failed check is a panic, and that the searches always pass is only tested.
- Every crowd area can walk to every gate. It's proved to follow that no enclosure, of any shape, has part of a crowd area on one side and part of a gate on the other.
- Each first aid post has a clear lane of the required width from its side to a gate. It's proved to follow that a vehicle of that width can get from a gate to the post's side. That the `lane` line and the map show such a lane is only tested.
- For each flow by itself, as many people as its width can walk out side by side. It's proved to follow that no cross-section of that way out lets fewer people through than the flow.
- All the crowd areas whose flow targets are `met` can get out at those rates at the same time.
- After any change that leaves a limit set, the ways out have room to pass everyone counted within it, at the flow rate, whichever one gate is lost, with nobody setting foot in that gate. It's proved to follow that no cross-section needs longer than the limit for the whole areas that are behind it.
- The same goes for the `clear` time with all gates, and for the `clear-without` time with any one lost.

**These are only tested:**
- Thousands of random changes on small fields are compared with a plain model. That tests that a change is refused as unsafe only when it has to be, that a flow isn't understated, and that `met` and `missed-together` go to just the right areas. It also tests each walk, lane, target and narrowest point, and each `narrowed`, `narrowed-all` or `narrowed-gate` line.
- The same changes test that widths and times that are kept give the same lines as measuring afresh.
- A model that measures every group tests that a time isn't overstated, that it names the right group, width, gate and bottleneck, and that `never` and `too-slow` come only when they have to.
- Random changes and drags go through the whole server. They test that a client who follows the news has what `show` sends, and that each drop does what its preview said. They also test that all hear the same changes in the same order and under the right names, even when they act at once, and that waiting for a reply delays nobody's news.
- Examples and simulated faults test the protocol, signing in, which thing a refusal blames, a client that falls behind, and `DATA_THERE`. They also test that a saved plan opens over its limit, that a confirmed change survives a crash or a power failure, and that a resize is saved with all its gates or not at all.

`stet prove` checks the proofs, and `stet test --thorough --scripts` runs the tests.

## How long a change takes
| Plan, on four cores | A change | Under a limit with no time to spare |
|-|-|-|
| 300 by 200 m, with 200 stalls, 8 counted areas and 8 gates | 0.2 s | 0.25 s |
| The largest: 500 by 500 m with every quota used up, but no head counts | 0.4 s | |
| The same, with all 32 areas counted | 2 to 4 s | 3 to 8 s |
| 500 by 500 m, with 32 gates, and 32 unevenly counted areas behind 290 scattered stalls | 11 s | 16 s |
| The same, behind six staggered 445 m fences instead | 15 s | 30 s |

**These aren't upper bounds, and they vary a lot with the layout and the machine.** On another four-core machine, the changes in slow/slowest.py took about twice as long, up to 64 s. That script times the last two plans, and slow/counted.sh times the largest.

Other changes wait their turn meanwhile, but outlines and other replies don't. A preview or a restart takes about as long as a change, and previews wait for one another. A `target`, `lane-width` or `clear-limit` measures no width or time again, so it takes a few tenths of a second at most, once its turn has come.

## The code
- layout.stet keeps things apart, and safety.stet has the rules for exits, lanes, overcrowding and the limit. Its routes come from routes.stet. effects.stet says what each change has to do, and harms.stet what must never happen. Only proofs use those two.
- survey.stet gathers a plan's figures, and keeps the last ones when sameness.stet says that they still hold.
- widths.stet measures the ways out and targets.stet judges the flow targets, with flow.stet and pinches.stet. capacity.stet checks what they find.
- clearing.stet finds the times to clear and the worst gate to lose, with traffic.stet, and evacuation.stet checks each time. timings.stet adds their bottlenecks.
- narrowings.stet decides what a change narrowed, and gates.stet measures a gate's opening for it.
- changes.stet and previews.stet put news in room.stet's feed, and sessions.stet and talk.stet serve one connection. protocol.stet reads lines, and wording.stet writes them.
- main.tests and scenes/ test the whole server on a simulated machine. The scripts in test/ run the built one, and those in slow/ are run by hand.
