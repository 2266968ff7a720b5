# Notes

## Open questions about the spec
None.

## Rules that must always hold
1. Placed things never overlap, and all of them are on the field.
2. Every crowd area can walk to every exit. Two moves that are harmless separately are never both accepted if together they cut one off.
3. Every first aid post keeps a connected lane of the required width to a gate.
4. No area holds more than 5 people a cell.
5. The plan never shows more people getting out than the narrowest point lets through, and all the areas whose flow targets show `met` can get out at those rates at the same time.
6. A time that's shown is never shorter than any cross-section needs for the whole areas behind it. No change is accepted that leaves a limit set, unless everyone counted can then get out within it, whichever one gate is lost, so two changes that together break it are never both accepted. Neither a time nor the limit relies on anyone crossing the lost gate. A saved plan that's over its limit still opens.
7. An accepted change does all that was asked, and leaves every other thing alone, except that a resize carries all the gates on the east and south edges along, in the same change and at the same size. A drop does what its preview said, unless the outline or the plan has changed since.
8. A change that was confirmed is never lost. One that was refused, or is still being dragged, changes nothing.
9. Everyone sees the same changes in the same order, each under the name of the organizer who made it. A client that follows the news has the plan that `show` sends.
10. Everyone is told who made a gate's opening smaller. With two or more crowd areas, they're also told who narrowed everyone's way out, other than by changing an area.
11. A thing bears the name of whoever last gave it a different place or size.

## Other rules
- Every gate is an exit, and every crowd area must be able to walk to each one, even if others are open. A gate serves people and, if it's wide enough, vehicles. An opening in an inner fence is just a gap.
- Someone who missed a change isn't told later who narrowed a gate or everyone's way out. Those lines are only in the change's block, so a client that's sent the whole plan in its place doesn't get them.
- People may walk through any crowd area, but no lane crosses one, and nothing stands in one.
- The thing after `with` in a refusal is the newest that matters, and putting a thing back where it was doesn't make it newer. Only exits and lanes count there, so a thing is named even if the change would still be `overcrowded` or `too-slow` without it.
- People walk from cell to cell, never diagonally. So a slanting walk is overstated and a slanting gap counts as its longer side, both of which err on the safe side.
- A flow is the narrowest cross-section's width times the flow rate. Of several that are equally narrow, the one nearest the gates is shown.
- Another gate's cells count as ground that people can walk on, so two gates that touch each keep an opening there. `narrowed-gate` lines come in order of the gates' names.
- A field with no crowd area has no flows, and needs no gate. So place a gate before the first crowd area or first aid post.
- A vehicle has to reach a side of the post, and fit through one gate. Lanes may overlap, and one is rerouted whenever there's another way.
- Every organizer may change anything, including the settings and others' things. If two move the same thing, the later move stands.
- An outline reserves no ground and locks nothing. A drop puts the thing where its outline is, at that size, and ends the drag even if it's refused.
- A drag belongs to the thing that it picked up. Once that's removed, the drag's preview, its further moves and its drop all get `missing`, even if a newer thing has the same name.
- A drag that moves faster than the field can be measured gets previews for only some of its positions, but always for the one where it rests.
- A `drag move` of a thing that's on the field takes that thing's size unless one is given, even if the drag had resized its outline. One that names another thing picks that up in the same drag, and one that gets an error leaves the drag as it was.
- The map draws things over narrowest points, so one that's in a gate or a crowd area has no `!`.
- A resize is judged with all its gates in their new places, so one may land where another was. If one would land on something, the resize gets `overlaps` with that thing's name, as a `move` would. `outside` comes first.
- Only where a gate is now decides whether it's carried. So a one-cell gate in the north-east corner goes with the east edge, as does every gate of a field that's one cell wide.
- A drag of a gate goes on when a resize carries the gate, and its outline stays where it was.
- A client that falls more than 1 MiB of news behind is sent the whole plan in place of what it missed. A block counts for at most 256 KiB of that. A client that reads nothing for a minute while news is waiting is disconnected.
- A request may be 1,024 bytes long, not counting its newline. One that's longer, or takes over 30 s to arrive, ends its connection.
