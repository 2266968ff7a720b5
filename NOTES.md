# Notes

## Open questions about the spec
- **Is every gate an exit?** Here it is. A gate lies on the field's edge, and serves people and, if it's wide enough, vehicles. An opening in an inner fence is just a gap.
- **When is an exit cut off?** Here, as soon as any one crowd area can't walk to it, even if other exits are open. That's the safer reading, but it rules out a sealed backstage yard with a gate of its own.
- **Does a missed target stop a change?** Here it doesn't. The spec only says to compare, and a plan under way will often miss its targets. Everyone is told instead.
- **May a vehicle lane cross a crowd area, or a stall stand in one?** Here neither may.

## Rules that must always hold
1. Placed things never overlap, and all of them are on the field.
2. Every crowd area can walk to every exit. Two moves that are harmless separately are never both accepted if together they cut one off.
3. Every first aid post keeps a connected lane of the required width to a gate.
4. A change that was confirmed is never lost. One that was refused, or is still being dragged, changes nothing.
5. The plan never shows more people getting out than the narrowest point lets through.
6. Everyone sees the same changes in the same order, each under the name of the organizer who made it.

## Other rules
