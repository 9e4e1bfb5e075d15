# Notes

## Open questions about the spec
SPEC.md is a short brief. These are the larger things that it leaves open, and what was decided.

- **Does a game end?** Here it does. A season lasts 720 days, the most territory wins, and then a new hillside opens with every spring free.
- **Who supplied a layer that came from mixed water?** Whoever gave the most of its minerals.
- **Does chipping erase the past?** It uncovers older stone, which can change the owner. But a core sample still lists what was chipped away.
- **Who may join?** Anyone who can reach the server, until its six springs are taken. Nothing stops one person from taking several.

## Rules that must always hold
1. No water appears or vanishes. All that the springs gave is stored, has evaporated or has drained away.
2. A pool has one level, even when it was two pools yesterday, and it never stands above its rim.
3. A pool spills only once it reaches its lowest outlet. Water never runs uphill.
4. A spot belongs to whoever supplied its top layer of stone, and its core never forgets a past owner.
5. Thinner water never leaves less stone than thicker water with the same minerals.
6. Only I can spend my effort, and nobody gets a move without paying for it.
7. Once the server has confirmed my spring or my move, a crash doesn't lose it.
