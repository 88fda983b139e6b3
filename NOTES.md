# Notes

## Open questions about the spec
- **Are the two limits set for each paddock, or for the farm?** Here each paddock has its own. A manager who wants one pair gives every paddock the same.
- **Who changes a herd?** Here any grazier may change any herd and any stay, and so may the manager. Herds have no owners.
- **May two herds share a paddock?** Here they may not, even if its minimum rest is 0.
- **What if the grass is measured, and there's less than the plan needs?** The spec checks every edit, so the measurement is refused too, until the stay that's named has been shortened or canceled. The same goes for a herd that has already grown.

## What must always hold
1. No herd is planned into a paddock that hasn't had its minimum rest.
2. No herd is planned to leave less than the residual cover, whichever edit took the grass: its own, another herd's or the manager's.
3. A paddock holds one herd at a time, and a herd is in one paddock at a time.
4. A refused edit changes nothing, and names a stay that really falls short, and by how much.
5. Two edits made at once can't both succeed if together they break a limit, and an edit that was accepted isn't lost.
6. Only the manager changes a paddock or its limits, and nobody sees or changes anything without a token.
7. The past can't be rewritten: no edit changes where a herd was, or what it ate, before today.
