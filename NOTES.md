# Notes

## Open questions about the spec
None.

## Rules that must always hold
1. Every node runs once, after its children, and finds its inputs wholly in memory.
2. Each result is held until its parent finishes, and is freed then, except for any part that the parent's result has taken over. The root's is never freed. In a budgeted plan, some of it may wait on disk, and whatever is written is read back exactly once.
3. Every figure in a plan, budgeted or not, is exactly what following its steps gives.
4. The branch-at-a-time plan finishes each branch before it starts another, and no order that does so peaks lower.
5. No order at all peaks lower than the overall plan, and it interleaves branches only when no branch-at-a-time order reaches its peak.
6. Every tree whose total fits is accepted, and gets both plans, and a budgeted plan for every budget from its least to 2^63 - 1.
7. A budgeted plan never exceeds its budget.
8. No way of spilling writes less for the same order, and no branch-at-a-time order writes less than the plan that's chosen for a budget.
9. Marking a node never raises the lowest peak or the least budget.
10. A program that uses the package can be released on a machine that has never built it, whichever calls it makes, and even if it says `must not panic` and `must terminate`.

## Other rules
These are the ones that neither SPEC.md nor README.md gives.
- The limit on a tree's total applies even if its best plan would fit, and whatever is marked. A larger unit gets around it.
- A cycle is reported by a node that's on it.
- A refused order is reported by its first fault. If several children haven't run, or several nodes never do, the error names the lowest number.
- In the branch-at-a-time plan, the sibling whose memory falls furthest from its peak to its end runs first, and ties go by number. It's the same in the branch-at-a-time order for a budget, except that a branch's own peak counts as no more than the budget.
- A step lists the results that it frees in the order of their numbers. It lists its writes as they're taken, and its reads by number, one for each child at most.
- A step picks the input to overwrite by the inputs' full sizes, however much of each was on disk.
