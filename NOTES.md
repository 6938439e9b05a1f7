# Notes

## Open questions about the spec
None.

## Rules that must always hold
1. Every node runs once, after its children.
2. Each result is held until its parent finishes, and is freed then, except for any part that the parent's result has taken over. The root's is never freed. In a budgeted plan, some of it may wait on disk.
3. The reported peak and profile are exactly what a replay of the plan uses.
4. The branch-at-a-time plan finishes each branch before it starts another, and no order that does so peaks lower.
5. No order at all peaks lower than the overall plan, so it never peaks higher than the branch-at-a-time plan.
6. The overall plan interleaves branches only when no branch-at-a-time order reaches its peak.
7. Every tree whose total fits is accepted, and gets both plans, and a budgeted plan for every budget from its least to 2^63 - 1.
8. A program that says `must not panic` and `must terminate` can make every call.
9. A budgeted plan never exceeds its budget, and every figure in it is exactly what following its writes, reads, runs and frees gives.
10. Every step finds its inputs wholly in memory. Whatever is written is read back exactly once.
11. No way of spilling writes less for the same order, and no branch-at-a-time order writes less than the plan that's chosen for a budget.
12. A tree with no marks gets the same answers, as fast, as it did before nodes could be marked.
13. Marking a node never raises the lowest peak or the least budget.
14. A program that uses the package can be released, whichever calls it makes, on a machine that has never built it.

## Other rules
- A running step holds its children's results, its own result and its scratch space at once, in every call. Room that its result shares with an input counts once.
- A node is unmarked unless the caller marks it as working in place. A marked node's result takes the place of its largest input, or the lowest-numbered of those, however much of each was on disk.
- A marked result that's larger than its largest input still overwrites it, and needs new room for just the difference.
- A mark on a node with no inputs does nothing. Its step overwrites nothing, and needs room for its whole result.
- Each step names the input that it overwrites, if any, and still lists it among those that it frees. Afterward the result is held at its own size.
- A node names one parent, and a second root is refused.
- A tree is refused if all its results together, plus its largest scratch space, exceed 2^63 - 1, even if its best plan would fit, and whatever is marked. A larger unit gets around that.
- Interleaving is decided once, for the whole tree. So if two large branches have to be interleaved, two tiny ones beside them may be as well.
- In the branch-at-a-time plan, branches that give back as much as each other, from peak to end, run in the order of their numbers.
- A step lists the results that it frees in the order of their numbers.
- A refused order is reported by its first fault, and a cycle by a node that's on it. If several children haven't run, or several nodes never do, the error names the lowest number.
- A tree's least budget is the largest need of any one step: its children's results, any new room for its own result, and its scratch space.
- A budget below the least, even a negative one, is refused with the least budget and the lowest-numbered node that needs it. An invalid order is refused before the budget is looked at.
- A budgeted step writes, then reads, then runs, then frees. It reads all that's on disk of its children's results and nothing else, and never writes those.
- A step writes only if it would otherwise exceed the budget, and just enough to meet it, so a result may be written in pieces. It takes first from the result whose parent runs last, then from the lowest number, and moves on only when none of that result is left in memory.
- Writes are listed as they're taken, and reads by number, one for each child at most. None is of zero.
- A budgeted step's memory doesn't count what's on disk. The disk peak is counted after a step's writes and before its reads.
- Planning within a budget takes the overall plan's order only if that writes less than the best branch-at-a-time order. There, siblings run as in the branch-at-a-time plan, except that a branch's own peak counts as no more than the budget.
