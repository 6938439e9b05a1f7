# Notes

## Open questions about the spec
- **What does a running step hold?** The spec doesn't say whether a result can take the place of its inputs. Here it can't: a step holds its children's results, its own result and its scratch space at once, beside every other result that's waiting for its parent. That never promises less memory than a caller needs.
- **Can a result have two parents, or a computation two roots?** The spec says "a tree", so a node names one parent, and a second root is refused.
- **How large can sizes be?** The spec gives no limit. Memory is reported as an Int, so a tree is refused if all its results together, plus its largest scratch space, exceed 2^63 - 1. That refuses a few trees whose best plan would fit, but planning can then never fail.

## Rules that must always hold
1. Every node runs once, after its children.
2. Each result is held until its parent finishes, and is freed then. The root's is never freed.
3. The reported peak and profile are exactly what a replay of the plan uses.
4. The branch-at-a-time plan finishes each branch before it starts another, and no order that does so peaks lower.
5. No order at all peaks lower than the overall plan, so it never peaks higher than the branch-at-a-time plan.
6. The overall plan interleaves branches only when that lowers the peak.
7. Every tree whose total fits is accepted, and gets both plans.

## Other rules
- In the branch-at-a-time plan, branches that give back as much as each other, from peak to end, run in the order of their numbers.
- A step lists the results that it frees in the order of their numbers.
- A refused order is reported by its first fault, and a cycle by a node that's on it. If several children haven't run, or several nodes never do, the error names the lowest number.
