# Notes

## Open questions about the spec
- **What does a running step hold?** The spec doesn't say whether a result can take the place of its inputs. Here it can't: a step holds its children's results, its own result and its scratch space at once, beside every other result that's waiting for its parent. That never promises less memory than a caller needs.
- **Can a result have two parents, or a computation two roots?** The spec says "a tree", so a node names one parent, and a second root is refused.
- **How large can sizes be?** The spec gives no limit. Memory is reported as an Int, so a tree is refused if all its results together, plus its largest scratch space, exceed 2^63 - 1. That refuses a few trees whose best plan would fit, but planning can then never fail. For example, a chain of a million results of 10 TB each is refused if it's counted in bytes, though it only ever holds 20 TB. A larger unit gets around that. The alternative is to refuse a tree only when its plan's peak doesn't fit, so that the planners and `replay` could fail too.
- **Should each branch be interleaved only if that helps?** The spec says to interleave "when that beats finishing them one at a time". Here that's decided once, for the whole tree. So if two large branches have to be interleaved, two tiny ones beside them may be as well, though running those whole gives the same peak. The alternative is to keep as many branches whole as the lowest peak allows, which would suit a caller for whom switching branches has a cost.

## Rules that must always hold
1. Every node runs once, after its children.
2. Each result is held until its parent finishes, and is freed then. The root's is never freed.
3. The reported peak and profile are exactly what a replay of the plan uses.
4. The branch-at-a-time plan finishes each branch before it starts another, and no order that does so peaks lower.
5. No order at all peaks lower than the overall plan, so it never peaks higher than the branch-at-a-time plan.
6. The overall plan interleaves branches only when no branch-at-a-time order reaches its peak.
7. Every tree whose total fits is accepted, and gets both plans.
8. A program that says `must not panic` and `must terminate` can make every call.

## Other rules
- In the branch-at-a-time plan, branches that give back as much as each other, from peak to end, run in the order of their numbers.
- A step lists the results that it frees in the order of their numbers.
- A refused order is reported by its first fault, and a cycle by a node that's on it. If several children haven't run, or several nodes never do, the error names the lowest number.
