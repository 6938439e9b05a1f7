# Reviews

## 2027-01-07, of 588b96e, with stet 20270105-b000e3838
One bug was found. No plan was wrong. Nodes are given as (size, scratch, parent).

### Bug: a program that plans within a budget can't be released
**Input.** Make a program with `stet new caller tool empty`, add this package with `stet add PATH vendor/leastmem`, and put README.md's example under "Planning within a budget" in src/main.stet, unchanged. Run `stet release`.

**The right answer** is a release. SPEC.md asks for a package that other programs import, and this is README.md's own example. Rule 8 of NOTES.md promises every call even to a program that says `must not panic` and `must terminate`.

**What it did.** It built no release, and ended with:

    release: FAILED: the claim at deps/vendor.leastmem/src/proofs/spill_rules.stet:194 isn't proved.

- It's the same for a caller that only calls `plan_within`, or only `replay_within`, on a tree of one node, with or without `must not panic`.
- `sh slow/importer.sh` fails that way too, on a clean clone. The gate doesn't run it, and the package's own proofs pass.
- It repeats with an empty cache, and `stet prove --thorough` in the caller doesn't get past it.
- `stet build` works, and its program gives the right answers. Callers that make neither of those two calls release, as README.md's other two examples do.
- The `plan_within` caller does release against 7218053, from before nodes could be marked.

### For the owner to decide
Each of these was seen. They come from gaps that the project names, or from rules that it follows.
1. **`plan_within` can write far more than it has to.** README.md's example is 4 against 3, but a tree of 207 nodes wrote 19,803 where another order, given to `replay_within`, wrote 201. Is it enough to choose between two orders?
   - The budget is 100,000. The root and its two children have no size or scratch space.
   - Under one child are two chains of 100 nodes. Counting from the leaf, the node at place i from 0 has size 100 + i, and scratch space that makes its step need 100,000 - i.
   - Under the other are two nodes of size 50,000, each with a leaf of size 1 and scratch space 99,999.
   - The better order finishes the long chains one at a time, then their parent, and then runs both leaves before either node of 50,000.
2. **A mark can make `plan_within` write more.** Within 19, the tree (0, 0, none), (6, 11, 0), (6, 1, 0), (5, 11, 2), (3, 15, 3) writes 3. With node 3 marked, it writes 4. The ticket only rules out a higher peak or least budget.
3. **A marked result that outgrows its input is counted as growing where it is** (question 1 of NOTES.md). For (10, 0, none), (4, 0, 0), with node 0 marked, the peak is 10, and a budget of 10 is accepted. A caller whose array is copied as it grows uses 14, and the plan gives no warning.
4. **Some callers from before marks no longer compile,** though the ticket says that they need no change. `Step { node, frees, during, after } = step` runs against 7218053, and is now refused until it ends with `..`. Neither README.md nor NOTES.md says so.
5. **A write can be as small as one unit.** test/large.stet has a plan that writes one result in nearly a million pieces of 1, which would be slow on a real disk if sizes are in bytes.

### What was tried
- **Answers.** A separate program imported the package, and every field of every call's answer was compared with a new model in Python, on 21,000 trees of up to 80 nodes. They had many ties and zeros, shuffled numbers, and no, some or all nodes marked. A fifth were scaled to a total of exactly 2^63 - 1. Each got six budgets, from -2^63 to 2^63 - 1, including the least and one less. The lowest peak was checked against every order on up to 10 nodes, and the branch-at-a-time peak and writes against every such order on up to 7. All agreed.
- **Refusals.** Each kind of bad tree and bad order was refused for the right reason. A caller can't edit a `Tree`, or give a node a negative size or scratch space.
- **Speed.** Twelve more shapes of a million nodes, also marked and with shuffled numbers, took at most 3.3 s and 542 MB. Four million took at most 10.3 s.
- **Examples.** README.md's three and the demo print what they say.

## 2027-01-07, a second review, of 060cdbd, with stet 20270105-b000e3838
No new bug was found, and no plan was wrong. The bug above is still there, and the five questions above are still open.

### Bug, still open: a program that plans within a budget can't be released
**Input.** As above: README.md's example under "Planning within a budget", in a new program. Run `stet release` with `STET_CACHE` set to an empty folder.

**The right answer** is a release, for the reasons above.

**What it did.** It failed on the same claim, src/proofs/spill_rules.stet:194, in all three tries: as it is, with `STET_JOBS=2` against 588b96e, and with `must not panic` and `must terminate` added. `stet prove deps` passes in that program, and the release still fails afterward.

Two things are new, and either could make the bug look fixed when it isn't:
- **slow/importer.sh didn't show it.** It passed all three times on clean clones, twice with an empty cache, and one of those was at 588b96e. The review above saw it fail, and README.md says that it does. I don't know why the runs differ.
- **A cache can hide it.** Given the cache that slow/importer.sh leaves, the same example releases in a second. So check a fix with README.md's example and an empty cache.

### For the owner to decide
- **Question 4 above covers nodes too.** `Node { size, scratch, parent } = node` runs against 7218053, and is now refused until it ends with `..`. The ticket says that programs which describe their nodes as before need no change.

### What was tried
- **Following plans on real data.** A Python program kept each result as bytes, and made every write, read, overwrite, trim and free that a plan listed. That was on 1,200 trees of 81 to 3,000 nodes, from chains to stars, half of them with marks, and each at four budgets. Every input arrived intact, every figure matched, and no budget was exceeded. The peaks, the branch-at-a-time orders, the orders chosen within a budget and the amounts written also matched a new model.
- **Kinds of build.** A release, a plain build and a development build gave the same output on all those trees. No JavaScript or Wasm build was run.
- **No marks (rule 12 of NOTES.md).** On the 600 unmarked trees, every call gave the same answer as 7218053. Releases of both were timed on eight shapes of 10, 1,000 and a million nodes. The times were noisy, from 18% less to 22% more, and the two shapes that had slowed most ran under 1% more instructions, at 100,000 nodes. A million nodes take up to about 50 MB more than they did, and at most 548 MB.
- **Saved work.** Nodes and both kinds of plan that a caller saved against 7218053, as JSON or as bytes, read back unchanged. A negative scratch space in JSON is refused, and a caller can't save a `Tree` as JSON to get around its checks.
- **Refusals at a million nodes.** Three kinds of cycle, an unknown parent, too large a total, each kind of bad order and a negative budget were each refused for the right reason, in at most about 0.1 s.
- **Other callers.** One that says `must not panic` and `must terminate`, takes its sizes from outside and makes every call but the two budgeted ones releases with an empty cache. Sixty-four tasks that plan one tree at once get the same plans as they do in turn. The package's own `stet release` passes.
