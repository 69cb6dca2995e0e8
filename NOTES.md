# Notes

## Open questions about the spec
- **Does a report from the very release that has the fix reopen the bug?** The spec says that a "newer" release does and an "older" one doesn't. Here a fix names the first release that contains it, so a crash in that release shows that the fix failed, and reopens the bug.
- **What is a merged group's status?** The spec doesn't say. Here it takes the later of the two fixes, and is reopened only if a side that wasn't marked fixed has been seen in that release or a newer one. So merging an old duplicate into a fixed bug leaves it fixed.
- **Do several products share a server?** A report has no product name, and versions of different products can't be compared. Here each product needs a server of its own.
- **Who may do what?** Here anyone who can reach the port may report, since a secret that ships in an application isn't one. Everything else takes a developer's token. So a stranger can make up a report, and with it reopen a bug.

## Rules that must always hold
1. Crashes that differ only in line numbers, addresses, library frames or recursion depth land together.
2. A report from a release older than the fix never reopens a bug, and one from the fix's release or a newer one always does.
3. Merging and splitting groups leaves the total count of reports unchanged.
4. A report that the server confirmed is counted once, in one group, even after a crash or a power failure.
5. Nobody but a developer reads the crashes, or merges, splits or fixes a group.
