# Notes

## Open questions about the spec
SPEC.md is a short brief. These are the readings that the program takes, and the owner may want others.

- **Does a cancel stop the canceled call's own reply?** No. A reply that arrives after its cancel is one of the orders that break clients, so the script decides: it can hold that reply, or have none.
- **Is closing a connection a cancel?** No, or a client that crashed would pass for one that canceled. A script can wait for either.
- **What is "most specific"?** The expectation that pins the most values, and the first in the script if there's a tie. One that's used up no longer competes.
- **Who may connect?** Anyone who can reach the port, since the spec has no sign-in.

## Rules that must always hold
1. A call uses up at most one expectation, and no expectation is used twice.
2. A call gets the most specific unused expectation that matches it, and is a surprise if there's none.
3. A held reply never leaves before its conditions are met, even when they're about another connection. Once they're met it leaves once, to the client that made the call.
4. A script whose replies wait on each other in a circle is rejected when it's loaded, and no other script is said to have a circle.
5. A report never passes a run that had a missing call, a surprise or a reply that didn't leave.
6. One test's calls never touch another test's script.
