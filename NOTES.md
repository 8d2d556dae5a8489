# Notes

## Open questions
- **Should standing closures be limited?** There's no limit, and CLOSE is taken even when memory is nearly full. So a supervisor's client that keeps changing its reason can fill the memory. Reports and REOPEN are then refused until the memory limit is raised. Closures also slow a further CLOSE of a closed point in their stope, to about 14 ms with 60,000 of 1 KB. A limit would prevent both, but could refuse a closure that matters.

## Rules that must always hold
1. A stope is never drawn past its allowance, which is its blasted kilograms times (1000 + swell) / 1000, rounded down.
2. A report is counted whole or not at all. One that fits is accepted, and one that would over-draw is told how much is left.
3. A closure is only lifted by a REOPEN that names it, and nothing is drawn from a point while one stands.
4. Loaders who report at the same moment get the replies and totals that they'd have got by taking turns.
5. A stope's total is the sum of its accepted reports and corrections, even after a crash or a power cut.
6. A report, a correction, a REVISE or a MODEL takes effect at most once, however often it's sent, even across a crash.
7. Only an engineer sets an allowance, only a shift boss corrects a total, and only a supervisor closes or reopens a draw point.
8. Nobody holds more than 100 places, one for each connection that they're signed in on, or loses one to a connection that has ended.

## Other rules
- Commands and the names of stopes, points and models ignore case. A name has 1 to 64 letters, digits or `- _ . /`. A ticket has 1 to 64 printable ASCII characters with no space, and its case matters.
- A draw point's name belongs to its stope, so two stopes can each have a point `a`. Nothing is ever renamed or removed.
- A weight is at most a billion tonnes, a swell at most a million permille, and a report at most a million buckets. A part of a kilogram is refused. A blast may be 0 t, but a bucket or a correction may not.
- A line that's blank, or isn't UTF-8, gets `unknown_command`.
- A reason is the rest of the line. It can't be blank, or have control characters.
- A refused request doesn't use up its ticket. An accepted one that's sent again gets `already_counted`, even if its point has since closed.
- A closure's number is written in digits alone. 0 gets `no_closure`, and one over 2^56 gets `invalid closure`.
- A stope can be corrected while its points are closed.
- A correction or a revision that would put the draw over the allowance is refused, even if it's true. The shift boss then corrects by what's left, or a supervisor closes the draw points.
- Someone who's on several lines of the tokens file has all of those roles, with any of their tokens.
- A connection is closed after 30 minutes of silence, or if a line takes over 30 seconds to arrive. A line without its line break is never run.
- A place is freed once the server sees that its connection has ended. That's after any request that's waiting for the disk, or after the 30 minutes of silence if a link dies without a word.
- Nothing is archived, so memory fills in the end.
- When memory is nearly full, CLOSE is the only change that's still taken. The others get `ERR unavailable`, even a report that was counted earlier or would be refused anyway. The closures' reasons then have about a tenth of the limit to fit in, and past that a CLOSE ends its connection with no reply.
- An entry's time is the server's clock when its request arrived. If that clock is set back, the history's times aren't in order, but its entries still are.
- Every `ERR` is logged as a refusal, or as unconfirmed, unless it answers a well-formed LEFT, HISTORY or CLOSURES.
- A crash can lose the log's last records, but not an accepted entry in the history. Records are also dropped, and counted, while nothing reads standard error.
