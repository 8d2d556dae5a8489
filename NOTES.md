# Notes

## Rules that must always hold
1. **Allowance.** A stope is never drawn past its allowance, which is its blasted kilograms times (1000 + swell) / 1000, rounded down.
2. **Reports.** A report is counted whole or not at all. One that fits its stope's allowance and its point's quota is accepted, and one that doesn't is told how much is left. None takes a point past its quota, even when loaders race or the server crashes.
3. **Totals.** A stope's total is the sum of its accepted reports and corrections, even after a crash or a power cut. It's also the sum of its points' totals and its corrections that name no point.
4. **Strikes.** A strike is a correction that takes exactly its report's weight off the stope's total and the point's. No report is struck twice, or after a matching CORRECT, even when shift bosses race or the server crashes.
5. **Plans.** A plan takes effect whole, and its figures never change once it's replaced, even by a strike.
6. **Closures.** Nothing is drawn from a point while a closure stands on it, and a closure is only lifted by a REOPEN that names it. No CLOSE gives a person more than 10 standing on one point.
7. **Tickets.** A report, a correction, a REVISE, a MODEL or a PLAN takes effect at most once, however often it's sent, even across a crash.
8. **Turns.** Loaders who report at the same moment get the replies and totals that they'd have got by taking turns.
9. **Roles.** Only an engineer sets an allowance or a quota, only a shift boss corrects a total or strikes a report, and only a supervisor closes or reopens a draw point.
10. **Places.** Nobody holds more than 100 places, one for each connection that they're signed in on, or loses one to a connection that has ended.
11. **Reasons.** No reply or log record shows a reason with a control character.
12. **Upgrades.** An upgrade changes nothing that was already accepted, and drops no closure that stood.
13. **Memory.** CLOSE is the last change to be refused for lack of memory, and people can still sign in and ask after that.

## Other rules
These are the ones that neither SPEC.md nor README.md gives.

### Reading a request
- Commands, the words `free` and `point=`, and the names of stopes, points and models ignore case. A name has 1 to 64 letters, digits or `- _ . /`. A ticket has 1 to 64 printable ASCII characters with no space, and its case matters.
- A weight or a quota is at most a billion tonnes, a swell at most a million permille, and a report at most a million buckets. A part of a kilogram is refused. A blast may be 0 t, but a bucket or a correction may not.
- The number in a REOPEN or a STRIKE is written in digits alone. 0 gets `no_closure` or `no_report`, and one over 2^56 gets `invalid closure` or `invalid entry`.
- A line that's blank, or has a byte that isn't UTF-8 outside its reason, gets `unknown_command`. Words are separated by spaces, so a tab alone doesn't start a reason.
- A reason is trimmed, and refused if it's blank, before anything in it is replaced. So one that's only a vertical tab or a line separator gets `invalid reason`, and one that's only a direction mark is `?`.
- A plan has to fit on one line, which holds about 90 quotas such as `dp-101=250`. `free` has to stand alone there, or it gets `invalid quota`, and `free=5` is a quota for a point of that name.
- Two PLANs are the same request if they differ only in how a name or a weight is written, as `A=1` and `a=1.000` do.

### The mine
- A draw point's name belongs to its stope, so two stopes can each have a point `a`. Nothing is ever renamed or removed.
- A stope or a point can be corrected, and a report struck, while the point is closed.
- A strike takes its report's whole weight, even if that's over a billion tonnes, or CORRECTs that don't match it have already taken some of it back.
- One CORRECT matches every earlier report of that weight, for good. It still does after another CORRECT has put the weight back.
- A point's total has no upper limit. It can be more than its stope's, after a correction that names no point, and less than its own taken, after a strike that moves no taken.
- A closure from before they were numbered counts toward nobody's 10. Someone who has more than 10 from an earlier build can add none there until they have under 10.
- An entry's or a plan's time is the server's clock when its request arrived. If that clock is set back, the history's times aren't in order, but its entries still are.

### Connections and memory
- Someone who's on several lines of the tokens file has all of those roles, with any of their tokens.
- A connection is closed after 30 minutes of silence, or if a line takes over 30 seconds to arrive. A line without its line break is never run.
- A place is freed once the server sees that its connection has ended. That's after any request that's waiting for the disk, or after the 30 minutes of silence if a link dies without a word.
- A change that there's no memory for gets `unavailable` even if it repeats one that was accepted, or would be refused anyway. Under a small limit, or with very many connections, that starts sooner than README.md says: for a CLOSE once the data, the code and the connections fill about 88% of the limit, and for any other change at about 78%.

### The log
- Every `ERR` is logged as a refusal, or as unconfirmed, unless it answers a well-formed LEFT, HISTORY, CLOSURES, POINTS or PLANS.
- A plan's record has a figure for each quota, such as `"quota_kg.a":25000`, or else `"quotas":"free"`. A name of 64 bytes is in quotes there.
- A strike's record has `"command":"strike"`, and the report's number as `entry`. It only has a `point` and a `change_kg` if it's accepted.
- A reason of over 1,000 bytes is cut there in the log, and ends with `...`.
- A crash can lose the log's last records, but not an accepted entry in the history. Records are also dropped, and counted, while nothing reads standard error.
