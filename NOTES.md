# Notes

## Open questions
- **Should a CORRECT that an earlier build accepted with `point=` in its reason get `already_counted` if it's sent again?** It gets `invalid reason`, as the ticket says of any such line, and stays counted once. A shift boss who then rewords it under the same ticket gets `ticket_used`, but under a new one it would count again.

## Rules that must always hold
1. A stope is never drawn past its allowance, which is its blasted kilograms times (1000 + swell) / 1000, rounded down.
2. A report is counted whole or not at all. One that fits its stope's allowance and its point's quota is accepted, and one that doesn't is told how much is left.
3. A closure is only lifted by a REOPEN that names it, and nothing is drawn from a point while one stands.
4. Loaders who report at the same moment get the replies and totals that they'd have got by taking turns.
5. A stope's total is the sum of its accepted reports and corrections, even after a crash or a power cut. A strike is a correction that names its report's point.
6. A report, a correction, a REVISE, a MODEL or a PLAN takes effect at most once, however often it's sent, even across a crash.
7. Only an engineer sets an allowance or a quota, only a shift boss corrects a total or strikes a report, and only a supervisor closes or reopens a draw point.
8. Nobody holds more than 100 places, one for each connection that they're signed in on, or loses one to a connection that has ended.
9. No report is accepted that takes a point past its quota, even when loaders race or the server crashes.
10. A stope's total is the sum of its points' totals and its corrections that name no point.
11. A plan takes effect whole, and its figures never change once it's replaced, even by a strike.
12. No CLOSE gives a person more than 10 closures standing on one point, and an upgrade drops none that stood.
13. No report is struck twice, even when shift bosses race or the server crashes.
14. A strike takes exactly its report's weight off the stope's total and the point's.
15. No report is struck after a matching CORRECT, even when shift bosses race or the server crashes.
16. An upgrade changes nothing that was already accepted.
17. No reply or log record shows a reason with a control character.
18. CLOSE is the last change to be refused for lack of memory, and people can still sign in and ask after that.

## Other rules
- Commands, the words `free` and `point=`, and the names of stopes, points and models ignore case. A name has 1 to 64 letters, digits or `- _ . /`. A ticket has 1 to 64 printable ASCII characters with no space, and its case matters.
- A draw point's name belongs to its stope, so two stopes can each have a point `a`. Nothing is ever renamed or removed.
- A weight or a quota is at most a billion tonnes, a swell at most a million permille, and a report at most a million buckets. A part of a kilogram is refused. A blast may be 0 t, but a bucket or a correction may not.
- A line that's blank, or has a byte that isn't UTF-8 outside its reason, gets `unknown_command`. Words are separated by spaces, so a tab alone doesn't start a reason.
- A reason is trimmed, and refused if it's blank, before anything in it is replaced. So one that's only a vertical tab or a line separator gets `invalid reason`, and one that's only a direction mark is `?`.
- A refused request doesn't use up its ticket. An accepted one that's sent again gets `already_counted`, even if its point has since closed.
- A closure's number is written in digits alone. 0 gets `no_closure`, and one over 2^56 gets `invalid closure`. So is the number in a STRIKE, which gets `no_report` and `invalid entry`.
- A closure from before they were numbered counts toward nobody's 10. Someone who has more than 10 from an earlier build can add none there until they have under 10.
- A stope or a point can be corrected, and a report struck, while the point is closed.
- A strike takes its report's whole weight, even if that's over a billion tonnes, or CORRECTs that don't match it have already taken some of it back. A strike can't itself be struck.
- One CORRECT matches every earlier report of that weight, for good. It still does after another CORRECT has put the weight back.
- A CORRECT that names a point moves its taken under the plan in force, even if it's for an earlier shift's draw.
- A point's taken can be more than its total, after a strike that moves no taken.
- A plan has to fit on one line, which holds about 90 quotas such as `dp-101=250`.
- A point's total has no upper limit. It can be more than its stope's, after a correction that names no point.
- `free` has to stand alone in a PLAN, or it gets `invalid quota`. `free=5` is a quota for a point of that name.
- Two PLANs are the same request if they differ only in how a name or a weight is written, as `A=1` and `a=1.000` do.
- A correction or a revision that would put the draw over the allowance is refused, even if it's true. The shift boss then corrects by what's left, or a supervisor closes the draw points.
- Someone who's on several lines of the tokens file has all of those roles, with any of their tokens.
- A connection is closed after 30 minutes of silence, or if a line takes over 30 seconds to arrive. A line without its line break is never run.
- A place is freed once the server sees that its connection has ended. That's after any request that's waiting for the disk, or after the 30 minutes of silence if a link dies without a word.
- Nothing is archived, so memory fills in the end.
- When memory is nearly full, CLOSE is the only change that's still taken. The others get `ERR unavailable`, even a report that was counted earlier or would be refused anyway. Once the data fills about 82% of the limit, a CLOSE gets `ERR unavailable` too, even one that repeats a standing closure.
- Under a small limit, or with very many connections, changes are refused sooner: a CLOSE once the data, the code and the connections fill about 88% of it, and any other at about 78%.
- When memory is nearly full, a page that doesn't fit ends its asker's connection, and nobody else's. A page of the longest reasons fits under a limit of 64 MB or more, and one of the largest plans needs several hundred.
- A start fails if the data fills over about 84% of the memory limit.
- An entry's or a plan's time is the server's clock when its request arrived. If that clock is set back, the history's times aren't in order, but its entries still are.
- Every `ERR` is logged as a refusal, or as unconfirmed, unless it answers a well-formed LEFT, HISTORY, CLOSURES, POINTS or PLANS.
- A plan's record in the log has a figure for each quota, such as `"quota_kg.a":25000`, or else `"quotas":"free"`. A name of 64 bytes is in quotes there.
- A strike's record in the log has `"command":"strike"`, and the report's number as `entry`. It only has a `point` and a `change_kg` if it's accepted.
- A crash can lose the log's last records, but not an accepted entry in the history. Records are also dropped, and counted, while nothing reads standard error.
