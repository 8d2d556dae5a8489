# Reviews

## 2027-01-07, after STRIKE (b12660a)
**No bug found.**

### What was tried, on the built server
- 100,000 random requests of every kind, against a separate model of README.md's rules, with over 900 kills and restarts. Half of the runs began on the build before STRIKE, and were upgraded partway. Every reply matched.
- 40 loaders and shift bosses racing to report and strike, through 15 kills and shutdowns. Nothing that got `OK` was lost, no report was struck twice, and the quota held.
- One mine taken through four earlier builds to this one, by SIGTERM and by kills with `DATA_NEW_RULES=1`. Each of those builds refuses this one's data.
- Odd numbers, names, reasons and tokens files, the longest line, text that looks like HTTP, and many lines sent at once, with the last one cut off.
- Memory filled with reports and strikes, and a full mine upgraded at limits from 16 to 128 MB. Also 600 silent strangers, and 100 connections that ask and never read.
- A disk that refuses writes, data reached through a link or removed while in use, and each data file cut short, emptied, removed or with a bit changed.
- A million reports (16 s), half of them struck (11 s), and a start after a kill (1 s).

### For the owner to decide
These aren't counted as bugs, but each was seen, and could hurt. The worst is first. In the examples, a bucket of `ten` is 10 t.

1. **A report can be taken back twice, once by CORRECT and once by STRIKE.** On a 100 t stope, 30 t is reported twice. Bo sends `CORRECT k1 h point=a -30 entry 2 was sent twice`, and ben sends `STRIKE k1 h 2 sent twice`. Both are accepted, which leaves `left=100.000 drawn=0.000` with 30 t really gone, so crews can draw 130 t. NOTES.md allows it, and nothing in the reply warns ben. It's likeliest with mistakes that were put right before STRIKE existed.
2. **If a data file loses its end after a crash, the server starts without those entries.** After 100 reports, a CLOSE and a kill, the newest file's contents were cut to half by hand. The server started, even with `DATA_THERE=1`, with 53 reports and the point open. It only logged a warning that 34 bytes were being removed. That's how the server library starts, and it would take a bad copy or a damaged disk. The other damage that was tried was refused, or lost nothing.
3. **A `point=` after the tonnes is taken for part of the reason.** Under `PLAN p1 k a=20`, `CORRECT k1 k +20 point=a missed` gets the usual `OK`, but moves neither a's total nor its taken. `REPORT t1 k a ten 2` is then accepted, so 40 t comes from a quota of 20 t. In the same way, `CORRECT k2 n +1 000 survey` adds 1 t. Should a reason that begins with `point=` be refused?
4. **Correcting an earlier shift's draw frees this shift's quota,** as NOTES.md says. With 30 t drawn earlier, and all of `a=20` taken, `CORRECT k1 i point=a -20 yesterday` lets a draw another 20 t in this shift. A STRIKE of the earlier report wouldn't.
5. **A replaced plan keeps a struck report's weight,** which is the open question in NOTES.md. After `PLAN p1 g a=50`, a report of 30 t, `PLAN p2 g a=50` and a strike of that report, PLANS shows `a=30.000/50.000` for plan 1, while POINTS gives a's total as 0. The ticket's words would make it `a=0.000/50.000`, and rule 11 forbids that.
6. **Closures that overfill the memory cut off other people too.** NOTES.md only says that the CLOSE loses its connection. With `STET_MEMORY=64M` and reports already refused, it took about 7,900 closures with 900-byte reasons. Someone who'd only signed in then lost their connection, and so did a newcomer's LEFT. Five seconds later the server was answering again, and a restart lost nothing.
7. **The log cuts a reason at 1,000 bytes,** and adds `...`. Once such a closure is lifted, its last few words are kept nowhere.

Already settled, and as NOTES.md says: a true correction or revision that would pass the allowance is refused, and loaders can go on drawing what the old figures leave.

## 2027-01-07, a second look at the same program (1a9fafc)
**No bug found.**

### What was tried, where the review above didn't look
- A kill or an error at each write, sync, truncation and read in turn, during a start, an upgrade, nine changes and a shutdown, which made 852 runs with a fault. Nothing that got `OK` was lost, and nothing that got only `unavailable` was counted.
- A sync that stalls or fails while the report is sent again on another connection. Neither `already_counted` nor LEFT showed the report before it was on disk. SIGTERM during a stall gave `unconfirmed`.
- The timeouts in real time: 30 minutes of silence, a line that arrives across that limit, lines that take 27 s and 34 s, and clients that never read.
- 100 random mines upgraded in one jump from each of the five earlier builds, after SIGTERM or a kill, and their old reports then struck. Going back to the old build after a refused upgrade also worked.
- Memory filled with five kinds of data, at limits from 20 to 110 MB, and restarted at the same limit. Also a disk that fills and then has room again, while memory is well filled.
- Five million reports (46 s). A CLOSE waited 0.6 s at most, and a stop or a start took under 3 s. All 25 copies of the data that were made meanwhile opened, with every earlier report.
- A log that's unread, closed or on a full disk, other signals, few file descriptors, IPv6, half-closed connections, floods of bad lines, and 3,000 connections dropped midway, which leaked no place.
- Reasons in other scripts, hashed and shared tokens, and 20,000 closed points on one stope.

### For the owner to decide
These add to the seven above. They aren't counted as bugs, but each was seen, and could hurt. The worst is first, and a bucket of `ten` is 10 t.

1. **Moving a report to the right point frees its weight for a while.** A 100 t stope is fully drawn, and bo sends `STRIKE k1 s 2 was from a` for a 40 t report. Before lou can report it again from a, lee's new report of 40 t is accepted. Lou's report and bo's `CORRECT k2 s point=a +40 …` then both get `over_draw left=0.000`. So 140 t is gone, and the server shows 100 t. Should one request move a report to another point?
2. **A ticket that's used again for a new, equal load is taken for a resend.** Lou sends `REPORT 1 t a ten 3`, and sends it again for new buckets under the next plan, as a loader whose counter restarts each shift would. It gets `already_counted`, which means that there's nothing more to do, and 30 t goes uncounted. README.md tells senders never to do that, but only a ticket with different figures gets `ticket_used`.
3. **A resent REVISE can still overwrite a newer one, if its first attempt never arrived.** Eve's link drops partway through `REVISE r1 w 200 350`. Ed's `REVISE r1 w 50 200` makes the allowance 60 t. Eve sends hers again, as README.md says to, and it becomes 270 t. Hers took effect only once, so rule 6 holds, but nothing tells either of them.
4. **A CLOSE can be refused for a character that its sender can't see.** A tab or a right-to-left mark in the reason gets `invalid reason`. `CLOSE v a dilución` from a Latin-1 terminal gets `unknown_command`, and loses its connection. The point stays open, and the next report there is accepted.
5. **A change of plan in mid-shift gives every point its quota again.** After all of `a=50` is taken, `PLAN p2 u a=50 b=20`, sent only to let a new point b draw, lets a take another 50 t. The engineer has to subtract each point's taken by hand.
6. **If the data doesn't fit the memory limit, the server says `listening` and then answers nobody.** With 200,000 reports (46 MB) and `STET_MEMORY=48M` or less, even a LOGIN got no reply in 10 s, and only the log said why. An upgrade can do that at an unchanged limit: 32 MB that a build from before PLAN had filled with 47,000 undrawn stopes. Raising the limit brought back all of the reports.
7. **A token that's taken out of the file works until the next start,** as README.md says. Eve could still sign in, and raise an allowance. SIGHUP, which makes many servers read their files again, ends this one without a snapshot, though it loses nothing.
8. **The server doesn't notice that its data folder has been swapped.** With the folder renamed, and an older copy put in its place, two more reports got `OK`. The next start opened the older copy, without them, even with `DATA_THERE=1`.
