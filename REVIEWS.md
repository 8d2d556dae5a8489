# Reviews

## 2027-01-07, after STRIKE (b12660a)
**No bug found.**

### What was tried, on the built server
- 100,000 random requests of every kind, against a separate model of README.md's rules, with over 900 kills and restarts. Half of the runs began on the build before STRIKE, and were upgraded partway. Every reply matched.
- 40 loaders and shift bosses racing to report and strike, through 15 kills and shutdowns. Nothing that got `OK` was lost, no report was struck twice, and the quota held.
- One mine taken through four earlier builds to this one, by SIGTERM and by kills with `DATA_NEW_RULES=1`. Each of those builds refuses this one's data.
- Odd numbers, names, reasons and tokens files, the longest line, text that looks like HTTP, and many lines sent at once, with the last one cut off.
- Memory filled with reports and strikes, and a full mine upgraded at limits from 16 to 128 MB. Also 600 silent strangers, and 100 connections that ask and never read.
- A disk that refuses writes, data reached through a link or removed while in use, and each data file cut short, emptied, removed or with a bit changed.
- A million reports (16 s), half of them struck (11 s), and a start after a kill (1 s).

### For the owner to decide
These aren't counted as bugs, but each was seen, and could hurt. The worst is first. In the examples, a bucket of `ten` is 10 t.

1. **A report can be taken back twice, once by CORRECT and once by STRIKE.** On a 100 t stope, 30 t is reported twice. Bo sends `CORRECT k1 h point=a -30 entry 2 was sent twice`, and ben sends `STRIKE k1 h 2 sent twice`. Both are accepted, which leaves `left=100.000 drawn=0.000` with 30 t really gone, so crews can draw 130 t. NOTES.md allows it, and nothing in the reply warns ben. It's likeliest with mistakes that were put right before STRIKE existed.
2. **If a data file loses its end after a crash, the server starts without those entries.** After 100 reports, a CLOSE and a kill, the newest file's contents were cut to half by hand. The server started, even with `DATA_THERE=1`, with 53 reports and the point open. It only logged a warning that 34 bytes were being removed. That's how the server library starts, and it would take a bad copy or a damaged disk. The other damage that was tried was refused, or lost nothing.
3. **A `point=` after the tonnes is taken for part of the reason.** Under `PLAN p1 k a=20`, `CORRECT k1 k +20 point=a missed` gets the usual `OK`, but moves neither a's total nor its taken. `REPORT t1 k a ten 2` is then accepted, so 40 t comes from a quota of 20 t. In the same way, `CORRECT k2 n +1 000 survey` adds 1 t. Should a reason that begins with `point=` be refused?
4. **Correcting an earlier shift's draw frees this shift's quota,** as NOTES.md says. With 30 t drawn earlier, and all of `a=20` taken, `CORRECT k1 i point=a -20 yesterday` lets a draw another 20 t in this shift. A STRIKE of the earlier report wouldn't.
5. **A replaced plan keeps a struck report's weight,** which is the open question in NOTES.md. After `PLAN p1 g a=50`, a report of 30 t, `PLAN p2 g a=50` and a strike of that report, PLANS shows `a=30.000/50.000` for plan 1, while POINTS gives a's total as 0. The ticket's words would make it `a=0.000/50.000`, and rule 11 forbids that.
6. **Closures that overfill the memory cut off other people too.** NOTES.md only says that the CLOSE loses its connection. With `STET_MEMORY=64M` and reports already refused, it took about 7,900 closures with 900-byte reasons. Someone who'd only signed in then lost their connection, and so did a newcomer's LEFT. Five seconds later the server was answering again, and a restart lost nothing.
7. **The log cuts a reason at 1,000 bytes,** and adds `...`. Once such a closure is lifted, its last few words are kept nowhere.

Already settled, and as NOTES.md says: a true correction or revision that would pass the allowance is refused, and loaders can go on drawing what the old figures leave.
