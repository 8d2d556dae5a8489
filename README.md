# Draw Control Server

This server keeps the crews of an underground mine from drawing too much rock out of one place. Loader operators report each bucket that they pull, over a TCP connection. The server keeps the totals on disk, and refuses any report that would draw too much.

- A *stope* is a body of ore that has been blasted, and is then emptied.
- A *draw point* is an opening at the foot of a stope, where a loader scoops up the broken rock. A stope has several, and a supervisor can close one that's unsafe.
- *Swell* is how much more room rock takes once it's broken. It's given in permille, so 350 means 35% more.
- A stope's *allowance* is its blasted tonnes plus that swell. Drawing past it pulls in waste and unstable ground.
- A *plan* can also give each draw point a *quota*, which is the most that it may give in one shift.

It's proved that the mine's rules never let a stope be drawn past its allowance, and that each total is the sum of what was accepted. Reading requests, and keeping those rules through races, crashes and upgrades, are only tested. The full lists are at the end of this page.

## Try it
Run this in bash, from the top of the project. It builds the server, gives two people a token each, and starts it on a new folder of data.

```bash
stet build
demo=$(mktemp -d)
eve=$(openssl rand -hex 16)
lou=$(openssl rand -hex 16)
echo "eve 4 $eve" >> "$demo/tokens"
echo "lou 1 $lou" >> "$demo/tokens"
tmp/main --listen 127.0.0.1:9000 --data "$demo/data" --tokens "$demo/tokens" 2> "$demo/log" &
sleep 1
```

Any program that sends lines over TCP can be the client, such as `nc 127.0.0.1 9000`. Here bash makes the connection itself. Eve, an engineer, enters a loader with a 10 t bucket, and a stope of 100 t with one draw point. Lou, a loader operator, then reports 13 buckets, and one more that doesn't fit.

```bash
exec 3<> /dev/tcp/127.0.0.1/9000
ask() { echo "$*" >&3; read -r reply <&3; echo "$reply"; }
ask LOGIN "$eve"
ask MODEL m1 lh10 10
ask STOPE north 100 350
ask POINT north a
ask LOGIN "$lou"
ask REPORT t1 north a lh10 13
ask REPORT t2 north a lh10 1
```

The server gives these replies:

    OK eve
    OK
    OK left=135.000 drawn=0.000 allowance=135.000
    OK
    OK lou
    OK left=5.000 drawn=130.000 allowance=135.000
    ERR over_draw left=5.000

The words `m1`, `t1` and `t2` are tickets, which let a request be sent again without counting twice. Stop the server with `kill $!`.

## Running it
Each line of the tokens file has a name, a role and a random token. The roles are 1 for a loader operator, 2 for a shift boss, 3 for a supervisor and 4 for an engineer. Someone with any other number may only ask. The file is read at each start.

- Stop the server with SIGTERM. SIGHUP doesn't read the tokens again, but ends it as a crash would.
- There's no TLS, so keep the server on a network that you trust.
- After the first start, set `DATA_THERE=1`. The server then refuses to start if its data is missing.
- Refusals, closures, corrections and engineers' changes are logged as JSON, on standard error. There's no limit on those records, so **keep the log off the data's disk.**

### Memory
Every accepted entry and plan is kept in memory as well as on disk. Nothing is archived, so memory fills in the end. A million reports took about 250 MB at the peak, and under a second to load. Striking them all took that to 550 MB, and just over a second.

- The memory limit is the machine's, unless you set it, as in `STET_MEMORY=2G`.
- Once the data fills about 70% of the limit, every change but CLOSE is refused until you raise it. At about 82%, CLOSE is refused too.
- If the data fills over about 84%, there's too little left to answer people, so the server doesn't start. It exits with 2, says to raise `STET_MEMORY`, and loses nothing. What it saved under a limit starts under that limit.
- When memory is nearly full, a page that doesn't fit ends its asker's connection, and nobody else's. A page of the longest reasons fits under a limit of 64 MB or more, and one of the largest plans needs several hundred.

### Upgrading
1. Stop the server with SIGTERM. Only the same build will start on what a crash left.
2. Copy the data, since earlier builds can't read what this one saves.
3. Start the new build. If the earlier one warned that its state was too large to be saved whole, or can't be stopped with SIGTERM, start this one with `DATA_NEW_RULES=1` until it has been through a SIGTERM itself.
4. Change any client from before closures had numbers, since its REOPEN, REVISE and MODEL lines get `ERR invalid`.

An earlier build may have accepted a CORRECT with `point=` in its reason. That's still counted, but it gets `invalid reason` if it's sent again after the upgrade. **Look for it in HISTORY before you send it under a new ticket,** or it will count twice.

## The protocol
A request is one line of up to 1,024 bytes. Weights are tonnes, with up to three decimals, and swell is in permille. A *reason* is the rest of the line, and can't be blank. A tab in it becomes a space. Any other control character, line separator or direction mark, and each byte that isn't UTF-8, becomes `?`. The result is what's kept, shown, logged and compared.

| Request | Who | What it does |
|-|-|-|
| `LOGIN token` | anyone | Signs in. It has to come first, and another one replaces it. One that's refused closes the connection. A person may be signed in on 100 connections at once, by any of their tokens, and gets `busy` on another. |
| `MODEL ticket model tonnes` | engineer | Sets a loader model's bucket, for reports from now on. |
| `STOPE stope tonnes swell` | engineer | Enters a new stope. |
| `REVISE ticket stope tonnes swell` | engineer | Replaces its figures, and keeps its draw. |
| `POINT stope point` | engineer | Adds a draw point, which starts open. |
| `PLAN ticket stope point=tonnes …` | engineer | Gives those points their quotas, until the next plan, and gives `OK plan=N`. With `free` in place of the quotas, the stope has none. |
| `REPORT ticket stope point model buckets` | loader | Counts the buckets, if they all fit. Under quotas, the reply ends with ` quota_left=…`. |
| `CORRECT ticket stope [point=NAME] ±tonnes reason` | shift boss | Adds to the draw or takes from it, and does the same to the total of any point that it names. The sign is required. A reason with a word that begins with `point=` gets `invalid reason`. |
| `STRIKE ticket stope N reason` | shift boss | Takes back the report that's entry N in HISTORY, at the weight that it was counted at. It's a correction that names the report's point, with the same tickets and reply. |
| `CLOSE stope point reason` | supervisor | Puts a closure on a draw point, and gives `OK closure=N`. The point is closed while any stands on it. A person may have 10 standing on one point. |
| `REOPEN stope point N` | supervisor | Lifts closure N, whoever made it. It gives `OK open`, or `OK still_closed` if another stands there. |
| `LEFT stope` | anyone | Gives the stope's totals. |
| `HISTORY stope [after]` | anyone | Gives `OK n`, and the next n accepted entries (100 at most) after that entry number. |
| `CLOSURES stope [after]` | anyone | Gives `OK n`, and the next n standing closures (100 at most) after that closure number. |
| `POINTS stope [after]` | anyone | Gives `OK n`, and the next n draw points (100 at most) after that point number. They're numbered in the order entered. |
| `PLANS stope [after]` | anyone | Gives `OK n`, and the next n plans (100 at most) after that plan number. |

A line of history is `number time person ticket tonnes`, and then `report point model buckets`, `correction reason`, `point_correction point reason` or `strike N point reason`. A struck report stays there as it was, and its ticket stays used. A closure's line is `number point person reason`, where the person is `-` if it was made before closures had numbers.

A point's line is `number point open|closed total room`. Its *total* is the sum of its reports and of the corrections that name it. Its *room* is the most that a report there could weigh now. A plan's line is `number time person`, and then `free`, or `point=taken/quota` for each quota in the order sent.

Under a plan, each named point's *taken* starts at 0. Its reports add to it, and a CORRECT that names it moves it too, even past the quota, but never under 0. Its *quota left* is its quota less its taken, or 0, and a point that the plan doesn't name has none left. Unused quota isn't carried over. A plan reserves nothing, so it never blocks a REVISE or a correction, and it doesn't reopen a closed point.

A strike comes off the taken that its report was added to, but not under 0, as long as that plan is still in force. No other taken moves, and a plan that has been replaced keeps its figures. **A report that was accepted by a build without STRIKE can be struck too, but that moves no taken.**

A CORRECT *matches* a report if it's later in the history, is for exactly minus its weight, and names its point or no point. Strikes never match. A report that has a match can't be struck, since it may have been taken back already. A shift boss who's sure that it hasn't uses CORRECT. **Nothing notices a CORRECT for another weight, or one that's sent after the strike,** so read HISTORY before you take a report back.

A change gets `OK` only once it's on disk. A *ticket* is a label that the sender makes up, and never uses for anything else on that stope or model. Those of REVISE, MODEL and PLAN are kept apart from each other, and from those of reports and corrections. After any `ERR` but `unconfirmed`, that attempt changed nothing.

**If a REPORT, CORRECT, STRIKE, REVISE, MODEL or PLAN gets no reply, or `ERR unconfirmed`, send the same line again, signed in as the same person.** Keep doing so while you get `unavailable` or `busy`, which don't say whether an earlier attempt was counted.

CLOSE and REOPEN are safe to send again too. Each stope numbers its closures from 1, and never uses a number twice, so a REOPEN that has already worked gets `no_closure`. A CLOSE gives the old number, and changes nothing, while the sender's own closure with exactly that reason stands on that point. Once that's lifted, the same line makes a new closure.

| `ERR` | Why |
|-|-|
| `over_draw left=…` | It would pass the allowance, or a plan's quotas add up to more than is left. |
| `over_quota left=…` | The report fits the allowance, but weighs more than its point's quota left. |
| `closed reason` | The draw point is closed. This is its newest closure's reason. |
| `no_closure` | That closure doesn't stand on that point. |
| `too_many_closures` | The sender already has 10 standing on that point, which stays closed. |
| `no_report` | That entry doesn't exist, or isn't a report. |
| `already_struck` | Someone has struck that report already. |
| `maybe_corrected entry=…` | A CORRECT matches that report, and this is the earliest one. It comes after `already_struck`, and before `below_zero`. |
| `already_counted` | This very request was accepted earlier, so there's nothing more to do. |
| `ticket_used` | A different request was accepted under this ticket. |
| `below_zero drawn=…` | The correction takes away more than was drawn. |
| `point_below_zero drawn=…` | The correction takes away more than its point's total. |
| `below_drawn drawn=…` | The revised allowance would be less than the draw. |
| `unknown_stope`, `unknown_point`, `unknown_model`, `stope_exists`, `point_exists` | The name hasn't been entered, or already has. |
| `invalid field`, `too_many_fields` | A field is missing, malformed, out of range or extra, or a plan names a point twice. |
| `forbidden` | It's for another role. |
| `unavailable`, `unconfirmed` | The disk is failing, or the disk or memory is full. Try again later. |
| `login_first`, `bad_token`, `try_later`, `unknown_command`, `line_too_long`, `busy` | The server then closes the connection. |

## Take care
- **Striking a report to enter it at another point frees its weight meanwhile,** and another loader can take that room. On a nearly empty stope, close the points first, and enter it by CORRECT.
- **A resent REVISE whose first attempt never arrived replaces any newer one.**
- **A new plan in mid-shift gives each point its whole quota again.**
- **A CORRECT that names a point moves its taken under the plan in force,** even if it's for an earlier shift's draw.
- **A correction or a revision that would put the draw over the allowance is refused, even if it's true.** The shift boss then corrects by what's left, or a supervisor closes the draw points.
- **Data that's cut short, or swapped for an older copy, can open without its latest changes.**

## What's proved
The proofs take one request at a time, on a running server. **Reading the request, wording its reply, and keeping the rules through races, restarts and upgrades are only tested.** The proofs also trust Stet's server library to say whose a token is, which roles they have, and whether a change was saved.

**Totals.** These claims are in src/mine_claims.stet, src/stope.stet and src/ledger.stet. From here on, a strike counts as a correction that names its report's point.
- A stope's allowance is its blasted kilograms times (1000 + swell) / 1000, rounded down. Its total is never over that, or under 0.
- A stope's total is the sum of its accepted reports and corrections. Each goes at the end of its history, with its sender, time and weight, and is never changed or removed.
- A point's total is the sum of its reports and the corrections that name it, and is never under 0. A stope's total is the sum of its points' totals and its corrections that name no point.
- An accepted report adds its full weight, and an accepted correction adds its amount. A refused request changes nothing.
- No report is struck twice. A strike takes exactly its report's weight off the stope's total and its point's, and nothing off another point's.
- No report is struck after a CORRECT that matches it, though an earlier build's strikes stand.
- Only a REVISE of a stope changes its allowance, and only its own reports and corrections change its total. Only a MODEL of a model changes its bucket, and no model is ever removed.

**What's accepted.** The mine accepts a change exactly when all of these hold:
- The stope, points and model that it uses exist. A stope or point that it enters doesn't exist yet, and its ticket, if it has one, is unused.
- It leaves the stope's total between 0 and the allowance, and takes no point's total under 0.
- For a REPORT, the point is open, and has enough quota left if the stope has quotas.
- For a STRIKE, the entry is a report that hasn't been struck, and no CORRECT matches it.
- For a PLAN, the quotas add up to no more than the stope has left.
- For a CLOSE, the sender has under 10 closures standing on that point, or is repeating one of them.
- For a REOPEN, the closure stands on that point.

**Quotas.** These claims are in src/mine_claims.stet and src/plans.stet.
- An accepted plan is in force at once, with the stope's next number, all of its quotas in order, and nothing taken. It never changes once it's replaced.
- Under quotas, an accepted report comes from a point that the plan names. It's added in full to that point's taken, which is then still within its quota.
- Only a point's own reports and corrections move its taken, by their amount but not under 0. A strike does so exactly when its report was counted under the plan that's still in force.

**Closures.** These claims are in src/mine_claims.stet and src/points.stet.
- A point is closed exactly while a closure stands on it, and a new point starts open.
- Only CLOSE adds a closure, and gives it the stope's next number. It changes nothing if the sender's own closure with that reason already stands there.
- A closure is never changed, and is only lifted by a REOPEN that names it.

**Tickets.**
- A person's ticket is accepted at most once for a stope's reports and corrections, once for its revisions, once for its plans, and once for each model. No request makes the mine forget one.
- The mine only answers `already_counted` to the very request that it accepted earlier, and always does, even if a report's point has since closed.

**The figures in an answer.**
- LEFT gives the totals of the stope that it names, and so does an accepted STOPE, REVISE, REPORT, CORRECT or STRIKE. Under quotas, a REPORT also gives its point's quota left. A REOPEN says whether the point is still closed.
- A refused report with a new ticket, and a known stope, point and model, is told why. At a closed point, it gets the newest closure's reason. At an open one, it gets exactly what's left in the stope if it would over-draw, or else what's left of its quota.
- A strike with a new ticket, of a report that has a match and hasn't been struck, gets `maybe_corrected` with the earliest match.
- HISTORY, CLOSURES, POINTS and PLANS give the next 100 lines, or all that remain, with none skipped. Entries, closures and plans are in the order accepted. That points stay in the order entered is only tested.
- A point's room is exactly the most that a report there could weigh.

**Who may do what.** These claims are in src/main.stet, src/access.stet and src/places.stet.
- A change is only made if whoever last signed in on that connection has the role for it, and it's made under their name. Nobody is forbidden a request of their own role.
- Checking a token never turns away one that the library accepts, and only gives `try_later` if the library does.
- No request is run before a sign-in, or after one that's refused.
- Each sign-in needs one of that person's 100 *places*, and is refused one exactly when it would be their 101st. Taking or freeing a place leaves every other connection's alone. That a connection keeps just one place while it lasts, and frees it however it ends, is only tested.

**Saving.** These claims are in src/engine.stet, src/replies.stet and src/snapshot.stet.
- A change is handed to the library to be run and saved at most once for each attempt, unaltered, and with the time by the server's clock.
- A change only gets `OK` if the library ran it and saved it.
- If saving fails, the sender gets `unavailable` when the attempt is known to have changed nothing, and `unconfirmed` otherwise. That the library's error isn't altered on the way is only tested.
- Freeing the mine's spare memory, as a start does when memory is short, changes nothing in it.
- Each figure in a *snapshot*, the copy of the mine that's saved for the next start, is exactly the mine's. That none is left out, out of order or under the wrong stope is only tested, and so is loading them.

## What's checked at run time
Every reason, whether it's sent or loaded, is checked to have no control character.

At each start, the stopes in the snapshot are checked against their allowances and the sums of their entries, and their closures' numbers for repeats. The points' totals are added up from those entries. Each entry and quota has to name a known point, and each strike has to take back a different report, exactly. No point may have taken more under the plan in force than its total plus its struck reports.

## What's only tested
Tests check each of these statements, but nothing proves them.

- Requests are read as described above. That includes turning tonnes into kilograms, what's replaced in a reason, refusing a misplaced `point=`, and taking every LOGIN line for a sign-in.
- Each reply has the right wording after its `OK` or `ERR`, and a refusal gives the right reason. Only the reasons that are listed above are proved.
- The proved parts are joined correctly. The token that's checked is the one that was sent, each line's own request is run once, by the mine's rules, and its answer is the one that's sent back.
- Clients who act at once get the replies of some serial order, as a plain model gives them.
- Totals, tickets, strikes, closures, plans and what's taken under them survive a restart, an upgrade, a kill, a power cut and a failing disk.
- A snapshot brings back the mine that was saved, with figures of any size.
- An earlier build's snapshots and logged commands still open. Their closures get numbers, and all of them are kept, even past a person's 10.
- A strike or a correction that an earlier build accepted still stands, even if this one would refuse it.
- Striking a report that a build without STRIKE accepted moves no taken.
- A point can be closed when memory is too full for other changes. A shutdown then saves a snapshot, and a restart loses nothing.
- Changes leave room for people to sign in and ask, and CLOSE is the last to be refused. A start either answers people or fails, and data starts under the limit that it was saved under.
- A token that's given to LOGIN is never logged, saved or sent back, and a stranger's replies don't depend on the tokens or the mine.
- The log has the right records, connections time out or get `busy` when they should, and a public address that keeps guessing gets `try_later`.
