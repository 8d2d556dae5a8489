# Draw Control Server

A TCP server that counts what loaders draw from each stope, and refuses any report that would take a stope past its allowance.

## Running it
Build it with `stet build`. List who may sign in, with a name, a role and a random token on each line, and start it:

    echo "eve 4 $(openssl rand -hex 16)" >> tokens
    echo "lou 1 $(openssl rand -hex 16)" >> tokens
    tmp/main --listen 127.0.0.1:9000 --data data --tokens tokens

The roles are 1 for a loader operator, 2 for a shift boss, 3 for a supervisor and 4 for an engineer. Any other number may only ask. The file is read at each start. There's no TLS, so keep the server on a network that you trust.

- After the first start, set `DATA_THERE=1`. The server then refuses to start if its data is missing.
- Stop it with SIGTERM before you upgrade. Only the same build will start on what a crash left.
- Refusals, closures, corrections and engineers' changes are logged as JSON, on standard error.

## The protocol
A request is one line of up to 1,024 bytes. Weights are tonnes, with up to three decimals, and swell is in permille.

    LOGIN <eve's token>              OK eve
    MODEL lh10 10                    OK
    STOPE north 100 350              OK left=135.000 drawn=0.000 allowance=135.000
    POINT north a                    OK
    LOGIN <lou's token>              OK lou
    REPORT t1 north a lh10 13        OK left=5.000 drawn=130.000 allowance=135.000
    REPORT t2 north a lh10 1         ERR over_draw left=5.000

| Request | Who | What it does |
|-|-|-|
| `LOGIN token` | anyone | Signs in. It has to come first, and another one replaces it. |
| `MODEL model tonnes` | engineer | Sets a loader model's bucket, for reports from now on. |
| `STOPE stope tonnes swell` | engineer | Enters a new stope. |
| `REVISE stope tonnes swell` | engineer | Replaces its figures, and keeps its draw. |
| `POINT stope point` | engineer | Adds a draw point, which starts open. |
| `REPORT ticket stope point model buckets` | loader | Counts the buckets, if they all fit. |
| `CORRECT ticket stope ±tonnes reason` | shift boss | Adds to the draw or takes from it. The sign is required. |
| `CLOSE stope point reason` | supervisor | Closes a draw point. |
| `REOPEN stope point` | supervisor | Reopens it. |
| `LEFT stope` | anyone | Gives the stope's totals. |
| `HISTORY stope [after]` | anyone | Gives `OK n`, and the next n accepted entries (100 at most) after that entry number. |

A line of history is `number time person ticket tonnes`, and then `report point model buckets` or `correction reason`.

A change gets `OK` only once it's on disk. A *ticket* is a label that the sender makes up, and never uses for anything else on that stope. **If you get no reply, or `ERR unconfirmed`, send the same line again.** After any other `ERR`, the request changed nothing.

| `ERR` | Why |
|-|-|
| `over_draw left=…` | It would pass the allowance. |
| `closed reason` | The draw point is closed. |
| `already_counted` | This very request was accepted earlier, so there's nothing more to do. |
| `ticket_used` | A different request was accepted under this ticket. |
| `below_zero drawn=…` | The correction takes away more than was drawn. |
| `below_drawn drawn=…` | The revised allowance would be less than the draw. |
| `unknown_stope`, `unknown_point`, `unknown_model`, `stope_exists`, `point_exists` | The name hasn't been entered, or already has. |
| `invalid field`, `too_many_fields` | A field is missing, malformed, out of range or extra. |
| `forbidden` | It's for another role. |
| `unavailable`, `unconfirmed` | The disk is failing, or the disk or memory is full. Try again later. |
| `login_first`, `bad_token`, `try_later`, `unknown_command`, `line_too_long`, `busy` | The server then closes the connection. |

## What's proved
These are proved of the code that carries out each command, in src/mine.stet and src/stope.stet.
- A stope's allowance is its blasted kilograms times (1000 + swell) / 1000, rounded down, and its draw is never over that or under 0.
- A stope's total is the sum of its accepted reports and corrections. No command changes or removes one of those.
- An accepted report adds its full weight, an accepted correction adds its amount, and a refused command changes nothing.
- A report with a new ticket and a known model, from an open point, is accepted if it fits. Otherwise it's told exactly what's left.
- No report is accepted from a closed point, and only reopening that point opens it.
- A person's ticket is accepted at most once for each stope.
- Only a revision of a stope changes its allowance, and only its own reports and corrections change its total.

## What's only tested
- Reading requests, wording replies, sign-in, roles, the history's pages and the log.
- That clients who act at once get the replies of some serial order, by comparing them with a plain model.
- That totals, tickets and closures survive a restart, a kill, a power cut and a failing disk. At each start, the saved stopes are also checked against their allowances and the sums of their entries.

Every accepted entry is kept, in memory too. A million of them took about 460 MB at the peak, and under a second to load.
