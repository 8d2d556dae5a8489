// A disk that's full, failing or slow.
import server/scenarios { checkpoint, power_loss, send_sigterm, set_disk_fault, start, write_bytes }
import ./helpers { page, reconnect, send, sign_in, totals, with_north }

with scenarios

test "whatever fails during a shutdown and the next start, the total is kept" {
  with_north(() => {
    expect send("lou", "REPORT t1 north a lh10 3") == totals(30)
    simulate(() => start([]))
    sign_in(["viv"])
    expect send("viv", "LEFT north") == totals(30)
  })
}

test "a report that can't be saved isn't counted, and can be sent again" {
  with_north(() => {
    set_disk_fault(:full)
    expect send("lou", "REPORT t1 north a lh10 1") == "ERR unavailable"
    expect send("lee", "LEFT north") == totals(0)

    set_disk_fault(:ok)
    scenarios.wait(10s)
    expect send("lou", "REPORT t1 north a lh10 1") == totals(10)
  })
}

// `simulate` doesn't reach this reply, since the engine outlasts the one sync that it fails.
test "a report that may have been saved is unconfirmed, and counts once when it's sent again" {
  with_north(() => {
    since = checkpoint()
    set_disk_fault(:error)
    expect send("lou", "REPORT t1 north a lh10 1") == "ERR unconfirmed"
    expect since.was_logged(`"level":"error","msg":"unconfirmed","command":"report"`)

    // Nobody is shown a total that a power cut could undo, and a later report is turned away.
    expect send("lee", "LEFT north") == "ERR unavailable"
    expect send("lee", "REPORT t1 north b lh10 2") == "ERR unavailable"

    is_lost = each(false, true)
    if is_lost { power_loss() }
    set_disk_fault(:ok)
    if is_lost { start([]) } else { scenarios.wait(10s) }
    reconnect(["lou"])
    expect send("lou", "REPORT t1 north a lh10 1")
      == if is_lost { totals(10) } else { "ERR already_counted" }
    expect page("lou", "HISTORY north") == ["1 TIME lou t1 10.000 report a lh10 1"]
  })
}

test "a shutdown answers a report that's waiting for the disk" {
  with_north(() => {
    set_disk_fault(:slow(2s))
    expect write_bytes("lou", "REPORT t1 north a lh10 1\n", 100ms).bytes() == ""
    send_sigterm()
    expect write_bytes("lou", "", 1s).bytes() == "{totals(10)}\n"
  })
}
