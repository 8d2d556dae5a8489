// Starts this build on the data of each earlier one (rule 12).
import server/scenarios { send_sigterm, start_build }
import ../main { tokens_file, with_server }
import ./earlier_data {
  log_before_closure_numbers, log_before_matches, log_before_plans, log_before_strikes, new_rules,
  replace_data, snapshot_before_closure_numbers, snapshot_before_matches, snapshot_before_plans,
  snapshot_before_strikes, whole_snapshot,
}
import ./helpers { page, restart, send, sign_in, totals }

with scenarios

// Upgrades from an earlier build's data, and then from what this build saved of it. It signs the
// people in and calls `check` each time.
fn after_each_upgrade(saved: Str, settings: [Text], people: [Str], check: fn()) {
  replace_data(saved)
  for build in 1..=2 {
    start_build(build, settings)
    sign_in(people)
    check()
    for person in people { scenarios.close(person) }
    send_sigterm()
  }
}

test "a mine that an earlier build saved whole is loaded, and then saved again" {
  with_server(() => {
    after_each_upgrade(whole_snapshot, [], ["lou"], () => {
      expect send("lou", "LEFT north") == totals(28)
      expect page("lou", "HISTORY north")
        == ["1 TIME lou t1 30.000 report a lh10 3", "2 TIME bo c1 -2.000 correction survey"]
      expect send("lou", "REPORT t1 north a lh10 3") == "ERR already_counted"
      expect send("lou", "REPORT t2 north b lh10 1") == "ERR closed dilution"
      expect send("lou", "CLOSURES north") == "OK 1\n1 b - dilution"
      expect send("lou", "POINTS north") == "OK 2\n1 a open 30.000 107.000\n2 b closed 0.000 0.000"
      expect send("lou", "REPORT t2 north a lh10 11") == "ERR over_draw left=107.000"
    })
  })
}

test "a mine that an earlier build saved in rows is loaded, and then saved again" {
  with_server(() => {
    after_each_upgrade(snapshot_before_closure_numbers, [], ["lou"], () => {
      expect send("lou", "LEFT east") == "OK left=124.600 drawn=10.400 allowance=135.000"
      expect send("lou", "REPORT t2 east a lh10 12") == "ERR over_draw left=124.600"
      expect send("lou", "REPORT t2 east b lh10 1") == "ERR closed dilution"
      expect send("lou", "REPORT t2 east c lh10 1") == "ERR closed hung up"
      expect send("lou", "CLOSURES east") == "OK 2\n1 c - hung up\n2 b - dilution"
    })
  })
}

test "an earlier build's closures are lifted by number, and are nobody's own" {
  with_server(() => {
    replace_data(snapshot_before_closure_numbers)
    scenarios.write_file("tokens", "{tokens_file}\n- 3 --0123456789abcdef\n")
    start_build(1, [])
    sign_in(["sue", "-"])
    expect send("sue", "REOPEN east b 2") == "OK open"
    expect send("sue", "CLOSE east a survey") == "OK closure=3"
    expect send("-", "CLOSE east c hung up") == "OK closure=4"
  })
}

test "with DATA_NEW_RULES, the commands that an earlier build logged do what they did then" {
  with_server(() => {
    after_each_upgrade(
      snapshot_before_closure_numbers + log_before_closure_numbers,
      new_rules,
      ["lou"],
      () => {
        expect send("lou", "LEFT east") == "OK left=185.000 drawn=35.000 allowance=220.000"
        expect page("lou", "HISTORY east") == [
          "1 TIME lou t1 10.400 report b lh10 1",
          "2 TIME lou t3 25.000 report b lh10 2",
          "3 TIME bo c1 -0.400 correction survey",
        ]
        expect send("lou", "REPORT t4 east a lh10 1") == "ERR closed survey"
        expect send("lou", "REPORT t4 east b lh10 15") == "ERR over_draw left=185.000"
        expect send("lou", "REPORT t4 east c lh10 1") == "ERR closed bad ground"
        expect send("lou", "REPORT t4 west a lh10 1") == "ERR over_draw left=1.000"
        expect send("lou", "CLOSURES east") == "OK 2\n1 c - bad ground\n2 a - survey"
      },
    )
  })
}

test "a mine that a build without plans saved is loaded, and then saved again" {
  with_server(() => {
    after_each_upgrade(snapshot_before_plans, [], ["viv"], () => {
      expect send("viv", "LEFT east") == "OK left=95.000 drawn=40.000 allowance=135.000"
      expect send("viv", "CLOSURES east") == "OK 1\n1 c sue hung up"
      expect send("viv", "POINTS east") == "OK 2\n1 c closed 10.400 0.000\n2 a open 31.200 95.000"
      expect send("viv", "PLANS east") == "OK 0"
    })
  })
}

test "with DATA_NEW_RULES, every closure that a build without plans logged still stands" {
  with_server(() => {
    after_each_upgrade(snapshot_before_plans + log_before_plans, new_rules, ["sue", "bo"], () => {
      expect send("sue", "LEFT east") == "OK left=82.600 drawn=52.400 allowance=135.000"
      expect send("bo", "CORRECT c2 east +2 survey") == "ERR already_counted"
      expect send("sue", "CLOSURES east").starts_with("OK 12\n")
      expect send("sue", "CLOSE east c check 11") == "OK closure=12"
      expect send("sue", "CLOSE east c check 12") == "ERR too_many_closures"
    })
  })
}

test "with DATA_NEW_RULES, what a build without strikes logged is taken under its plans" {
  with_server(() => {
    after_each_upgrade(snapshot_before_strikes + log_before_strikes, new_rules, ["lou"], () => {
      expect send("lou", "POINTS east") == "OK 1\n1 a open 55.000 25.000"
      expect page("lou", "PLANS east")
        == ["1 TIME eve a=40.000/50.000", "2 TIME eve a=15.000/40.000"]
      expect send("lou", "REPORT t3 east a lh10 2") == "ERR already_counted"
    })
  })
}

test "striking a report that an earlier build saved moves no taken" {
  with_server(() => {
    replace_data(snapshot_before_strikes)
    start_build(1, [])
    sign_in(["bo", "lou", "viv"])
    expect send("bo", "STRIKE k1 east 1 wrong stope")
      == "OK left=135.000 drawn=0.000 allowance=135.000"
    expect send("lou", "REPORT t2 east a lh10 2")
      == "OK left=115.000 drawn=20.000 allowance=135.000 quota_left=0.000"
    expect send("bo", "STRIKE k2 east 3 wrong stope")
      == "OK left=135.000 drawn=0.000 allowance=135.000"
    expect page("viv", "PLANS east") == ["1 TIME eve a=30.000/50.000"]
  })
}

test "striking a report that an earlier build only logged moves no taken" {
  with_server(() => {
    replace_data(snapshot_before_strikes + log_before_strikes)
    start_build(1, new_rules)
    sign_in(["bo"])
    expect send("bo", "STRIKE k1 east 3 never hauled") == totals(35)
    expect page("bo", "PLANS east 1") == ["2 TIME eve a=15.000/40.000"]

    restart(["bo"])
    expect send("bo", "LEFT east") == totals(35)
    expect page("bo", "PLANS east 1") == ["2 TIME eve a=15.000/40.000"]
  })
}

test "what a build without maybe_corrected accepted still stands" {
  with_server(() => {
    is_killed = each(false, true)
    saved = if is_killed { log_before_matches } else { snapshot_before_matches }
    after_each_upgrade(saved, if is_killed { new_rules } else { [] }, ["ben", "bo"], () => {
      expect send("bo", "CORRECT k2 h +20 point=a missed") == "ERR invalid reason"
      expect send("bo", "CORRECT k2 h point=a +20 missed") == "ERR ticket_used"
      expect send("ben", "LEFT h") == totals(20, of: 100)
      expect send("ben", "STRIKE k1 h 2 sent twice") == "ERR already_counted"
      expect send("ben", "STRIKE k2 h 1 typo") == "ERR maybe_corrected entry=3"
      expect page("ben", "HISTORY h 2") == [
        "3 TIME bo k1 -30.000 point_correction a sent twice",
        "4 TIME ben k1 -30.000 strike 2 a sent twice",
        "5 TIME bo k2 20.000 correction point=a missed",
      ]
    })
  })
}
