// A damaged ledger, a crash or a second run never loses what was saved.
import server/scenarios {
  check_all_or_nothing, check_concurrent, read_file, run_command, write_file,
}
import ./helpers { edit_services, in_example, on, output_of, refused, with_hosting_renewed }
import ./ledgers { ledger_with_charges, part_charged }

test "a ledger with charges that can't have been made is refused" with scenarios {
  in_example(() => {
    next: Str = each(
      `{"amount": -16.51, "on": "2027-03-21", "run": 2}`,
      `{"amount": 92233720368547758.07, "on": "2027-03-21", "run": 2}`,
      `{"amount": 1, "on": "2027-03-21", "run": 1}`,
      `{"amount": 1, "on": "2027-03-21"}`,
    )
    write_file("ledger.json", ledger_with_charges([part_charged, next]))
    expect run_command("owed").stderr.starts_with("renewals: ledger.json can't be read")
  })
}

test "a damaged ledger is never replaced" with scenarios {
  in_example(() => {
    write_file("ledger.json", `{"tracks":`)
    result = run_command(each("status", "record acme-domain 2027-06-01"))
    expect result.exit_code == 1
    expect result.stderr.starts_with("renewals: ledger.json can't be read")
    expect read_file("ledger.json") == `{"tracks":`
  })
}

test "a ledger that's empty or can't be opened isn't taken for a new one" with scenarios {
  in_example(() => {
    path = each("ledger.json", "ledger.json/inside")
    write_file(path, "")
    result = run_command(each("owed", "draft"))
    expect (result.exit_code, result.stdout) == (1, "")
    expect read_file(path) == ""
  })
}

test "an import that's refused partway saves none of its earlier lines" with scenarios {
  in_example(() => {
    _ = output_of("import hostwell hostwell-january.csv --dates dmy")
    saved = read_file("ledger.json")
    edit_services("10.00", "90000000000000000")
    write_file("late.csv", "product,expires\nVPS 2,2028-01-20\nControl panel,2028-02-15\n")
    expect run_command("import hostwell late.csv")
      == refused("the cost of panel-license is too large")
    expect read_file("ledger.json") == saved
  })
}

test "a total that's too large is refused, and charges nothing" with scenarios {
  in_example(() => {
    _ = output_of("record cedar-domain 2027-08-15")
    for year in [2028, 2029] {
      _ = output_of("record cedar-domain {year}-08-15 --paid 90000000000000000")
    }

    saved = read_file("ledger.json")
    command = each("owed", "statement 'Cedar Yoga'", "charged 'Cedar Yoga'")
    expect run_command(command) == refused("the total is too large")
    expect read_file("ledger.json") == saved
  })
}

test "a ledger whose shares or dates don't add up is refused" with scenarios {
  with_hosting_renewed(() => {
    saved = read_file("ledger.json") else panic("the imports saved it")
    (before, after) =
      each(("83.34", "83.35"), (`"expires": "2028-01-20"`, `"expires": "2029-01-20"`))
    write_file("ledger.json", saved.replace(before, after))
    expect run_command("owed").stderr.starts_with("renewals: ledger.json can't be read")
  })
}

// The commands that change the ledger, and two that read it.
table Concurrent | arguments: Str {
  status         | "--today 2027-01-06 status"
  statement      | "--today 2027-01-06 statement 'Cedar Yoga'"
  draft          | "--today 2027-01-06 draft"
  sent           | "--today 2027-01-06 sent"
  answered       | "--today 2027-01-06 answered studio-hosting"
  charged        | "--today 2027-01-06 charged 'Cedar Yoga'"
  undo           | "--today 2027-01-06 charged 'Cedar Yoga' --undo"
  retract        | "--today 2027-01-06 retract studio-hosting"
  cost           | "--today 2027-01-06 cost studio-hosting 289"
  record_new     | "--today 2027-01-06 record acme-domain 2027-02-01"
  renew          | "--today 2027-01-06 import hostwell hostwell-february.csv --dates dmy"
}

fn with_ledger(scene: fn()) {
  in_example(() => {
    _ = on("2027-01-06", "record studio-hosting 2026-01-20")
    _ = on("2027-01-06", "record studio-hosting 2027-01-20")
    _ = on("2027-01-06", "draft")
    scene()
  })
}

test "whatever fails, the ledger is the old one or the new one" with scenarios {
  with_ledger(() => check_all_or_nothing(Concurrent.renew.arguments))
}

test "whatever fails, each other change is saved whole or not at all" with scenarios {
  set_time_limit(120s)
  command = each(
    Concurrent.sent.arguments,
    Concurrent.answered.arguments,
    Concurrent.charged.arguments,
    Concurrent.retract.arguments,
    Concurrent.record_new.arguments,
    "--today 2027-01-14 draft",
  )
  with_ledger(() => check_all_or_nothing(command))
}

test "whatever fails, a correction is saved whole or not at all" with scenarios {
  with_ledger(() => check_all_or_nothing(Concurrent.cost.arguments))
}

test "two commands at once act as if one ran after the other" (
  first: Concurrent,
  second: Concurrent,
) with scenarios {
  with_ledger(() => check_concurrent(first.arguments, second.arguments))
}
