// `owed`, `charged` and `charged --undo`.
import server/scenarios { read_file, run_command, write_file }
import ./helpers {
  in_example, on, output_of, record_all, refused, total_owed, undone, with_corrections,
  with_hosting_renewed,
}
import ./ledgers { ledger_with_charges, part_charged }

test "a share is owed until it's charged back, and is charged once" with scenarios {
  with_hosting_renewed(() => {
    expect on("2027-02-17", "charged 'birch dental'") == """
      Charged back to Birch Dental: 86.66
        studio-hosting  2027-01-20 to 2028-01-20  83.33  1/3 of 250.00
        panel-license   2027-02-15 to 2027-03-15   3.33  1/3 of 10.00
      """
    expect run_command("charged 'Birch Dental'") == refused("Birch Dental owes nothing")
    _ = output_of("charged 'Cedar Yoga' Studio-Hosting")
    expect run_command("charged 'Cedar Yoga' studio-hosting")
      == refused("Cedar Yoga owes nothing for studio-hosting")
    _ = output_of("import hostwell hostwell-february.csv --dates dmy")

    expect output_of("owed") == """
      Acme Bakery: 86.68
        studio-hosting  2027-01-20 to 2028-01-20  83.34  1/3 of 250.00
        panel-license   2027-02-15 to 2027-03-15   3.34  1/3 of 10.00

      Cedar Yoga: 3.33
        panel-license  2027-02-15 to 2027-03-15  3.33  1/3 of 10.00

      Total to charge back: 90.01
      """
    expect output_of("history panel-license").contains("3.33, charged back on 2027-02-17")
  })
}

test "later edits to the inventory don't change what's owed" with scenarios {
  with_hosting_renewed(() => {
    before = output_of("owed")
    write_file("clients.csv", "client,email\n")
    write_file("sites.csv", "site,client,needs\n")
    write_file("services.csv", "service,kind,provider,paid_by,price,months\n")
    expect output_of("owed") == before

    for client in ["Acme Bakery", "Birch Dental", "Cedar Yoga"] {
      _ = output_of("charged '{client}'")
    }

    expect output_of("owed") == "Nothing is left to charge back."
  })
}

test "--undo takes back only the latest charge" with scenarios {
  with_hosting_renewed(() => {
    expect run_command("charged 'Cedar Yoga' --undo") == refused("Cedar Yoga wasn't charged")
    _ = on("2027-02-17", "charged 'Cedar Yoga' studio-hosting")
    before = output_of("owed")
    _ = on("2027-02-18", "charged 'Cedar Yoga'")
    expect output_of("charged 'Cedar Yoga' --undo").starts_with("Owed again by Cedar Yoga: 3.33\n")
    expect output_of("owed") == before
  })
}

test "--undo takes back a mistake, and not a real charge of the same day or a later one"
    with scenarios {
  in_example(() => {
    for date in ["2027-01-20", "2028-01-20"] { _ = on("2027-01-07", "record cedar-domain {date}") }
    _ = on("2027-01-07", "charged 'Cedar Yoga'")
    for date in ["2027-01-15", "2027-02-15"] { _ = on("2027-01-07", "record panel-license {date}") }

    before = read_file("ledger.json")
    _ = on(each("2027-01-07", "2027-01-02"), "charged 'Cedar Yoga'")
    expect on("2027-01-07", "charged 'Cedar Yoga' --undo") == """
      Owed again by Cedar Yoga: 3.33
        panel-license  2027-01-15 to 2027-02-15  3.33  1/3 of 10.00
      """
    expect read_file("ledger.json") == before
  })
}

// Cedar Yoga owes 83.33 and 3.33 already. This adds a month of panel-license.
fn add_month(expires: Str) { _ = on("2027-02-16", "record panel-license {expires}") }

test "each --undo goes back one run, and with a service takes back just its charges"
    with scenarios {
  with_hosting_renewed(() => {
    _ = on("2027-03-03", "charged 'Cedar Yoga'")
    add_month("2027-05-15")
    _ = on("2027-03-02", "charged 'Cedar Yoga'")
    add_month("2027-08-15")
    _ = on("2027-03-01", "charged 'Cedar Yoga' panel-license")
    _ = on("2027-03-01", "charged 'Birch Dental'")

    expect undone("studio-hosting") == "83.33"
    expect undone("panel-license") == "10.00"
    expect undone() == "6.66"
    expect undone() == "3.33"
    expect run_command("charged 'Cedar Yoga' --undo") == refused("Cedar Yoga wasn't charged")
    expect not output_of("owed").contains("Birch Dental")
  })
}

test "what's owed is the share less its charges, and charged settles just that" with scenarios {
  in_example(() => {
    write_file("ledger.json", ledger_with_charges([part_charged]))
    line = "  cedar-domain  2027-01-20 to 2028-01-20  8.49  24.99, less 16.50 charged"
    expect output_of("owed") == "Cedar Yoga: 8.49\n{line}\n\nTotal to charge back: 8.49"
    expect on("2027-03-01", "charged 'Cedar Yoga'") == "Charged back to Cedar Yoga: 8.49\n{line}"
    expect output_of("owed") == "Nothing is left to charge back."
    expect output_of("history cedar-domain")
      .ends_with("Cedar Yoga: 24.99, charged back 16.50 on 2027-03-20, 8.49 on 2027-03-01")
    expect output_of("charged 'Cedar Yoga' --undo") == "Owed again by Cedar Yoga: 8.49\n{line}"
  })
}

test "charged settles debts and credits in one run, and --undo takes it back" with scenarios {
  with_corrections(() => {
    lines = """
      Birch Dental: 9.67
        studio-hosting  2027-01-20 to 2028-01-20  13.00  1/3 of 289.00, less 83.33 charged
        panel-license   2027-02-15 to 2027-03-15  -3.33  1/3 of 0.00, less 3.33 charged
      """
    before = read_file("ledger.json")
    expect on("2027-04-01", "charged 'Birch Dental'") == "Charged back to {lines}"
    expect output_of("history panel-license") == """
      panel-license expires 2027-04-15.
      2027-03-16: renewed from 2027-03-15 to 2027-04-15, for 10.00
        Acme Bakery: 3.34
        Birch Dental: 3.33, charged back on 2027-03-20
        Cedar Yoga: 3.33
      2027-02-16: renewed from 2027-02-15 to 2027-03-15, for 0.00
        Acme Bakery: 0.00
        Birch Dental: 0.00, charged back 3.33 on 2027-03-20, -3.33 on 2027-04-01
        Cedar Yoga: 0.00
      """
    expect output_of("charged 'Birch Dental' --undo") == "Owed again by {lines}"
    expect read_file("ledger.json") == before
  })
}

test "--undo keeps the corrections, and prints even a share that's now 0.00" with scenarios {
  with_corrections(() => {
    expect output_of("charged 'Birch Dental' --undo") == """
      Owed again by Birch Dental: 99.66
        studio-hosting  2027-01-20 to 2028-01-20  96.33  1/3 of 289.00
        panel-license   2027-02-15 to 2027-03-15   0.00  1/3 of 0.00
        panel-license   2027-03-15 to 2027-04-15   3.33  1/3 of 10.00
      """
  })
}

test "lines or charges that add up to zero still count" with scenarios {
  in_example(() => {
    record_all("cedar-domain", ["2027-01-20", "2028-01-20"])
    _ = output_of("charged 'Cedar Yoga'")
    _ = output_of("cost cedar-domain 0")
    expect total_owed() == "Total to charge back: -16.50"
    record_all("cedar-domain", ["2029-01-20"])
    expect total_owed() == "Total to charge back: 0.00"
    expect output_of("charged 'Cedar Yoga'").starts_with("Charged back to Cedar Yoga: 0.00\n")

    _ = output_of("cost cedar-domain 0")
    _ = output_of("charged 'Cedar Yoga'")
    expect run_command("retract cedar-domain").exit_code == 1
    _ = output_of("cost cedar-domain 5")
    expect output_of("owed").contains("  5.00  5.00, less 0.00 charged\n")
  })
}
