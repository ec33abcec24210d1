// `retract` and `cost`.
import server/scenarios { read_file, run_command, write_file }
import ./helpers {
  edit_services, in_example, on, output_of, record_all, refused, subjects_on, with_corrections,
  with_hosting_renewed, with_notice_sent,
}

test "retracting a wrong date brings the reminders back, and drops its bill" with scenarios {
  in_example(() => {
    _ = output_of("record cedar-domain 2027-01-10")
    _ = output_of("record cedar-domain 2208-01-10 --paid 16.50")
    expect subjects_on("2027-01-06") == ""
    expect output_of("retract cedar-domain")
      == "cedar-domain: took back 2208-01-10 and anything owed for it, and expires 2027-01-10"
    expect subjects_on("2027-01-06") == "Urgent"
    expect output_of("owed") == "Nothing is left to charge back."

    expect output_of("retract cedar-domain")
      == "cedar-domain: took back 2027-01-10, and has no expiry date now"
    expect run_command("retract cedar-domain") == refused("cedar-domain has no expiry date yet")
  })
}

test "retracting a wrong date goes on with the reminders where they were" with scenarios {
  with_notice_sent(() => {
    expect subjects_on("2027-01-07") == "Reminder"
    _ = on("2027-01-07", "sent")
    _ = output_of("record acme-domain 2028-01-30")
    _ = output_of("retract acme-domain")
    expect subjects_on("2027-01-08") == ""
    expect subjects_on("2027-01-14") == "Urgent"
  })
}

test "a renewal that was charged back can't be retracted, and so charged again" with scenarios {
  with_hosting_renewed(() => {
    _ = output_of("charged 'Cedar Yoga'")
    expect run_command("retract studio-hosting") == refused(
      "the renewal to 2028-01-20 was charged back, so use `charged CLIENT studio-hosting --undo` first"
    )
  })
}

test "a charge for one service doesn't stop another's renewal from being retracted" with scenarios {
  with_hosting_renewed(() => {
    _ = on("2027-02-16", "charged 'Cedar Yoga' studio-hosting")
    expect run_command("--today 2027-02-17 retract studio-hosting") == refused(
      "the renewal to 2028-01-20 was charged back, so use `charged CLIENT studio-hosting --undo` first"
    )
    expect on("2027-02-17", "retract panel-license")
      == "panel-license: took back 2027-03-15 and anything owed for it, and expires 2027-02-15"
  })
}

test "a correction leaves the difference owed, or a credit" with scenarios {
  with_corrections(() => {
    expect output_of("owed") == """
      Acme Bakery: 99.68
        studio-hosting  2027-01-20 to 2028-01-20  96.34  1/3 of 289.00
        panel-license   2027-03-15 to 2027-04-15   3.34  1/3 of 10.00

      Birch Dental: 9.67
        studio-hosting  2027-01-20 to 2028-01-20  13.00  1/3 of 289.00, less 83.33 charged
        panel-license   2027-02-15 to 2027-03-15  -3.33  1/3 of 0.00, less 3.33 charged

      Cedar Yoga: 99.66
        studio-hosting  2027-01-20 to 2028-01-20  96.33  1/3 of 289.00
        panel-license   2027-03-15 to 2027-04-15   3.33  1/3 of 10.00

      Total to charge back: 209.01
      """
  })
}

test "a renewal keeps its clients after a correction to 0, or with no files" with scenarios {
  with_corrections(() => {
    write_file("sites.csv", "site,client,needs\n")
    write_file("services.csv", "service,kind,provider,paid_by,price,months\n")
    expect output_of("cost Panel-License 10 --to 2027-03-15") == """
      panel-license: corrected from 0.00 to 10.00, for 2027-02-15 to 2027-03-15
        Acme Bakery: 3.34
        Birch Dental: 3.33, charged back on 2027-03-20
        Cedar Yoga: 3.33
      """
  })
}

test "a renewal that never had a cost takes its clients from the files" with scenarios {
  in_example(() => {
    for year in [2027, 2028] { _ = output_of("record acme-domain {year}-01-30") }
    saved = read_file("ledger.json") else panic("record saved it")
    expect output_of("cost acme-domain 0")
      == "acme-domain: corrected from 0.00 to 0.00, for 2027-01-30 to 2028-01-30"
    expect read_file("ledger.json") == saved.replace(`"is_waived": false`, `"is_waived": true`)

    edit_services("acmebakery.example,Acme Bakery", "acmebakery.example,Cedar Yoga")
    expect output_of("cost acme-domain 20").ends_with("2028-01-30\n  Cedar Yoga: 20.00")
  })
}

test "a cost that no client shared stays her own" with scenarios {
  in_example(() => {
    write_file("sites.csv", "site,client,needs\n")
    record_all("cedar-domain", ["2027-01-20", "2028-01-20"])
    write_file("sites.csv", "site,client,needs\nc.example,Cedar Yoga,cedar-domain\n")
    expect output_of("cost cedar-domain 20")
      == "cedar-domain: corrected from 16.50 to 20.00, for 2027-01-20 to 2028-01-20"
    expect output_of("owed") == "Nothing is left to charge back."
  })
}

test "cost needs a renewal, and an amount that's written as for --paid" with scenarios {
  with_hosting_renewed(() => {
    expect run_command("cost cedar-domain 5") == refused("cedar-domain has no renewal")
    _ = output_of("record cedar-domain 2027-08-15")
    expect run_command("cost cedar-domain 5") == refused("cedar-domain has no renewal")
    expect run_command("cost studio-hosting 5 --to 2027-01-20")
      == refused("studio-hosting has no renewal to 2027-01-20")
    expect run_command("cost studio-hosting {each("-5", "1.250", "1,250", "$5", "")}").exit_code
      == 2
  })
}
