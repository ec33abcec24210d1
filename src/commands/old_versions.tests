// Ledgers that earlier versions saved work as they are.
import server/scenarios { read_file, run_command, write_file }
import ./helpers {
  edit_services, in_example, on, output_of, record_all, refused, subjects_on, total_owed, undone,
}
import ./ledgers {
  ledger_with_clients_part, ledger_with_marks, ledger_with_no_runs, write_old_notice,
  write_old_renewals,
}

test "a reminder that an earlier version saved as sent goes by its saved date" with scenarios {
  in_example(() => {
    write_old_notice("sent", "2027-01-08")
    (day, due) = each(("2027-01-07", "Reminder"), ("2027-01-08", ""))
    _ = on(day, "answered birch-domain")
    expect subjects_on("2027-01-15") == due
  })
}

test "a draft that an earlier version saved can be answered before sent" with scenarios {
  in_example(() => {
    write_old_notice("drafted", "2027-01-06")
    _ = on("2027-01-07", "answered birch-domain --promised 2027-01-30")
    expect on("2027-01-08", "sent") == "birch-domain: sent to Birch Dental"
    expect subjects_on("2027-01-15") == ""
  })
}

test "an answer that an earlier version saved covers a draft from an earlier day" with scenarios {
  in_example(() => {
    (day, due) = each(("2027-01-06", "Reminder"), ("2027-01-07", ""))
    write_old_notice("drafted", "2027-01-06", day)
    _ = on("2027-01-08", "sent")
    expect subjects_on("2027-01-15") == due
  })
}

test "a grace period that an earlier version saved doesn't hide a 28-day term" with scenarios {
  in_example(() => {
    billed = "2026-07-29 2026-08-26 2026-09-23 2026-10-21 2026-11-18"
    write_old_renewals("2026-07-01 {billed} 2026-11-25", billed)
    expect on("2027-01-07", "record panel-license 2026-12-16") == """
      panel-license: renewed from 2026-11-25 to 2026-12-16, for 10.00
        Acme Bakery: 3.34
        Birch Dental: 3.33
        Cedar Yoga: 3.33
      """
  })
}

test "a term of hers that an earlier version saved with no bill was free" with scenarios {
  in_example(() => {
    write_old_renewals("2027-01-20 2027-02-05")
    record_all("panel-license", ["2027-02-12", "2027-03-05"])
    expect total_owed() == "Total to charge back: 10.00"
  })
}

test "a part of a term that an earlier version billed still covers the rest" with scenarios {
  in_example(() => {
    write_old_renewals("2027-01-20 2027-02-05", "2027-02-05")
    record_all("panel-license", ["2027-02-23"])
    expect total_owed() == "Nothing is left to charge back."
  })
}

test "a grace period that an earlier version saved counts towards the next bill" with scenarios {
  in_example(() => {
    write_old_renewals("2027-01-01 2027-01-11")
    record_all("panel-license", ["2027-01-21"])
    expect total_owed() == "Total to charge back: 10.00"
  })
}

test "old renewals stop going by the files once there's a new one" with scenarios {
  in_example(() => {
    write_old_renewals("2027-01-01 2027-02-01", "2027-02-01")
    record_all("panel-license", ["2027-03-01"])
    edit_services("10.00,1", "20.00,2")
    record_all("panel-license", ["2027-04-05"])
    expect total_owed() == "Total to charge back: 30.00"
  })
}

test "a client's part of a term that an earlier version saved wasn't free, so the rest is"
    with scenarios {
  in_example(() => {
    write_file("ledger.json", ledger_with_clients_part)
    expect on("2027-08-10", "record cedar-domain 2028-02-01")
      == "cedar-domain: renewed from 2027-08-02 to 2028-02-01, with nothing to charge back"
  })
}

test "marks that were saved with no run go by their day, after all newer ones" with scenarios {
  in_example(() => {
    write_file("ledger.json", ledger_with_no_runs)
    _ = on(each("2027-01-01", "2027-01-07", "2027-01-08"), "charged 'Cedar Yoga'")
    expect undone() == "8.00"
    expect undone() == "5.00"
    expect undone() == "2.00"
  })
}

test "a statement doesn't start a ledger, or save an old one in the new form" with scenarios {
  in_example(() => {
    expect run_command("statement 'Acme Bakery'") == refused("Acme Bakery owes nothing")
    expect read_file("ledger.json") is none

    write_file("ledger.json", ledger_with_marks)
    expect output_of("statement 'Acme Bakery'").ends_with("Total due: 90.02")
    expect read_file("ledger.json") == ledger_with_marks
  })
}
