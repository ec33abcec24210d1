// What a renewal costs, going by its terms or by `--paid`.
import server/scenarios { run_command, write_file }
import ./helpers { edit_services, in_example, on, output_of, record_all, refused, total_owed }

test "a renewal costs the listed price for each term, and a small shift costs nothing"
    with scenarios {
  in_example(() => {
    _ = output_of("record cedar-domain 2027-08-15")
    expect output_of("record cedar-domain 2029-08-15").ends_with("for 33.00\n  Cedar Yoga: 33.00")
    expect output_of("record cedar-domain 2029-08-16").ends_with("with nothing to charge back")

    write_file("sites.csv", "site,client,needs\n")
    expect output_of("record cedar-domain 2030-08-16")
      .ends_with("for 16.50, which no client shares")

    edit_services("16.50", "90000000000000000")
    expect run_command("--today 2030-08-16 record cedar-domain 2040-08-16")
      == refused("the cost of cedar-domain is too large")
  })
}

test "an extension of under half a term, and then the rest of it, are billed once" with scenarios {
  in_example(() => {
    _ = output_of("record cedar-domain 2027-01-01")
    expect output_of("record cedar-domain 2027-06-18").ends_with("with nothing to charge back")
    _ = output_of("record cedar-domain 2028-01-01")
    expect output_of("owed").ends_with("Total to charge back: 16.50")
  })
}

test "a year that's added in halves or quarters is billed once" with scenarios {
  in_example(() => {
    dates = each(
      "2027-04-01 2027-10-01 2028-04-01",
      "2027-01-20 2027-04-20 2027-07-20 2027-10-20 2028-01-20",
    )
    record_all("cedar-domain", dates.words().list())
    expect total_owed() == "Total to charge back: 16.50"
  })
}

test "a grace period doesn't hide one year of a two-year renewal" with scenarios {
  in_example(() => {
    record_all("cedar-domain", ["2027-01-20", "2027-02-19", "2029-01-20"])
    expect total_owed() == "Total to charge back: 33.00"
  })
}

test "free days on top of whole terms never add up to another bill" with scenarios {
  in_example(() => {
    record_all("cedar-domain", [
      "2027-01-01", "2028-05-01", "2029-09-01", "2031-01-01", "2031-03-01",
    ])
    expect total_owed() == "Total to charge back: 49.50"
  })
}

test "a whole term is billed even if the one before it was short" with scenarios {
  in_example(() => {
    record_all("cedar-domain", ["2027-04-01", "2027-10-01", "2028-09-28"])
    expect total_owed() == "Total to charge back: 33.00"
  })
}

test "time that --paid covered isn't billed again" with scenarios {
  in_example(() => {
    _ = output_of("record cedar-domain 2027-01-01")
    _ = output_of("record cedar-domain 2027-05-01 --paid 5")
    record_all("cedar-domain", ["2027-09-01"])
    expect total_owed() == "Total to charge back: 5.00"
  })
}

test "a term that was billed past the calendar's end isn't billed again" with scenarios {
  in_example(() => {
    for day in ["01-01", "08-01", "12-31"] {
      _ = on("9999-01-01", "record cedar-domain 9999-{day}")
    }

    expect output_of("owed").ends_with("Total to charge back: 16.50")
  })
}

test "a grace period after a free extension isn't billed" with scenarios {
  in_example(() => {
    record_all("panel-license", ["2027-01-01"])
    expect on("2027-01-07", "record panel-license 2027-01-15 --paid 0")
      == "panel-license: renewed from 2027-01-01 to 2027-01-15, with nothing to charge back"
    expect on("2027-01-15", "record panel-license 2027-01-18")
      == "panel-license: renewed from 2027-01-15 to 2027-01-18, with nothing to charge back"
    record_all("panel-license", ["2027-02-15"])
    expect total_owed() == "Total to charge back: 10.00"
  })
}

test "a free extension of over half a term doesn't hide the next term" with scenarios {
  in_example(() => {
    record_all("panel-license", ["2027-01-20", "2027-02-05 --paid 0", "2027-02-12", "2027-03-05"])
    expect total_owed() == "Total to charge back: 10.00"
  })
}

test "cost 0 makes an extension free, even if it had no bill" with scenarios {
  in_example(() => {
    record_all("panel-license", ["2027-01-01", "2027-01-15"])
    _ = output_of("cost panel-license 0")
    record_all("panel-license", ["2027-01-18", "2027-02-15"])
    expect total_owed() == "Total to charge back: 10.00"
  })
}

test "a 28-day term is billed after a grace period" with scenarios {
  in_example(() => {
    for day in "07-01 07-29 08-26 09-23 10-21 11-18 11-25".words() {
      _ = on("2027-01-07", "record panel-license 2026-{day}")
    }

    record_all("panel-license", ["2026-12-16"])
    expect total_owed() == "Total to charge back: 60.00"
  })
}

test "a year that the client paid for isn't billed as half of her two years" with scenarios {
  in_example(() => {
    edit_services("me,16.50,12", "Cedar Yoga,16.50,12")
    record_all("cedar-domain", ["2026-01-20", "2027-01-20"])
    edit_services("Cedar Yoga,16.50,12", "me,33.00,24")
    record_all("cedar-domain", ["2027-01-21", "2029-01-20"])
    expect total_owed() == "Total to charge back: 33.00"
  })
}

test "a longer term is billed after a grace period" with scenarios {
  in_example(() => {
    edit_services("250.00,12", "60.00,3")
    record_all("studio-hosting", ["2026-10-01", "2027-01-01"])
    edit_services("60.00,3", "120.00,6")
    record_all("studio-hosting", ["2027-01-15", "2027-07-01"])
    expect total_owed() == "Total to charge back: 180.00"
  })
}

test "a date that renews nothing isn't costed, even if its grace is now several terms"
    with scenarios {
  in_example(() => {
    record_all("cedar-domain", ["2027-01-01", "2027-06-01"])
    edit_services("16.50,12", "90000000000000000,1")
    expect on("2027-01-07", "record cedar-domain 2027-06-01")
      == "cedar-domain: unchanged, expires 2027-06-01"
  })
}

test "a part of a term that was listed at 0 wasn't made free, so the rest is" with scenarios {
  in_example(() => {
    edit_services("me,16.50,12", "me,0,12")
    record_all("cedar-domain", ["2027-01-01", "2027-08-01"])
    edit_services("me,0,12", "me,16.50,12")
    record_all("cedar-domain", ["2028-02-01"])
    expect total_owed() == "Nothing is left to charge back."
  })
}

test "the rest of a term is still free after a whole term" with scenarios {
  in_example(() => {
    record_all("cedar-domain", ["2027-01-01", "2027-08-01", "2028-08-01"])
    expect total_owed() == "Total to charge back: 33.00"
    expect on("2028-07-30", "record cedar-domain 2029-02-15")
      == "cedar-domain: renewed from 2028-08-01 to 2029-02-15, with nothing to charge back"
  })
}

test "a free extension isn't billed after a move to a shorter plan" with scenarios {
  in_example(() => {
    record_all("studio-hosting", ["2027-01-20", "2027-03-20 --paid 0"])
    edit_services("250.00,12", "25.00,1")
    expect on("2027-03-19", "record studio-hosting 2027-04-20") == """
      studio-hosting: renewed from 2027-03-20 to 2027-04-20, for 25.00
        Acme Bakery: 8.34
        Birch Dental: 8.33
        Cedar Yoga: 8.33
      """
  })
}

test "--paid overrides the price and the payer, and is never silently dropped" with scenarios {
  in_example(() => {
    expect run_command("record acme-domain 2027-01-30 --paid 20")
      == refused("--paid needs a renewal, so record the previous expiry date first")
    _ = output_of("record acme-domain 2027-01-30")
    expect output_of("record acme-domain 2028-01-30 --paid 20").ends_with("Acme Bakery: 20.00")
    expect run_command("record acme-domain 2028-01-30 --paid 20")
      == refused("--paid needs a renewal, but 2028-01-30 isn't after 2028-01-30")
    expect run_command("record acme-domain 2029-01-30 --paid -20").exit_code == 2

    _ = output_of("record cedar-domain 2027-08-15")
    expect output_of("record cedar-domain 2028-08-15 --paid 0").ends_with("nothing to charge back")
  })
}

test "--paid corrects the bill for a plan that lapsed and was restarted" with scenarios {
  in_example(() => {
    _ = output_of("record panel-license 2027-01-15")
    expect output_of("record panel-license 2027-07-15").contains(", for 60.00\n")
    _ = output_of("retract panel-license")
    _ = output_of("record panel-license 2027-07-15 --paid 10")
    _ = output_of("record panel-license 2027-08-15")
    expect output_of("owed").ends_with("Total to charge back: 20.00")
  })
}

test "--paid corrects the bill for a short term that was charged in full" with scenarios {
  in_example(() => {
    record_all("cedar-domain", ["2027-01-01", "2027-09-01", "2028-05-01"])
    expect total_owed() == "Total to charge back: 16.50"
    _ = output_of("retract cedar-domain")
    _ = output_of("record cedar-domain 2028-05-01 --paid 16.50")
    expect output_of("owed").ends_with("Total to charge back: 33.00")
  })
}
