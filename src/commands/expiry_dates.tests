// Which dates `record` and `import` enter, and for which service.
import server/scenarios { read_file, run_command, write_file }
import ./helpers { edit_services, in_example, on, output_of, refused, subjects_on }

test "only a later date is a renewal, and earlier dates are remembered" with scenarios {
  in_example(() => {
    expect output_of("history acme-domain") == "acme-domain has no expiry date yet."
    expect on("2027-01-06", "record acme-domain 2027-02-01")
      == "acme-domain: now tracked, expires 2027-02-01"
    expect on("2027-01-07", "record acme-domain 2027-02-01")
      == "acme-domain: unchanged, expires 2027-02-01"
    expect on("2027-01-08", "record ACME-domain 2028-02-01")
      == "acme-domain: renewed from 2027-02-01 to 2028-02-01, with nothing to charge back"
    expect on("2027-01-09", "record acme-domain 2027-02-01")
      == "acme-domain: ignored 2027-02-01, which is before the known expiry 2028-02-01"
    expect output_of("history acme-domain") == """
      acme-domain expires 2028-02-01.
      2027-01-08: renewed from 2027-02-01 to 2028-02-01, with nothing to charge back
      """
  })
}

test "an export that's old or repeated changes nothing" with scenarios {
  in_example(() => {
    expect output_of("import hostwell hostwell-january.csv --dates dmy") == """
      studio-hosting: now tracked, expires 2027-01-20
      panel-license: now tracked, expires 2027-02-15
      """
    expect output_of("import hostwell hostwell-february.csv --dates dmy") == """
      studio-hosting: renewed from 2027-01-20 to 2028-01-20, for 250.00
        Acme Bakery: 83.34
        Birch Dental: 83.33
        Cedar Yoga: 83.33
      panel-license: renewed from 2027-02-15 to 2027-03-15, for 10.00
        Acme Bakery: 3.34
        Birch Dental: 3.33
        Cedar Yoga: 3.33
      """

    saved = read_file("ledger.json")
    _ = output_of("import hostwell hostwell-january.csv --dates dmy")
    _ = output_of("import hostwell hostwell-february.csv --dates dmy")
    expect read_file("ledger.json") == saved
  })
}

test "nothing is taken from an export with a bad line" with scenarios {
  in_example(() => {
    write_file("bad.csv", "product,expires\nVPS 2,2028-01-20\nControl panel,3/4/2027\n")
    expect run_command("import hostwell bad.csv")
      == refused(`bad.csv: line 3: "3/4/2027" needs --dates dmy or --dates mdy`)
    expect read_file("ledger.json") is none
  })
}

// Allco has Ann's domain, which is about to expire, and her hosting. hosting.csv is about the
// latter.
fn at_allco(hosting_listed_as: Str, scene: fn()) {
  in_example(() => {
    write_file("clients.csv", "client,email\nAnn,ann@a.example\n")
    write_file("sites.csv", "site,client,needs\na.example,Ann,ann-domain; ann-hosting\n")
    write_file(
      "services.csv",
      """
        service,kind,provider,listed_as,paid_by,price,months
        ann-domain,domain,Allco,a.example,Ann,14.00,12
        ann-hosting,hosting,Allco,{hosting_listed_as},Ann,60.00,12
        """,
    )
    write_file("hosting.csv", "Name,Expires\na.example,2027-09-01\n")
    _ = on("2027-01-07", "record ann-domain 2027-01-12")
    scene()
  })
}

test "a hosting export doesn't renew a domain" with scenarios {
  at_allco("Basic plan", () => {
    result = run_command("--today 2027-01-07 import Allco hosting.csv")
    expect subjects_on("2027-01-07") == "Urgent"
    expect result == refused(
      "Allco has domains and other services, so use --kind to say which this export is about"
    )
  })
}

test "--kind limits an import to one kind, which the provider has to have" with scenarios {
  at_allco("Basic plan", () => {
    expect on("2027-01-07", "import Allco hosting.csv --kind hosting") == """
      ann-hosting: not in this export
      a.example: skipped, as services.csv doesn't list it
      """
    expect run_command("import Allco hosting.csv --kind license")
      == refused("no license in services.csv has the provider Allco")
    expect run_command("import Allco hosting.csv --kind mail").exit_code == 2
    expect subjects_on("2027-01-07") == "Urgent"

    expect on("2027-01-07", "import Allco hosting.csv --kind domain")
      == "ann-domain: renewed from 2027-01-12 to 2027-09-01, with nothing to charge back"
  })
}

test "a domain and its hosting may be listed under one name" with scenarios {
  at_allco("a.example", () => {
    expect run_command("--today 2027-01-07 import Allco hosting.csv").exit_code == 1
    expect on("2027-01-07", "import Allco hosting.csv --kind hosting")
      == "ann-hosting: now tracked, expires 2027-09-01"
    expect output_of("history ann-domain") == "ann-domain expires 2027-01-12."
  })
}

test "strasse.example doesn't renew straße.example" with scenarios {
  in_example(() => {
    edit_services("cedaryoga.example", "straße.example")
    _ = on("2027-01-07", "record cedar-domain 2027-01-12")
    write_file("e.csv", "Domain,Expires\nstrasse.example,2028-01-12\n")
    told = on("2027-01-07", "import namely e.csv")
    expect subjects_on("2027-01-07") == "Urgent"
    expect told.ends_with("strasse.example: skipped, as services.csv doesn't list it")
  })
}

test "a provider and its export may have both straße.example and strasse.example" with scenarios {
  in_example(() => {
    edit_services("birchdental.example", "strasse.example")
    edit_services("cedaryoga.example", "straße.example")
    for name in ["birch", "cedar"] { _ = on("2027-01-07", "record {name}-domain 2027-01-12") }
    write_file(
      "e.csv",
      "Domain,Expires\nSTRASSE.example,2028-01-12\nacmebakery.example,1970-01-01\n",
    )
    expect on("2027-01-07", "import namely e.csv") == """
      birch-domain: renewed from 2027-01-12 to 2028-01-12, with nothing to charge back
      acme-domain: skipped 1970-01-01, which is over 4000 days away
      cedar-domain: not in this export
      """

    write_file("e.csv", "Domain,Expires\nstrasse.example,2028-01-12\nSTRAẞE.example,2029-01-12\n")
    expect on("2027-01-07", "import namely e.csv") == """
      birch-domain: unchanged, expires 2028-01-12
      cedar-domain: renewed from 2027-01-12 to 2029-01-12, for 33.00
        Cedar Yoga: 33.00
      acme-domain: not in this export
      """
  })
}

test "a service's own name still matches loosely, and keeps its history" with scenarios {
  in_example(() => {
    edit_services("panel-license", "Straße")
    _ = on("2027-01-07", "record STRASSE 2027-01-12")
    edit_services("Straße", "strasse")
    expect output_of("history straße") == "strasse expires 2027-01-12."
  })
}

test "a placeholder date in an export is skipped, and the other lines are entered" with scenarios {
  in_example(() => {
    _ = on("2027-01-07", "import hostwell hostwell-january.csv --dates dmy")
    write_file("export.csv", "Product,Expires\nVPS 2,9999-12-31\nControl panel,2027-03-15\n")
    expect on("2027-01-07", "import Hostwell export.csv") == """
      studio-hosting: skipped 9999-12-31, which is over 4000 days away
      panel-license: renewed from 2027-02-15 to 2027-03-15, for 10.00
        Acme Bakery: 3.34
        Birch Dental: 3.33
        Cedar Yoga: 3.33
      """
    expect subjects_on("2027-01-07") == "Reminder"
    expect run_command("--today 2027-01-07 record studio-hosting 9999-12-31") == refused(
      "9999-12-31 is over 4000 days away, so use --paid to say what you paid for studio-hosting"
    )
    expect output_of("owed").ends_with("Total to charge back: 10.00")
  })
}

test "an export is believed up to 4,000 days ahead, and record beyond that" with scenarios {
  in_example(() => {
    write_file("export.csv", "Product,Expires\nVPS 2,2037-12-20\nControl panel,2037-12-21\n")
    expect on("2027-01-07", "import Hostwell export.csv") == """
      studio-hosting: now tracked, expires 2037-12-20
      panel-license: skipped 2037-12-21, which is over 4000 days away
      """
    expect on("2027-01-07", "record panel-license 2037-12-21")
      == "panel-license: now tracked, expires 2037-12-21"
    expect on("2027-01-07", "record studio-hosting 9999-12-31 --paid 900")
      .starts_with("studio-hosting: renewed from 2037-12-20 to 9999-12-31, for 900.00\n")

    // These dates neither start tracking nor renew, so there's nothing to skip.
    write_file("export.csv", "Product,Expires\nVPS 2,2099-01-01\nControl panel,2037-12-21\n")
    expect on("2027-01-07", "import Hostwell export.csv") == """
      studio-hosting: ignored 2099-01-01, which is before the known expiry 9999-12-31
      panel-license: unchanged, expires 2037-12-21
      """
  })
}

test "a placeholder date in the past doesn't start the tracking, and so isn't billed"
    with scenarios {
  in_example(() => {
    write_file("export.csv", "Domain,Expires\ncedaryoga.example,1970-01-01\n")
    skipped = on("2027-01-07", "import namely export.csv")
    _ = on("2027-01-07", "import namely namely-january.csv")
    expect output_of("owed") == "Nothing is left to charge back."
    expect skipped.starts_with("cedar-domain: skipped 1970-01-01, which is over 4000 days away\n")
  })
}

test "an export is believed up to 4,000 days back, and record beyond that" with scenarios {
  in_example(() => {
    write_file("export.csv", "Product,Expires\nVPS 2,2016-01-25\nControl panel,2016-01-24\n")
    expect on("2027-01-07", "import Hostwell export.csv") == """
      studio-hosting: now tracked, expires 2016-01-25
      panel-license: skipped 2016-01-24, which is over 4000 days away
      """
    _ = on("2027-01-07", "record panel-license 2015-11-24")
    expect on("2027-01-07", "record panel-license 2015-12-24").contains(", for 10.00\n")

    // Only a date that would renew is skipped.
    write_file("export.csv", "Product,Expires\nVPS 2,1970-01-01\nControl panel,2016-01-24\n")
    expect on("2027-01-07", "import Hostwell export.csv") == """
      studio-hosting: ignored 1970-01-01, which is before the known expiry 2016-01-25
      panel-license: skipped 2016-01-24, which is over 4000 days away
      """
  })
}

test "a client's lifetime license is recorded without --paid" with scenarios {
  in_example(() => {
    _ = on("2027-01-07", "record shop-plugin 2027-01-18")
    expect on("2027-01-07", "record shop-plugin 9999-12-31")
      == "shop-plugin: renewed from 2027-01-18 to 9999-12-31, with nothing to charge back"
  })
}
