// These tests run the real main on a simulated machine, in a copy of example/.
import server/scenarios {
  CommandResult, check_all_or_nothing, check_concurrent, read_file, run_command, write_file,
}
import ./commands/helpers {
  edit_services, in_example, on, output_of, record_all, refused, subjects_on, total_owed, undone,
  with_hosting_renewed, with_notice_sent,
}
import ./commands/ledgers {
  ledger_with_charges, ledger_with_clients_part, ledger_with_marks, ledger_with_no_runs,
  ledger_with_old_server, write_old_notice, write_old_renewals,
}

test "impact follows a chain of services" with scenarios {
  in_example(() => {
    expect output_of("impact panel-license") == """
      A lapse of panel-license would take down 4 sites.
        acmebakery.example (Acme Bakery)
        shop.acmebakery.example (Acme Bakery)
        birchdental.example (Birch Dental)
        cedaryoga.example (Cedar Yoga)
      Services that depend on it: studio-hosting, shop-plugin
      """
    expect output_of("impact studio-hosting") == """
      A lapse of studio-hosting would take down 4 sites.
        acmebakery.example (Acme Bakery)
        shop.acmebakery.example (Acme Bakery)
        birchdental.example (Birch Dental)
        cedaryoga.example (Cedar Yoga)
      Services that depend on it: shop-plugin
      """
    expect output_of("impact shop-plugin") == """
      A lapse of shop-plugin would take down 1 site.
        shop.acmebakery.example (Acme Bakery)
      """
  })
}

test "mistakes are reported" with scenarios {
  in_example(() => {
    expect run_command("impact mail") == refused("mail isn't in services.csv")
    expect run_command("--dir none impact x")
      == refused(`"none/clients.csv": no such file or folder`)
    expect run_command("nonsense").exit_code == 2

    write_file("sites.csv", "site,client,needs\nx,Dot,\n")
    expect run_command("impact x") == refused("sites.csv: line 2: Dot isn't in clients.csv")
  })
}

test "only a later date is a renewal, and earlier dates are remembered" with scenarios {
  in_example(() => {
    expect output_of("history acme-domain") == "acme-domain has no expiry date yet."
    expect on("2027-01-06", "record acme-domain 2027-02-01")
      == "acme-domain: now tracked, expires 2027-02-01"
    expect on("2027-01-07", "record acme-domain 2027-02-01")
      == "acme-domain: unchanged, expires 2027-02-01"
    expect on("2027-01-08", "record ACME-domain 2028-02-01")
      == "acme-domain: renewed from 2027-02-01 to 2028-02-01, with nothing to charge back"
    expect on("2027-01-09", "record acme-domain 2027-02-01")
      == "acme-domain: ignored 2027-02-01, which is before the known expiry 2028-02-01"
    expect output_of("history acme-domain") == """
      acme-domain expires 2028-02-01.
      2027-01-08: renewed from 2027-02-01 to 2028-02-01, with nothing to charge back
      """
  })
}

test "status puts unknown dates first, and then the soonest" with scenarios {
  in_example(() => {
    _ = output_of("record acme-domain 2027-06-01")
    _ = output_of("record studio-hosting 2027-01-04")
    expect on("2027-01-06", "status") == """
      SERVICE         KIND     PAID BY       EXPIRES     DAYS  SITES  LAST REMINDER
      birch-domain    domain   Birch Dental  unknown               1
      cedar-domain    domain   me            unknown               1
      panel-license   license  me            unknown               4
      shop-plugin     license  Acme Bakery   unknown               1
      studio-hosting  hosting  me            2027-01-04    -2      4
      acme-domain     domain   Acme Bakery   2027-06-01   146      2
      """
  })
}

test "an export that's old or repeated changes nothing" with scenarios {
  in_example(() => {
    expect output_of("import hostwell hostwell-january.csv --dates dmy") == """
      studio-hosting: now tracked, expires 2027-01-20
      panel-license: now tracked, expires 2027-02-15
      """
    expect output_of("import hostwell hostwell-february.csv --dates dmy") == """
      studio-hosting: renewed from 2027-01-20 to 2028-01-20, for 250.00
        Acme Bakery: 83.34
        Birch Dental: 83.33
        Cedar Yoga: 83.33
      panel-license: renewed from 2027-02-15 to 2027-03-15, for 10.00
        Acme Bakery: 3.34
        Birch Dental: 3.33
        Cedar Yoga: 3.33
      """

    saved = read_file("ledger.json")
    _ = output_of("import hostwell hostwell-january.csv --dates dmy")
    _ = output_of("import hostwell hostwell-february.csv --dates dmy")
    expect read_file("ledger.json") == saved
  })
}

test "nothing is taken from an export with a bad line" with scenarios {
  in_example(() => {
    write_file("bad.csv", "product,expires\nVPS 2,2028-01-20\nControl panel,3/4/2027\n")
    expect run_command("import hostwell bad.csv")
      == refused(`bad.csv: line 3: "3/4/2027" needs --dates dmy or --dates mdy`)
    expect read_file("ledger.json") is none
  })
}

// Allco has Ann's domain, which is about to expire, and her hosting. hosting.csv is about the
// latter.
fn at_allco(hosting_listed_as: Str, scene: fn()) {
  in_example(() => {
    write_file("clients.csv", "client,email\nAnn,ann@a.example\n")
    write_file("sites.csv", "site,client,needs\na.example,Ann,ann-domain; ann-hosting\n")
    write_file(
      "services.csv",
      """
        service,kind,provider,listed_as,paid_by,price,months
        ann-domain,domain,Allco,a.example,Ann,14.00,12
        ann-hosting,hosting,Allco,{hosting_listed_as},Ann,60.00,12
        """,
    )
    write_file("hosting.csv", "Name,Expires\na.example,2027-09-01\n")
    _ = on("2027-01-07", "record ann-domain 2027-01-12")
    scene()
  })
}

test "a hosting export doesn't renew a domain" with scenarios {
  at_allco("Basic plan", () => {
    result = run_command("--today 2027-01-07 import Allco hosting.csv")
    expect subjects_on("2027-01-07") == "Urgent"
    expect result == refused(
      "Allco has domains and other services, so use --kind to say which this export is about"
    )
  })
}

test "--kind limits an import to one kind, which the provider has to have" with scenarios {
  at_allco("Basic plan", () => {
    expect on("2027-01-07", "import Allco hosting.csv --kind hosting") == """
      ann-hosting: not in this export
      a.example: skipped, as services.csv doesn't list it
      """
    expect run_command("import Allco hosting.csv --kind license")
      == refused("no license in services.csv has the provider Allco")
    expect run_command("import Allco hosting.csv --kind mail").exit_code == 2
    expect subjects_on("2027-01-07") == "Urgent"

    expect on("2027-01-07", "import Allco hosting.csv --kind domain")
      == "ann-domain: renewed from 2027-01-12 to 2027-09-01, with nothing to charge back"
  })
}

test "a domain and its hosting may be listed under one name" with scenarios {
  at_allco("a.example", () => {
    expect run_command("--today 2027-01-07 import Allco hosting.csv").exit_code == 1
    expect on("2027-01-07", "import Allco hosting.csv --kind hosting")
      == "ann-hosting: now tracked, expires 2027-09-01"
    expect output_of("history ann-domain") == "ann-domain expires 2027-01-12."
  })
}

test "strasse.example doesn't renew straße.example" with scenarios {
  in_example(() => {
    edit_services("cedaryoga.example", "straße.example")
    _ = on("2027-01-07", "record cedar-domain 2027-01-12")
    write_file("e.csv", "Domain,Expires\nstrasse.example,2028-01-12\n")
    told = on("2027-01-07", "import namely e.csv")
    expect subjects_on("2027-01-07") == "Urgent"
    expect told.ends_with("strasse.example: skipped, as services.csv doesn't list it")
  })
}

test "a provider and its export may have both straße.example and strasse.example" with scenarios {
  in_example(() => {
    edit_services("birchdental.example", "strasse.example")
    edit_services("cedaryoga.example", "straße.example")
    for name in ["birch", "cedar"] { _ = on("2027-01-07", "record {name}-domain 2027-01-12") }
    write_file(
      "e.csv",
      "Domain,Expires\nSTRASSE.example,2028-01-12\nacmebakery.example,1970-01-01\n",
    )
    expect on("2027-01-07", "import namely e.csv") == """
      birch-domain: renewed from 2027-01-12 to 2028-01-12, with nothing to charge back
      acme-domain: skipped 1970-01-01, which is over 4000 days away
      cedar-domain: not in this export
      """

    write_file("e.csv", "Domain,Expires\nstrasse.example,2028-01-12\nSTRAẞE.example,2029-01-12\n")
    expect on("2027-01-07", "import namely e.csv") == """
      birch-domain: unchanged, expires 2028-01-12
      cedar-domain: renewed from 2027-01-12 to 2029-01-12, for 33.00
        Cedar Yoga: 33.00
      acme-domain: not in this export
      """
  })
}

test "a service's own name still matches loosely, and keeps its history" with scenarios {
  in_example(() => {
    edit_services("panel-license", "Straße")
    _ = on("2027-01-07", "record STRASSE 2027-01-12")
    edit_services("Straße", "strasse")
    expect output_of("history straße") == "strasse expires 2027-01-12."
  })
}

test "a placeholder date in an export is skipped, and the other lines are entered" with scenarios {
  in_example(() => {
    _ = on("2027-01-07", "import hostwell hostwell-january.csv --dates dmy")
    write_file("export.csv", "Product,Expires\nVPS 2,9999-12-31\nControl panel,2027-03-15\n")
    expect on("2027-01-07", "import Hostwell export.csv") == """
      studio-hosting: skipped 9999-12-31, which is over 4000 days away
      panel-license: renewed from 2027-02-15 to 2027-03-15, for 10.00
        Acme Bakery: 3.34
        Birch Dental: 3.33
        Cedar Yoga: 3.33
      """
    expect subjects_on("2027-01-07") == "Reminder"
    expect run_command("--today 2027-01-07 record studio-hosting 9999-12-31") == refused(
      "9999-12-31 is over 4000 days away, so use --paid to say what you paid for studio-hosting"
    )
    expect output_of("owed").ends_with("Total to charge back: 10.00")
  })
}

test "an export is believed up to 4,000 days ahead, and record beyond that" with scenarios {
  in_example(() => {
    write_file("export.csv", "Product,Expires\nVPS 2,2037-12-20\nControl panel,2037-12-21\n")
    expect on("2027-01-07", "import Hostwell export.csv") == """
      studio-hosting: now tracked, expires 2037-12-20
      panel-license: skipped 2037-12-21, which is over 4000 days away
      """
    expect on("2027-01-07", "record panel-license 2037-12-21")
      == "panel-license: now tracked, expires 2037-12-21"
    expect on("2027-01-07", "record studio-hosting 9999-12-31 --paid 900")
      .starts_with("studio-hosting: renewed from 2037-12-20 to 9999-12-31, for 900.00\n")

    // These dates neither start tracking nor renew, so there's nothing to skip.
    write_file("export.csv", "Product,Expires\nVPS 2,2099-01-01\nControl panel,2037-12-21\n")
    expect on("2027-01-07", "import Hostwell export.csv") == """
      studio-hosting: ignored 2099-01-01, which is before the known expiry 9999-12-31
      panel-license: unchanged, expires 2037-12-21
      """
  })
}

test "a placeholder date in the past doesn't start the tracking, and so isn't billed"
    with scenarios {
  in_example(() => {
    write_file("export.csv", "Domain,Expires\ncedaryoga.example,1970-01-01\n")
    skipped = on("2027-01-07", "import namely export.csv")
    _ = on("2027-01-07", "import namely namely-january.csv")
    expect output_of("owed") == "Nothing is left to charge back."
    expect skipped.starts_with("cedar-domain: skipped 1970-01-01, which is over 4000 days away\n")
  })
}

test "an export is believed up to 4,000 days back, and record beyond that" with scenarios {
  in_example(() => {
    write_file("export.csv", "Product,Expires\nVPS 2,2016-01-25\nControl panel,2016-01-24\n")
    expect on("2027-01-07", "import Hostwell export.csv") == """
      studio-hosting: now tracked, expires 2016-01-25
      panel-license: skipped 2016-01-24, which is over 4000 days away
      """
    _ = on("2027-01-07", "record panel-license 2015-11-24")
    expect on("2027-01-07", "record panel-license 2015-12-24").contains(", for 10.00\n")

    // Only a date that would renew is skipped.
    write_file("export.csv", "Product,Expires\nVPS 2,1970-01-01\nControl panel,2016-01-24\n")
    expect on("2027-01-07", "import Hostwell export.csv") == """
      studio-hosting: ignored 1970-01-01, which is before the known expiry 2016-01-25
      panel-license: skipped 2016-01-24, which is over 4000 days away
      """
  })
}

test "a client's lifetime license is recorded without --paid" with scenarios {
  in_example(() => {
    _ = on("2027-01-07", "record shop-plugin 2027-01-18")
    expect on("2027-01-07", "record shop-plugin 9999-12-31")
      == "shop-plugin: renewed from 2027-01-18 to 9999-12-31, with nothing to charge back"
  })
}

test "a client gets one message, with the most urgent service first" with scenarios {
  in_example(() => {
    _ = output_of("record acme-domain 2027-01-30")
    _ = output_of("record shop-plugin 2027-01-06")
    _ = output_of("record birch-domain 2027-06-01")
    _ = output_of("record studio-hosting 2027-01-05")
    expect on("2027-01-06", "draft") == """
      To: me
      Subject: Expired: 1 service to renew

      You pay for these yourself.

      * Expired: VPS 2 (hosting at Hostwell)
        It expired on 2027-01-05, 1 day ago.
        It costs 250.00 for 12 months.
        A lapse takes down: acmebakery.example, shop.acmebakery.example, birchdental.example, cedaryoga.example

      ------------------------------------------------------------------------

      To: ann@acmebakery.example
      Subject: Last call: 2 services to renew

      Hello Acme Bakery,

      Time has almost run out. Please renew the following today.

      * Last call: shop-plugin (license at Cartworks)
        It expires today, 2027-01-06.
        It costs 79.00 for 12 months.
        A lapse takes down: shop.acmebakery.example

      * Notice: acmebakery.example (domain at Namely)
        It expires on 2027-01-30, in 24 days.
        It costs 14.00 for 12 months.
        A lapse takes down: acmebakery.example, shop.acmebakery.example

      I'll stop reminding you once the provider shows a later expiry date.

      ------------------------------------------------------------------------

      No expiry date is known yet for: cedar-domain, panel-license
      """
    expect on("2026-06-01", "draft").starts_with("No reminders are due.")
  })
}

test "a client who pays for a shared service isn't told about other clients" with scenarios {
  in_example(() => {
    edit_services("VPS 2,me", "VPS 2,Birch Dental")
    _ = output_of("record studio-hosting 2027-01-20")
    message = on("2027-01-06", "draft").cut_text("-----").0
    expect message.contains("A lapse takes down: birchdental.example\n")
    expect not message.contains("acme") and not message.contains("cedar")
  })
}

test "whichever client pays for a shared service hears of just their own sites" with scenarios {
  in_example(() => {
    (payer, sites) = each(
      ("Acme Bakery", "acmebakery.example, shop.acmebakery.example"),
      ("Birch Dental", "birchdental.example"),
      ("Cedar Yoga", "cedaryoga.example"),
    )
    edit_services("VPS 2,me", "VPS 2,{payer}")
    _ = output_of("record studio-hosting 2027-01-20")
    expect on("2027-01-06", "draft").contains("A lapse takes down: {sites}\n")
  })
}

test "a reminder only counts once it's sent, and then silence escalates it" with scenarios {
  in_example(() => {
    _ = output_of("record acme-domain 2027-01-30")
    expect subjects_on("2026-12-31") == "Notice"
    expect subjects_on("2027-01-07") == "Notice"
    expect on("2027-01-07", "sent 'acme bakery'") == "acme-domain: sent to Acme Bakery"
    expect run_command("sent") == refused("no draft is waiting to be sent")
    expect subjects_on("2027-01-13") == ""
    expect subjects_on("2027-01-14") == "Reminder"
    expect on("2027-01-14", "draft").contains("The reminder of 2027-01-07 hasn't been answered.")
    expect on("2027-01-14", "status").ends_with("notice on 2027-01-07, unanswered")
  })
}

test "the week of silence starts when a draft is sent" with scenarios {
  in_example(() => {
    _ = output_of("record acme-domain 2027-01-30")
    expect subjects_on("2027-01-01") == "Notice"
    _ = on("2027-01-08", "sent")
    expect subjects_on("2027-01-08") == ""
    expect subjects_on("2027-01-14") == ""
    expect subjects_on("2027-01-15") == "Reminder"
    expect on("2027-01-15", "draft").contains("The reminder of 2027-01-08 hasn't been answered.")
    expect on("2027-01-15", "status").ends_with("notice on 2027-01-08, unanswered")
  })
}

test "a message only calls a reminder unanswered from seven days after it" with scenarios {
  in_example(() => {
    _ = output_of("record acme-domain 2027-01-30")
    expect subjects_on("2027-01-01") == "Notice"
    _ = on("2027-01-16", "sent")
    for today in ["2027-01-16", "2027-01-22"] {
      expect subjects_on(today) == "Reminder"
      expect not on(today, "draft").contains("answered")
    }

    expect on("2027-01-23", "draft").contains("The reminder of 2027-01-16 hasn't been answered.")
  })
}

// Each payer has one domain, whose notice is drafted a week before it's sent.
fn expect_all_are_sent(count: Size, are_named: Bool) {
  var clients = "client,email\n", export = "domain,expires\n", recorded = List<Text>()
  var services = "service,kind,provider,paid_by,price,months\n"
  payers = List.filled_by(count, at => "payer{at}")
  for payer in payers {
    clients.add("{payer},{payer}@mail.example\n")
    services.add("{payer}-domain,domain,Namely,{payer},14.00,12\n")
    export.add("{payer}-domain,2027-01-30\n")
    recorded.push("{payer}-domain: sent to {payer}")
  }

  write_file("clients.csv", clients)
  write_file("services.csv", services)
  write_file("sites.csv", "site,client,needs\n")
  write_file("export.csv", export)
  _ = on("2027-01-01", "import Namely export.csv")
  _ = on("2027-01-01", "draft")

  names = if are_named { payers.join(" ") } else { "" }
  expect on("2027-01-08", "sent {names}") == recorded.join("\n")
  expect on("2027-01-08", "draft") == "No reminders are due."
  expect subjects_on("2027-01-15") == payers.map(_ => "Reminder").join(", ")
}

test "sent records every payer's draft, however many there are" with scenarios {
  in_example(() => expect_all_are_sent(each(1, 7, 40), each(false, true)))
}

test "a message opens more firmly at each level" with scenarios {
  in_example(() => {
    _ = output_of("record acme-domain 2027-01-30")
    (today, opening) = each(
      ("2026-12-31", "Here is early notice"),
      ("2027-01-16", "Please renew the following soon."),
      ("2027-01-23", "Please renew the following now,"),
      ("2027-01-28", "Time has almost run out."),
      ("2027-01-31", "Something has expired,"),
    )
    expect on(today, "draft").contains("Hello Acme Bakery,\n\n{opening}")
  })
}

test "a promise doesn't close a renewal, and a later expiry date does" with scenarios {
  with_notice_sent(() => {
    _ = on("2027-01-01", "answered acme-domain --promised 2099-01-01")
    expect subjects_on("2027-01-15") == ""
    expect subjects_on("2027-01-16") == "Reminder"
    expect subjects_on("2027-03-01") == "Expired"
    expect on("2027-03-01", "draft").contains("Renewal was promised by 2099-01-01, but")

    _ = output_of("record acme-domain 2028-01-30")
    expect run_command("--today 2027-03-01 sent") == refused("no draft is waiting to be sent")
    expect subjects_on("2027-03-01") == ""
    expect subjects_on("2027-12-31") == "Notice"
  })
}

test "a promise that's noted after the renewal isn't held against the next one" with scenarios {
  with_notice_sent(() => {
    _ = on("2027-01-08", "record acme-domain 2028-01-30")
    late = run_command("--today 2027-01-08 answered acme-domain --promised 2027-01-09")
    expect not on("2028-01-01", "draft").contains("promised")
    expect late == refused("acme-domain isn't up for renewal yet, as it expires on 2028-01-30")
  })
}

test "an answer with no promise is recalled in the next reminder" with scenarios {
  with_notice_sent(() => {
    _ = on("2027-01-01", "answered acme-domain")
    expect on("2027-01-16", "draft").contains("The last reminder was answered, but")
  })
}

test "a missed promise counts as no answer" with scenarios {
  with_notice_sent(() => {
    _ = on("2027-01-01", "answered acme-domain --promised 2027-01-09")
    expect subjects_on("2027-01-09") == ""
    expect on("2027-01-09", "status").ends_with("answered, promised by 2027-01-09")
    expect subjects_on("2027-01-10") == "Reminder"
    expect on("2027-01-10", "status").ends_with("promise of 2027-01-09 missed")
  })
}

fn with_notice_drafted(scene: fn()) {
  in_example(() => {
    _ = on("2027-01-06", "record birch-domain 2027-02-05")
    expect subjects_on("2027-01-06") == "Notice"
    scene()
  })
}

test "an answer covers a reminder that was drafted, whenever sent is run" with scenarios {
  with_notice_drafted(() => {
    is_sent_first = each(false, true)
    if is_sent_first { _ = on("2027-01-08", "sent") }
    expect on("2027-01-07", "answered birch-domain --promised 2027-01-30")
      == "birch-domain: answer noted. Reminders go on until there's a later expiry date."
    if not is_sent_first {
      expect on("2027-01-08", "sent") == "birch-domain: sent to Birch Dental"
    }

    expect subjects_on("2027-01-15") == ""
  })
}

test "an answer doesn't cover a reminder that was drafted after its date" with scenarios {
  with_notice_drafted(() => {
    _ = on("2027-01-07", "sent")
    expect subjects_on("2027-01-14") == "Reminder"
    _ = on("2027-01-14", "sent")
    _ = on("2027-01-10", "answered birch-domain")
    expect subjects_on("2027-01-21") == "Urgent"
  })
}

test "a reminder that an earlier version saved as sent goes by its saved date" with scenarios {
  in_example(() => {
    write_old_notice("sent", "2027-01-08")
    (day, due) = each(("2027-01-07", "Reminder"), ("2027-01-08", ""))
    _ = on(day, "answered birch-domain")
    expect subjects_on("2027-01-15") == due
  })
}

test "a draft that an earlier version saved can be answered before sent" with scenarios {
  in_example(() => {
    write_old_notice("drafted", "2027-01-06")
    _ = on("2027-01-07", "answered birch-domain --promised 2027-01-30")
    expect on("2027-01-08", "sent") == "birch-domain: sent to Birch Dental"
    expect subjects_on("2027-01-15") == ""
  })
}

test "an answer that an earlier version saved covers a draft from an earlier day" with scenarios {
  in_example(() => {
    (day, due) = each(("2027-01-06", "Reminder"), ("2027-01-07", ""))
    write_old_notice("drafted", "2027-01-06", day)
    _ = on("2027-01-08", "sent")
    expect subjects_on("2027-01-15") == due
  })
}

test "a week on, each payer's reminders have gone their own way" with scenarios {
  in_example(() => {
    for entry in ["acme-domain 2027-01-30", "birch-domain 2027-01-12", "shop-plugin 2027-01-18"] {
      _ = on("2027-01-06", "record {entry}")
    }

    _ = on("2027-01-06", "import hostwell hostwell-january.csv --dates dmy")
    _ = on("2027-01-06", "draft")
    _ = on("2027-01-06", "sent")
    _ = on("2027-01-07", "answered birch-domain --promised 2027-01-09")
    expect on("2027-01-13", "status") == """
      SERVICE         KIND     PAID BY       EXPIRES     DAYS  SITES  LAST REMINDER
      cedar-domain    domain   me            unknown               1
      birch-domain    domain   Birch Dental  2027-01-12    -1      1  urgent on 2027-01-06, answered, promise of 2027-01-09 missed
      shop-plugin     license  Acme Bakery   2027-01-18     5      1  reminder on 2027-01-06, unanswered
      studio-hosting  hosting  me            2027-01-20     7      4  reminder on 2027-01-06, unanswered
      acme-domain     domain   Acme Bakery   2027-01-30    17      2  notice on 2027-01-06, unanswered
      panel-license   license  me            2027-02-15    33      4
      """
    expect on("2027-01-13", "draft") == """
      To: office@birchdental.example
      Subject: Expired: 1 service to renew

      Hello Birch Dental,

      Something has expired, and may stop working at any moment. Please renew it today.

      * Expired: birchdental.example (domain at Namely)
        It expired on 2027-01-12, 1 day ago.
        It costs 14.00 for 12 months.
        A lapse takes down: birchdental.example
        Renewal was promised by 2027-01-09, but I haven't seen a later expiry date yet.

      I'll stop reminding you once the provider shows a later expiry date.

      ------------------------------------------------------------------------

      To: ann@acmebakery.example
      Subject: Urgent: 2 services to renew

      Hello Acme Bakery,

      Please renew the following now, so that nothing goes offline.

      * Urgent: shop-plugin (license at Cartworks)
        It expires on 2027-01-18, in 5 days.
        It costs 79.00 for 12 months.
        A lapse takes down: shop.acmebakery.example
        The reminder of 2027-01-06 hasn't been answered.

      * Reminder: acmebakery.example (domain at Namely)
        It expires on 2027-01-30, in 17 days.
        It costs 14.00 for 12 months.
        A lapse takes down: acmebakery.example, shop.acmebakery.example
        The reminder of 2027-01-06 hasn't been answered.

      I'll stop reminding you once the provider shows a later expiry date.

      ------------------------------------------------------------------------

      To: me
      Subject: Urgent: 1 service to renew

      You pay for these yourself.

      * Urgent: VPS 2 (hosting at Hostwell)
        It expires on 2027-01-20, in 7 days.
        It costs 250.00 for 12 months.
        A lapse takes down: acmebakery.example, shop.acmebakery.example, birchdental.example, cedaryoga.example
        The reminder of 2027-01-06 hasn't been answered.

      ------------------------------------------------------------------------

      No expiry date is known yet for: cedar-domain
      """
  })
}

test "a new payer starts afresh" with scenarios {
  with_notice_sent(() => {
    edit_services("acmebakery.example,Acme Bakery", "acmebakery.example,me")
    expect subjects_on("2027-01-01") == "Notice"
  })
}

test "looking ahead can't silence today's reminders" with scenarios {
  with_notice_sent(() => {
    expect subjects_on("2030-01-01") == "Expired"
    expect run_command("--today 2027-01-01 sent") == refused("no draft is waiting to be sent")
    _ = on("2030-01-01", "sent")
    expect subjects_on("2027-01-29") == "Last call"
  })
}

test "a reminder that's dated after today isn't mentioned" with scenarios {
  with_notice_sent(() => {
    expect subjects_on("2030-01-01") == "Expired"
    _ = on("2030-01-01", "sent")
    expect not on("2027-01-29", each("draft", "status")).contains("2030")
  })
}

test "a reminder that the latest draft left out can't be recorded as sent" with scenarios {
  with_notice_sent(() => {
    expect subjects_on("2027-01-07") == "Reminder"
    _ = on("2027-01-07", "answered acme-domain")
    _ = output_of("record birch-domain 2027-01-12")
    expect subjects_on("2027-01-08") == "Urgent"
    expect on("2027-01-08", "sent") == "birch-domain: sent to Birch Dental"

    // Acme never saw that reminder, so the calendar still brings it.
    expect subjects_on("2027-01-16") == "Expired, Reminder"
  })
}

test "sent and answered refuse what they can't do in full" with scenarios {
  with_notice_sent(() => {
    expect subjects_on("2027-01-29") == "Last call"
    saved = read_file("ledger.json")
    expect run_command("--today 2027-01-29 sent 'Acme Bakery' Dot")
      == refused("no draft to Dot is waiting to be sent")
    expect run_command("answered shop-plugin") == refused("shop-plugin has no expiry date yet")
    expect read_file("ledger.json") == saved
  })
}

test "a renewal costs the listed price for each term, and a small shift costs nothing"
    with scenarios {
  in_example(() => {
    _ = output_of("record cedar-domain 2027-08-15")
    expect output_of("record cedar-domain 2029-08-15").ends_with("for 33.00\n  Cedar Yoga: 33.00")
    expect output_of("record cedar-domain 2029-08-16").ends_with("with nothing to charge back")

    write_file("sites.csv", "site,client,needs\n")
    expect output_of("record cedar-domain 2030-08-16")
      .ends_with("for 16.50, which no client shares")

    edit_services("16.50", "90000000000000000")
    expect run_command("--today 2030-08-16 record cedar-domain 2040-08-16")
      == refused("the cost of cedar-domain is too large")
  })
}

test "an extension of under half a term, and then the rest of it, are billed once" with scenarios {
  in_example(() => {
    _ = output_of("record cedar-domain 2027-01-01")
    expect output_of("record cedar-domain 2027-06-18").ends_with("with nothing to charge back")
    _ = output_of("record cedar-domain 2028-01-01")
    expect output_of("owed").ends_with("Total to charge back: 16.50")
  })
}

test "a year that's added in halves or quarters is billed once" with scenarios {
  in_example(() => {
    dates = each(
      "2027-04-01 2027-10-01 2028-04-01",
      "2027-01-20 2027-04-20 2027-07-20 2027-10-20 2028-01-20",
    )
    record_all("cedar-domain", dates.words().list())
    expect total_owed() == "Total to charge back: 16.50"
  })
}

test "a grace period doesn't hide one year of a two-year renewal" with scenarios {
  in_example(() => {
    record_all("cedar-domain", ["2027-01-20", "2027-02-19", "2029-01-20"])
    expect total_owed() == "Total to charge back: 33.00"
  })
}

test "free days on top of whole terms never add up to another bill" with scenarios {
  in_example(() => {
    record_all("cedar-domain", [
      "2027-01-01", "2028-05-01", "2029-09-01", "2031-01-01", "2031-03-01",
    ])
    expect total_owed() == "Total to charge back: 49.50"
  })
}

test "a whole term is billed even if the one before it was short" with scenarios {
  in_example(() => {
    record_all("cedar-domain", ["2027-04-01", "2027-10-01", "2028-09-28"])
    expect total_owed() == "Total to charge back: 33.00"
  })
}

test "time that --paid covered isn't billed again" with scenarios {
  in_example(() => {
    _ = output_of("record cedar-domain 2027-01-01")
    _ = output_of("record cedar-domain 2027-05-01 --paid 5")
    record_all("cedar-domain", ["2027-09-01"])
    expect total_owed() == "Total to charge back: 5.00"
  })
}

test "a term that was billed past the calendar's end isn't billed again" with scenarios {
  in_example(() => {
    for day in ["01-01", "08-01", "12-31"] {
      _ = on("9999-01-01", "record cedar-domain 9999-{day}")
    }

    expect output_of("owed").ends_with("Total to charge back: 16.50")
  })
}

test "a grace period after a free extension isn't billed" with scenarios {
  in_example(() => {
    record_all("panel-license", ["2027-01-01"])
    expect on("2027-01-07", "record panel-license 2027-01-15 --paid 0")
      == "panel-license: renewed from 2027-01-01 to 2027-01-15, with nothing to charge back"
    expect on("2027-01-15", "record panel-license 2027-01-18")
      == "panel-license: renewed from 2027-01-15 to 2027-01-18, with nothing to charge back"
    record_all("panel-license", ["2027-02-15"])
    expect total_owed() == "Total to charge back: 10.00"
  })
}

test "a free extension of over half a term doesn't hide the next term" with scenarios {
  in_example(() => {
    record_all("panel-license", ["2027-01-20", "2027-02-05 --paid 0", "2027-02-12", "2027-03-05"])
    expect total_owed() == "Total to charge back: 10.00"
  })
}

test "cost 0 makes an extension free, even if it had no bill" with scenarios {
  in_example(() => {
    record_all("panel-license", ["2027-01-01", "2027-01-15"])
    _ = output_of("cost panel-license 0")
    record_all("panel-license", ["2027-01-18", "2027-02-15"])
    expect total_owed() == "Total to charge back: 10.00"
  })
}

test "a 28-day term is billed after a grace period" with scenarios {
  in_example(() => {
    for day in "07-01 07-29 08-26 09-23 10-21 11-18 11-25".words() {
      _ = on("2027-01-07", "record panel-license 2026-{day}")
    }

    record_all("panel-license", ["2026-12-16"])
    expect total_owed() == "Total to charge back: 60.00"
  })
}

test "a year that the client paid for isn't billed as half of her two years" with scenarios {
  in_example(() => {
    edit_services("me,16.50,12", "Cedar Yoga,16.50,12")
    record_all("cedar-domain", ["2026-01-20", "2027-01-20"])
    edit_services("Cedar Yoga,16.50,12", "me,33.00,24")
    record_all("cedar-domain", ["2027-01-21", "2029-01-20"])
    expect total_owed() == "Total to charge back: 33.00"
  })
}

test "a longer term is billed after a grace period" with scenarios {
  in_example(() => {
    edit_services("250.00,12", "60.00,3")
    record_all("studio-hosting", ["2026-10-01", "2027-01-01"])
    edit_services("60.00,3", "120.00,6")
    record_all("studio-hosting", ["2027-01-15", "2027-07-01"])
    expect total_owed() == "Total to charge back: 180.00"
  })
}

test "a date that renews nothing isn't costed, even if its grace is now several terms"
    with scenarios {
  in_example(() => {
    record_all("cedar-domain", ["2027-01-01", "2027-06-01"])
    edit_services("16.50,12", "90000000000000000,1")
    expect on("2027-01-07", "record cedar-domain 2027-06-01")
      == "cedar-domain: unchanged, expires 2027-06-01"
  })
}

test "a grace period that an earlier version saved doesn't hide a 28-day term" with scenarios {
  in_example(() => {
    billed = "2026-07-29 2026-08-26 2026-09-23 2026-10-21 2026-11-18"
    write_old_renewals("2026-07-01 {billed} 2026-11-25", billed)
    expect on("2027-01-07", "record panel-license 2026-12-16") == """
      panel-license: renewed from 2026-11-25 to 2026-12-16, for 10.00
        Acme Bakery: 3.34
        Birch Dental: 3.33
        Cedar Yoga: 3.33
      """
  })
}

test "a term of hers that an earlier version saved with no bill was free" with scenarios {
  in_example(() => {
    write_old_renewals("2027-01-20 2027-02-05")
    record_all("panel-license", ["2027-02-12", "2027-03-05"])
    expect total_owed() == "Total to charge back: 10.00"
  })
}

test "old renewals stop going by the files once there's a new one" with scenarios {
  in_example(() => {
    write_old_renewals("2027-01-01 2027-02-01", "2027-02-01")
    record_all("panel-license", ["2027-03-01"])
    edit_services("10.00,1", "20.00,2")
    record_all("panel-license", ["2027-04-05"])
    expect total_owed() == "Total to charge back: 30.00"
  })
}

test "a client's part of a term that an earlier version saved wasn't free, so the rest is"
    with scenarios {
  in_example(() => {
    write_file("ledger.json", ledger_with_clients_part)
    expect on("2027-08-10", "record cedar-domain 2028-02-01")
      == "cedar-domain: renewed from 2027-08-02 to 2028-02-01, with nothing to charge back"
  })
}

test "a part of a term that was listed at 0 wasn't made free, so the rest is" with scenarios {
  in_example(() => {
    edit_services("me,16.50,12", "me,0,12")
    record_all("cedar-domain", ["2027-01-01", "2027-08-01"])
    edit_services("me,0,12", "me,16.50,12")
    record_all("cedar-domain", ["2028-02-01"])
    expect total_owed() == "Nothing is left to charge back."
  })
}

test "the rest of a term is still free after a whole term" with scenarios {
  in_example(() => {
    record_all("cedar-domain", ["2027-01-01", "2027-08-01", "2028-08-01"])
    expect total_owed() == "Total to charge back: 33.00"
    expect on("2028-07-30", "record cedar-domain 2029-02-15")
      == "cedar-domain: renewed from 2028-08-01 to 2029-02-15, with nothing to charge back"
  })
}

test "a free extension isn't billed after a move to a shorter plan" with scenarios {
  in_example(() => {
    record_all("studio-hosting", ["2027-01-20", "2027-03-20 --paid 0"])
    edit_services("250.00,12", "25.00,1")
    expect on("2027-03-19", "record studio-hosting 2027-04-20") == """
      studio-hosting: renewed from 2027-03-20 to 2027-04-20, for 25.00
        Acme Bakery: 8.34
        Birch Dental: 8.33
        Cedar Yoga: 8.33
      """
  })
}

test "--paid overrides the price and the payer, and is never silently dropped" with scenarios {
  in_example(() => {
    expect run_command("record acme-domain 2027-01-30 --paid 20")
      == refused("--paid needs a renewal, so record the previous expiry date first")
    _ = output_of("record acme-domain 2027-01-30")
    expect output_of("record acme-domain 2028-01-30 --paid 20").ends_with("Acme Bakery: 20.00")
    expect run_command("record acme-domain 2028-01-30 --paid 20")
      == refused("--paid needs a renewal, but 2028-01-30 isn't after 2028-01-30")
    expect run_command("record acme-domain 2029-01-30 --paid -20").exit_code == 2

    _ = output_of("record cedar-domain 2027-08-15")
    expect output_of("record cedar-domain 2028-08-15 --paid 0").ends_with("nothing to charge back")
  })
}

test "--paid corrects the bill for a plan that lapsed and was restarted" with scenarios {
  in_example(() => {
    _ = output_of("record panel-license 2027-01-15")
    expect output_of("record panel-license 2027-07-15").contains(", for 60.00\n")
    _ = output_of("retract panel-license")
    _ = output_of("record panel-license 2027-07-15 --paid 10")
    _ = output_of("record panel-license 2027-08-15")
    expect output_of("owed").ends_with("Total to charge back: 20.00")
  })
}

test "--paid corrects the bill for a short term that was charged in full" with scenarios {
  in_example(() => {
    record_all("cedar-domain", ["2027-01-01", "2027-09-01", "2028-05-01"])
    expect total_owed() == "Total to charge back: 16.50"
    _ = output_of("retract cedar-domain")
    _ = output_of("record cedar-domain 2028-05-01 --paid 16.50")
    expect output_of("owed").ends_with("Total to charge back: 33.00")
  })
}

test "1.250 isn't taken for 1.25" with scenarios {
  in_example(() => {
    _ = output_of("record cedar-domain 2027-08-15")
    expect run_command("record cedar-domain 2028-08-15 --paid 1.250").exit_code == 2

    edit_services("16.50", "€1.250")
    expect run_command("record cedar-domain 2028-08-15")
      == refused("services.csv: line 4: price must be like 12.50")
  })
}

type Thousands = Int where 1 <= it <= 999
type Units = Int where 0 <= it <= 999

test "an amount with its thousands set apart is refused, wherever it's typed" (
  thousands: Thousands,
  units: Units,
  has_cents: Bool,
) with scenarios {
  in_example(() => {
    _ = output_of("record cedar-domain 2027-08-15")
    for (separator, cents) in [(".", ",50"), (",", ".50"), (" ", ".50")] {
      written = "{thousands}{separator}{units.zero_pad(3)}{if has_cents { cents } else { "" }}"
      expect run_command("record cedar-domain 2028-08-15 --paid '{written}'").exit_code == 2

      edit_services("16.50", "\"{written}\"")
      expect run_command("status") == refused("services.csv: line 4: price must be like 12.50")
      edit_services("\"{written}\"", "16.50")
    }
  })
}

test "dollars aren't added to euros" with scenarios {
  in_example(() => {
    edit_services("16.50", "$16.50")
    edit_services("250.00", "€250.00")
    expect run_command("import hostwell hostwell-january.csv --dates dmy")
      == refused("services.csv: line 5: prices must be in one currency, and an earlier one is in $")
  })
}

test "one export's euros aren't added to another's dollars" with scenarios {
  in_example(() => {
    _ = on("2027-01-07", "record cedar-domain 2027-08-15")
    _ = on("2027-01-07", "record studio-hosting 2027-01-20")
    saved = read_file("ledger.json")
    write_file("a.csv", "Domain,Expires,Price\ncedaryoga.example,2028-08-15,€20.00\n")
    write_file("b.csv", "Product,Expires,Price\nVPS 2,2028-01-20,$300.00\n")
    euros = "--today 2027-01-07 import namely a.csv --price-column Price"
    dollars = "--today 2027-01-07 import hostwell b.csv --price-column Price"
    advice = "so put your own currency sign on a price in services.csv"
    expect run_command(euros) == refused("a.csv: line 2: this price is in €, {advice}")
    expect run_command(dollars) == refused("b.csv: line 2: this price is in $, {advice}")
    expect read_file("ledger.json") == saved

    edit_services("79.00", "€79.00")
    expect run_command(euros).exit_code == 0
    expect run_command(dollars)
      == refused("b.csv: line 2: prices must be in one currency, and an earlier one is in €")
    expect output_of("statement 'Cedar Yoga'").ends_with("Total due: 20.00")
  })
}

// Runs an import of these lines, after Hostwell's January export.
fn import_prices(lines: Str) -> CommandResult {
  _ = on("2027-01-06", "import hostwell hostwell-january.csv --dates dmy")
  write_file("e.csv", "Product;Next Due Date;Price\n{lines}\n")
  run_command("--today 2027-02-16 import hostwell e.csv --dates dmy --price-column Price")
}

test "an export's price is for one term, and for that renewal alone" with scenarios {
  in_example(() => {
    lines = "VPS 2;20/01/2028;\nControl panel;15/04/2027;$12.50\nBackups;15/04/2027;{each("ask us", "€3.00")}"
    expect import_prices(lines).stderr.contains("services.csv")

    edit_services("16.50", "$16.50")
    expect import_prices(lines).stdout == """
      studio-hosting: renewed from 2027-01-20 to 2028-01-20, for 250.00
        Acme Bakery: 83.34
        Birch Dental: 83.33
        Cedar Yoga: 83.33
      panel-license: renewed from 2027-02-15 to 2027-04-15, for 25.00
        Acme Bakery: 8.34
        Birch Dental: 8.33
        Cedar Yoga: 8.33
      Backups: skipped, as services.csv doesn't list it

      """
    expect on("2027-04-16", "record panel-license 2027-05-15").contains(", for 10.00\n")
  })
}

test "a price on a line that renews nothing changes no cost" with scenarios {
  with_hosting_renewed(() => {
    saved = read_file("ledger.json")
    expect import_prices("VPS 2;20/01/2028;289.00\nControl panel;15/02/2027;12").exit_code == 0
    expect read_file("ledger.json") == saved
  })
}

test "nothing is taken from an export with a bad price, or with no such column" with scenarios {
  in_example(() => {
    date = each("15/04/2027", "15/02/2027", "31/12/9999")
    expect import_prices("VPS 2;20/01/2028;289.00\nControl panel;{date};ask us")
      == refused("e.csv: line 3: price must be like 12.50")
    expect run_command("import hostwell e.csv --dates dmy --price-column Cost")
      == refused("e.csv: there's no column called Cost")
    expect output_of("history studio-hosting") == "studio-hosting expires 2027-01-20."
  })
}

test "a share is owed until it's charged back, and is charged once" with scenarios {
  with_hosting_renewed(() => {
    expect on("2027-02-17", "charged 'birch dental'") == """
      Charged back to Birch Dental: 86.66
        studio-hosting  2027-01-20 to 2028-01-20  83.33  1/3 of 250.00
        panel-license   2027-02-15 to 2027-03-15   3.33  1/3 of 10.00
      """
    expect run_command("charged 'Birch Dental'") == refused("Birch Dental owes nothing")
    _ = output_of("charged 'Cedar Yoga' Studio-Hosting")
    expect run_command("charged 'Cedar Yoga' studio-hosting")
      == refused("Cedar Yoga owes nothing for studio-hosting")
    _ = output_of("import hostwell hostwell-february.csv --dates dmy")

    expect output_of("owed") == """
      Acme Bakery: 86.68
        studio-hosting  2027-01-20 to 2028-01-20  83.34  1/3 of 250.00
        panel-license   2027-02-15 to 2027-03-15   3.34  1/3 of 10.00

      Cedar Yoga: 3.33
        panel-license  2027-02-15 to 2027-03-15  3.33  1/3 of 10.00

      Total to charge back: 90.01
      """
    expect output_of("history panel-license").contains("3.33, charged back on 2027-02-17")
  })
}

test "later edits to the inventory don't change what's owed" with scenarios {
  with_hosting_renewed(() => {
    before = output_of("owed")
    write_file("clients.csv", "client,email\n")
    write_file("sites.csv", "site,client,needs\n")
    write_file("services.csv", "service,kind,provider,paid_by,price,months\n")
    expect output_of("owed") == before

    for client in ["Acme Bakery", "Birch Dental", "Cedar Yoga"] {
      _ = output_of("charged '{client}'")
    }

    expect output_of("owed") == "Nothing is left to charge back."
  })
}

test "--undo takes back only the latest charge" with scenarios {
  with_hosting_renewed(() => {
    expect run_command("charged 'Cedar Yoga' --undo") == refused("Cedar Yoga wasn't charged")
    _ = on("2027-02-17", "charged 'Cedar Yoga' studio-hosting")
    before = output_of("owed")
    _ = on("2027-02-18", "charged 'Cedar Yoga'")
    expect output_of("charged 'Cedar Yoga' --undo").starts_with("Owed again by Cedar Yoga: 3.33\n")
    expect output_of("owed") == before
  })
}

test "--undo takes back a mistake, and not a real charge of the same day or a later one"
    with scenarios {
  in_example(() => {
    for date in ["2027-01-20", "2028-01-20"] { _ = on("2027-01-07", "record cedar-domain {date}") }
    _ = on("2027-01-07", "charged 'Cedar Yoga'")
    for date in ["2027-01-15", "2027-02-15"] { _ = on("2027-01-07", "record panel-license {date}") }

    before = read_file("ledger.json")
    _ = on(each("2027-01-07", "2027-01-02"), "charged 'Cedar Yoga'")
    expect on("2027-01-07", "charged 'Cedar Yoga' --undo") == """
      Owed again by Cedar Yoga: 3.33
        panel-license  2027-01-15 to 2027-02-15  3.33  1/3 of 10.00
      """
    expect read_file("ledger.json") == before
  })
}

// Cedar Yoga owes 83.33 and 3.33 already. This adds a month of panel-license.
fn add_month(expires: Str) { _ = on("2027-02-16", "record panel-license {expires}") }

test "each --undo goes back one run, and with a service takes back just its charges"
    with scenarios {
  with_hosting_renewed(() => {
    _ = on("2027-03-03", "charged 'Cedar Yoga'")
    add_month("2027-05-15")
    _ = on("2027-03-02", "charged 'Cedar Yoga'")
    add_month("2027-08-15")
    _ = on("2027-03-01", "charged 'Cedar Yoga' panel-license")
    _ = on("2027-03-01", "charged 'Birch Dental'")

    expect undone("studio-hosting") == "83.33"
    expect undone("panel-license") == "10.00"
    expect undone() == "6.66"
    expect undone() == "3.33"
    expect run_command("charged 'Cedar Yoga' --undo") == refused("Cedar Yoga wasn't charged")
    expect not output_of("owed").contains("Birch Dental")
  })
}

test "marks that were saved with no run go by their day, after all newer ones" with scenarios {
  in_example(() => {
    write_file("ledger.json", ledger_with_no_runs)
    _ = on(each("2027-01-01", "2027-01-07", "2027-01-08"), "charged 'Cedar Yoga'")
    expect undone() == "8.00"
    expect undone() == "5.00"
    expect undone() == "2.00"
  })
}

const part_charged = `{"amount": 16.50, "on": "2027-03-20", "run": 1}`

test "what's owed is the share less its charges, and charged settles just that" with scenarios {
  in_example(() => {
    write_file("ledger.json", ledger_with_charges([part_charged]))
    line = "  cedar-domain  2027-01-20 to 2028-01-20  8.49  24.99, less 16.50 charged"
    expect output_of("owed") == "Cedar Yoga: 8.49\n{line}\n\nTotal to charge back: 8.49"
    expect on("2027-03-01", "charged 'Cedar Yoga'") == "Charged back to Cedar Yoga: 8.49\n{line}"
    expect output_of("owed") == "Nothing is left to charge back."
    expect output_of("history cedar-domain")
      .ends_with("Cedar Yoga: 24.99, charged back 16.50 on 2027-03-20, 8.49 on 2027-03-01")
    expect output_of("charged 'Cedar Yoga' --undo") == "Owed again by Cedar Yoga: 8.49\n{line}"
  })
}

test "a ledger with charges that can't have been made is refused" with scenarios {
  in_example(() => {
    next: Str = each(
      `{"amount": -16.51, "on": "2027-03-21", "run": 2}`,
      `{"amount": 92233720368547758.07, "on": "2027-03-21", "run": 2}`,
      `{"amount": 1, "on": "2027-03-21", "run": 1}`,
      `{"amount": 1, "on": "2027-03-21"}`,
    )
    write_file("ledger.json", ledger_with_charges([part_charged, next]))
    expect run_command("owed").stderr.starts_with("renewals: ledger.json can't be read")
  })
}

test "retracting a wrong date brings the reminders back, and drops its bill" with scenarios {
  in_example(() => {
    _ = output_of("record cedar-domain 2027-01-10")
    _ = output_of("record cedar-domain 2208-01-10 --paid 16.50")
    expect subjects_on("2027-01-06") == ""
    expect output_of("retract cedar-domain")
      == "cedar-domain: took back 2208-01-10 and anything owed for it, and expires 2027-01-10"
    expect subjects_on("2027-01-06") == "Urgent"
    expect output_of("owed") == "Nothing is left to charge back."

    expect output_of("retract cedar-domain")
      == "cedar-domain: took back 2027-01-10, and has no expiry date now"
    expect run_command("retract cedar-domain") == refused("cedar-domain has no expiry date yet")
  })
}

test "retracting a wrong date goes on with the reminders where they were" with scenarios {
  with_notice_sent(() => {
    expect subjects_on("2027-01-07") == "Reminder"
    _ = on("2027-01-07", "sent")
    _ = output_of("record acme-domain 2028-01-30")
    _ = output_of("retract acme-domain")
    expect subjects_on("2027-01-08") == ""
    expect subjects_on("2027-01-14") == "Urgent"
  })
}

test "a renewal that was charged back can't be retracted, and so charged again" with scenarios {
  with_hosting_renewed(() => {
    _ = output_of("charged 'Cedar Yoga'")
    expect run_command("retract studio-hosting") == refused(
      "the renewal to 2028-01-20 was charged back, so use `charged CLIENT studio-hosting --undo` first"
    )
  })
}

test "a charge for one service doesn't stop another's renewal from being retracted" with scenarios {
  with_hosting_renewed(() => {
    _ = on("2027-02-16", "charged 'Cedar Yoga' studio-hosting")
    expect run_command("--today 2027-02-17 retract studio-hosting") == refused(
      "the renewal to 2028-01-20 was charged back, so use `charged CLIENT studio-hosting --undo` first"
    )
    expect on("2027-02-17", "retract panel-license")
      == "panel-license: took back 2027-03-15 and anything owed for it, and expires 2027-02-15"
  })
}

// Corrects two of those renewals, when the files have other clients in another order.
fn with_corrections(scene: fn()) {
  in_example(() => {
    write_file("ledger.json", ledger_with_marks)
    write_file(
      "clients.csv",
      """
        client,email
        Dune Books,dune@dunebooks.example
        Cedar Yoga,hello@cedaryoga.example
        Acme Bakery,ann@acmebakery.example
        Birch Dental,office@birchdental.example
        """,
    )
    write_file(
      "sites.csv",
      """
        site,client,needs
        acmebakery.example,Acme Bakery,acme-domain; studio-hosting
        shop.acmebakery.example,Acme Bakery,acme-domain; shop-plugin
        birchdental.example,Birch Dental,birch-domain
        cedaryoga.example,Cedar Yoga,cedar-domain; studio-hosting
        dunebooks.example,Dune Books,studio-hosting
        """,
    )
    expect on("2027-04-01", "cost studio-hosting 289.00") == """
      studio-hosting: corrected from 250.00 to 289.00, for 2027-01-20 to 2028-01-20
        Acme Bakery: 96.34
        Birch Dental: 96.33, charged back 83.33 on 2027-03-20
        Cedar Yoga: 96.33
      """
    expect on("2027-04-01", "cost panel-license 0 --to 2027-03-15") == """
      panel-license: corrected from 10.00 to 0.00, for 2027-02-15 to 2027-03-15
        Acme Bakery: 0.00
        Birch Dental: 0.00, charged back 3.33 on 2027-03-20
        Cedar Yoga: 0.00
      """
    scene()
  })
}

test "a correction leaves the difference owed, or a credit" with scenarios {
  with_corrections(() => {
    expect output_of("owed") == """
      Acme Bakery: 99.68
        studio-hosting  2027-01-20 to 2028-01-20  96.34  1/3 of 289.00
        panel-license   2027-03-15 to 2027-04-15   3.34  1/3 of 10.00

      Birch Dental: 9.67
        studio-hosting  2027-01-20 to 2028-01-20  13.00  1/3 of 289.00, less 83.33 charged
        panel-license   2027-02-15 to 2027-03-15  -3.33  1/3 of 0.00, less 3.33 charged

      Cedar Yoga: 99.66
        studio-hosting  2027-01-20 to 2028-01-20  96.33  1/3 of 289.00
        panel-license   2027-03-15 to 2027-04-15   3.33  1/3 of 10.00

      Total to charge back: 209.01
      """
  })
}

test "charged settles debts and credits in one run, and --undo takes it back" with scenarios {
  with_corrections(() => {
    lines = """
      Birch Dental: 9.67
        studio-hosting  2027-01-20 to 2028-01-20  13.00  1/3 of 289.00, less 83.33 charged
        panel-license   2027-02-15 to 2027-03-15  -3.33  1/3 of 0.00, less 3.33 charged
      """
    before = read_file("ledger.json")
    expect on("2027-04-01", "charged 'Birch Dental'") == "Charged back to {lines}"
    expect output_of("history panel-license") == """
      panel-license expires 2027-04-15.
      2027-03-16: renewed from 2027-03-15 to 2027-04-15, for 10.00
        Acme Bakery: 3.34
        Birch Dental: 3.33, charged back on 2027-03-20
        Cedar Yoga: 3.33
      2027-02-16: renewed from 2027-02-15 to 2027-03-15, for 0.00
        Acme Bakery: 0.00
        Birch Dental: 0.00, charged back 3.33 on 2027-03-20, -3.33 on 2027-04-01
        Cedar Yoga: 0.00
      """
    expect output_of("charged 'Birch Dental' --undo") == "Owed again by {lines}"
    expect read_file("ledger.json") == before
  })
}

test "--undo keeps the corrections, and prints even a share that's now 0.00" with scenarios {
  with_corrections(() => {
    expect output_of("charged 'Birch Dental' --undo") == """
      Owed again by Birch Dental: 99.66
        studio-hosting  2027-01-20 to 2028-01-20  96.33  1/3 of 289.00
        panel-license   2027-02-15 to 2027-03-15   0.00  1/3 of 0.00
        panel-license   2027-03-15 to 2027-04-15   3.33  1/3 of 10.00
      """
  })
}

test "a renewal keeps its clients after a correction to 0, or with no files" with scenarios {
  with_corrections(() => {
    write_file("sites.csv", "site,client,needs\n")
    write_file("services.csv", "service,kind,provider,paid_by,price,months\n")
    expect output_of("cost Panel-License 10 --to 2027-03-15") == """
      panel-license: corrected from 0.00 to 10.00, for 2027-02-15 to 2027-03-15
        Acme Bakery: 3.34
        Birch Dental: 3.33, charged back on 2027-03-20
        Cedar Yoga: 3.33
      """
  })
}

test "a renewal that never had a cost takes its clients from the files" with scenarios {
  in_example(() => {
    for year in [2027, 2028] { _ = output_of("record acme-domain {year}-01-30") }
    saved = read_file("ledger.json") else panic("record saved it")
    expect output_of("cost acme-domain 0")
      == "acme-domain: corrected from 0.00 to 0.00, for 2027-01-30 to 2028-01-30"
    expect read_file("ledger.json") == saved.replace(`"is_waived": false`, `"is_waived": true`)

    edit_services("acmebakery.example,Acme Bakery", "acmebakery.example,Cedar Yoga")
    expect output_of("cost acme-domain 20").ends_with("2028-01-30\n  Cedar Yoga: 20.00")
  })
}

test "a cost that no client shared stays her own" with scenarios {
  in_example(() => {
    write_file("sites.csv", "site,client,needs\n")
    record_all("cedar-domain", ["2027-01-20", "2028-01-20"])
    write_file("sites.csv", "site,client,needs\nc.example,Cedar Yoga,cedar-domain\n")
    expect output_of("cost cedar-domain 20")
      == "cedar-domain: corrected from 16.50 to 20.00, for 2027-01-20 to 2028-01-20"
    expect output_of("owed") == "Nothing is left to charge back."
  })
}

test "cost needs a renewal, and an amount that's written as for --paid" with scenarios {
  with_hosting_renewed(() => {
    expect run_command("cost cedar-domain 5") == refused("cedar-domain has no renewal")
    _ = output_of("record cedar-domain 2027-08-15")
    expect run_command("cost cedar-domain 5") == refused("cedar-domain has no renewal")
    expect run_command("cost studio-hosting 5 --to 2027-01-20")
      == refused("studio-hosting has no renewal to 2027-01-20")
    expect run_command("cost studio-hosting {each("-5", "1.250", "1,250", "$5", "")}").exit_code
      == 2
  })
}

test "lines or charges that add up to zero still count" with scenarios {
  in_example(() => {
    record_all("cedar-domain", ["2027-01-20", "2028-01-20"])
    _ = output_of("charged 'Cedar Yoga'")
    _ = output_of("cost cedar-domain 0")
    expect total_owed() == "Total to charge back: -16.50"
    record_all("cedar-domain", ["2029-01-20"])
    expect total_owed() == "Total to charge back: 0.00"
    expect output_of("charged 'Cedar Yoga'").starts_with("Charged back to Cedar Yoga: 0.00\n")

    _ = output_of("cost cedar-domain 0")
    _ = output_of("charged 'Cedar Yoga'")
    expect run_command("retract cedar-domain").exit_code == 1
    _ = output_of("cost cedar-domain 5")
    expect output_of("owed").contains("  5.00  5.00, less 0.00 charged\n")
  })
}

test "a statement has the client's lines of owed, under their listed name" with scenarios {
  with_corrections(() => {
    write_file("clients.csv", "client,email\nBIRCH dental,new@birchdental.example\n")
    write_file("sites.csv", "site,client,needs\n")
    write_file("services.csv", "service,kind,provider,paid_by,price,months\n")
    expect output_of("statement 'birch DENTAL'") == """
      To: new@birchdental.example
      Subject: Renewals that I paid for you

      Hello BIRCH dental,

      * studio-hosting, 2027-01-20 to 2028-01-20: 13.00 (1/3 of 289.00, less 83.33 charged)
      * panel-license, 2027-02-15 to 2027-03-15: -3.33 (1/3 of 0.00, less 3.33 charged)

      Total due: 9.67
      """
    expect run_command("statement 'Cedar Yoga'") == refused("Cedar Yoga isn't in clients.csv")
  })
}

test "a statement is refused if owed has no line for the client" with scenarios {
  with_corrections(() => {
    _ = output_of("charged 'Acme Bakery'")
    client = each("Acme Bakery", "Dune Books")
    expect run_command("statement '{client}'") == refused("{client} owes nothing")
  })
}

test "a statement doesn't start a ledger, or save an old one in the new form" with scenarios {
  in_example(() => {
    expect run_command("statement 'Acme Bakery'") == refused("Acme Bakery owes nothing")
    expect read_file("ledger.json") is none

    write_file("ledger.json", ledger_with_marks)
    expect output_of("statement 'Acme Bakery'").ends_with("Total due: 90.02")
    expect read_file("ledger.json") == ledger_with_marks
  })
}

test "a statement names the client's own sites, by the files as they are now" with scenarios {
  with_corrections(() => {
    // Cedar Yoga and Dune Books are on this hosting too, and Birch Dental has left it.
    expect output_of("statement 'Acme Bakery'").ends_with("""
      * studio-hosting, 2027-01-20 to 2028-01-20: 96.34 (1/3 of 289.00)
        Needed by: acmebakery.example, shop.acmebakery.example
      * panel-license, 2027-03-15 to 2027-04-15: 3.34 (1/3 of 10.00)
        Needed by: acmebakery.example, shop.acmebakery.example

      Total due: 99.68
      """)
    expect not output_of("statement 'Birch Dental'").contains("Needed by")
  })
}

// No site needs old-server any more, and Acme Bakery and Birch Dental were overcharged for it.
fn with_old_server(scene: fn()) {
  in_example(() => {
    write_file(
      "services.csv",
      """
        service,kind,provider,paid_by,price,months,needs
        cedar-domain,domain,Namely,me,16.50,12,
        birch-domain,domain,Namely,Birch Dental,14.00,12,
        acme-hosting,hosting,Hostwell,me,120.00,12,panel-license
        panel-license,license,Hostwell,me,10.00,1,
        shop-plugin,license,Cartworks,Acme Bakery,79.00,12,acme-hosting
        old-server,hosting,Oldhost,me,60.00,12,
        """,
    )
    write_file(
      "sites.csv",
      """
        site,client,needs
        shop.acmebakery.example,Acme Bakery,shop-plugin
        acmebakery.example,Acme Bakery,acme-hosting
        birchdental.example,Birch Dental,birch-domain
        cedaryoga.example,Cedar Yoga,cedar-domain
        """,
    )
    write_file("ledger.json", ledger_with_old_server)
    scene()
  })
}

test "a statement ends with what's due, or with a credit" with scenarios {
  with_old_server(() => {
    expect output_of("statement 'cedar yoga'") == """
      To: hello@cedaryoga.example
      Subject: Renewals that I paid for you

      Hello Cedar Yoga,

      * cedar-domain, 2027-02-10 to 2028-02-10: 16.50
        Needed by: cedaryoga.example

      Total due: 16.50
      """
    expect output_of("statement 'Birch Dental'") == """
      To: office@birchdental.example
      Subject: Renewals that I paid for you

      Hello Birch Dental,

      * old-server, 2026-11-01 to 2027-11-01: -20.00 (1/2 of 20.00, less 30.00 charged)
      * birch-domain, 2027-01-12 to 2028-01-12: 14.00
        Needed by: birchdental.example

      Total credit: 6.00
      """
  })
}

test "a statement has what charged then settles" with scenarios {
  with_old_server(() => {
    expect output_of("statement 'Acme Bakery'") == """
      To: ann@acmebakery.example
      Subject: Renewals that I paid for you

      Hello Acme Bakery,

      * acme-hosting, 2027-01-20 to 2028-01-20: 120.00
        Needed by: shop.acmebakery.example, acmebakery.example
      * panel-license, 2027-01-15 to 2027-02-15: 10.00
        Needed by: shop.acmebakery.example, acmebakery.example
      * panel-license, 2027-02-15 to 2027-03-15: 10.00
        Needed by: shop.acmebakery.example, acmebakery.example
      * old-server, 2026-11-01 to 2027-11-01: -20.00 (1/2 of 20.00, less 30.00 charged)

      Total due: 120.00
      """
    expect on("2027-03-02", "charged 'Acme Bakery'") == """
      Charged back to Acme Bakery: 120.00
        acme-hosting   2027-01-20 to 2028-01-20  120.00
        panel-license  2027-01-15 to 2027-02-15   10.00
        panel-license  2027-02-15 to 2027-03-15   10.00
        old-server     2026-11-01 to 2027-11-01  -20.00  1/2 of 20.00, less 30.00 charged
      """
    expect run_command("statement 'Acme Bakery'") == refused("Acme Bakery owes nothing")
  })
}

test "a statement keeps services that are no longer listed, and may total 0.00" with scenarios {
  with_old_server(() => {
    _ = output_of("cost old-server 32")
    edit_services("birch-domain,domain,Namely,Birch Dental,14.00,12,\n", "")
    edit_services("\nold-server,hosting,Oldhost,me,60.00,12,", "")
    write_file("sites.csv", "site,client,needs\nbirchdental.example,Birch Dental,\n")
    expect output_of("statement 'Birch Dental'") == """
      To: office@birchdental.example
      Subject: Renewals that I paid for you

      Hello Birch Dental,

      * old-server, 2026-11-01 to 2027-11-01: -14.00 (1/2 of 32.00, less 30.00 charged)
      * birch-domain, 2027-01-12 to 2028-01-12: 14.00

      Total due: 0.00
      """
  })
}

test "a damaged ledger is never replaced" with scenarios {
  in_example(() => {
    write_file("ledger.json", `{"tracks":`)
    result = run_command(each("status", "record acme-domain 2027-06-01"))
    expect result.exit_code == 1
    expect result.stderr.starts_with("renewals: ledger.json can't be read")
    expect read_file("ledger.json") == `{"tracks":`
  })
}

test "a ledger that's empty or can't be opened isn't taken for a new one" with scenarios {
  in_example(() => {
    path = each("ledger.json", "ledger.json/inside")
    write_file(path, "")
    result = run_command(each("owed", "draft"))
    expect (result.exit_code, result.stdout) == (1, "")
    expect read_file(path) == ""
  })
}

test "an import that's refused partway saves none of its earlier lines" with scenarios {
  in_example(() => {
    _ = output_of("import hostwell hostwell-january.csv --dates dmy")
    saved = read_file("ledger.json")
    edit_services("10.00", "90000000000000000")
    write_file("late.csv", "product,expires\nVPS 2,2028-01-20\nControl panel,2028-02-15\n")
    expect run_command("import hostwell late.csv")
      == refused("the cost of panel-license is too large")
    expect read_file("ledger.json") == saved
  })
}

test "a total that's too large is refused, and charges nothing" with scenarios {
  in_example(() => {
    _ = output_of("record cedar-domain 2027-08-15")
    for year in [2028, 2029] {
      _ = output_of("record cedar-domain {year}-08-15 --paid 90000000000000000")
    }

    saved = read_file("ledger.json")
    command = each("owed", "statement 'Cedar Yoga'", "charged 'Cedar Yoga'")
    expect run_command(command) == refused("the total is too large")
    expect read_file("ledger.json") == saved
  })
}

test "a ledger whose shares or dates don't add up is refused" with scenarios {
  with_hosting_renewed(() => {
    saved = read_file("ledger.json") else panic("the imports saved it")
    (before, after) =
      each(("83.34", "83.35"), (`"expires": "2028-01-20"`, `"expires": "2029-01-20"`))
    write_file("ledger.json", saved.replace(before, after))
    expect run_command("owed").stderr.starts_with("renewals: ledger.json can't be read")
  })
}

// The commands that change the ledger, and two that read it.
table Concurrent | arguments: Str {
  status         | "--today 2027-01-06 status"
  statement      | "--today 2027-01-06 statement 'Cedar Yoga'"
  draft          | "--today 2027-01-06 draft"
  sent           | "--today 2027-01-06 sent"
  answered       | "--today 2027-01-06 answered studio-hosting"
  charged        | "--today 2027-01-06 charged 'Cedar Yoga'"
  undo           | "--today 2027-01-06 charged 'Cedar Yoga' --undo"
  retract        | "--today 2027-01-06 retract studio-hosting"
  cost           | "--today 2027-01-06 cost studio-hosting 289"
  record_new     | "--today 2027-01-06 record acme-domain 2027-02-01"
  renew          | "--today 2027-01-06 import hostwell hostwell-february.csv --dates dmy"
}

fn with_ledger(scene: fn()) {
  in_example(() => {
    _ = on("2027-01-06", "record studio-hosting 2026-01-20")
    _ = on("2027-01-06", "record studio-hosting 2027-01-20")
    _ = on("2027-01-06", "draft")
    scene()
  })
}

test "whatever fails, the ledger is the old one or the new one" with scenarios {
  with_ledger(() => check_all_or_nothing(Concurrent.renew.arguments))
}

test "whatever fails, each other change is saved whole or not at all" with scenarios {
  set_time_limit(120s)
  command = each(
    Concurrent.sent.arguments,
    Concurrent.answered.arguments,
    Concurrent.charged.arguments,
    Concurrent.retract.arguments,
    Concurrent.record_new.arguments,
    "--today 2027-01-14 draft",
  )
  with_ledger(() => check_all_or_nothing(command))
}

test "whatever fails, a correction is saved whole or not at all" with scenarios {
  with_ledger(() => check_all_or_nothing(Concurrent.cost.arguments))
}

test "two commands at once act as if one ran after the other" (
  first: Concurrent,
  second: Concurrent,
) with scenarios {
  with_ledger(() => check_concurrent(first.arguments, second.arguments))
}
