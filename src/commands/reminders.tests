// What `draft` says, and what `sent` records.
import server/scenarios { read_file, run_command, write_file }
import ./helpers {
  edit_services, in_example, on, output_of, refused, subjects_on, with_notice_sent,
}

test "a client gets one message, with the most urgent service first" with scenarios {
  in_example(() => {
    _ = output_of("record acme-domain 2027-01-30")
    _ = output_of("record shop-plugin 2027-01-06")
    _ = output_of("record birch-domain 2027-06-01")
    _ = output_of("record studio-hosting 2027-01-05")
    expect on("2027-01-06", "draft") == """
      To: me
      Subject: Expired: 1 service to renew

      You pay for these yourself.

      * Expired: VPS 2 (hosting at Hostwell)
        It expired on 2027-01-05, 1 day ago.
        It costs 250.00 for 12 months.
        A lapse takes down: acmebakery.example, shop.acmebakery.example, birchdental.example, cedaryoga.example

      ------------------------------------------------------------------------

      To: ann@acmebakery.example
      Subject: Last call: 2 services to renew

      Hello Acme Bakery,

      Time has almost run out. Please renew the following today.

      * Last call: shop-plugin (license at Cartworks)
        It expires today, 2027-01-06.
        It costs 79.00 for 12 months.
        A lapse takes down: shop.acmebakery.example

      * Notice: acmebakery.example (domain at Namely)
        It expires on 2027-01-30, in 24 days.
        It costs 14.00 for 12 months.
        A lapse takes down: acmebakery.example, shop.acmebakery.example

      I'll stop reminding you once the provider shows a later expiry date.

      ------------------------------------------------------------------------

      No expiry date is known yet for: cedar-domain, panel-license
      """
    expect on("2026-06-01", "draft").starts_with("No reminders are due.")
  })
}

test "a client who pays for a shared service isn't told about other clients" with scenarios {
  in_example(() => {
    edit_services("VPS 2,me", "VPS 2,Birch Dental")
    _ = output_of("record studio-hosting 2027-01-20")
    message = on("2027-01-06", "draft").cut_text("-----").0
    expect message.contains("A lapse takes down: birchdental.example\n")
    expect not message.contains("acme") and not message.contains("cedar")
  })
}

test "whichever client pays for a shared service hears of just their own sites" with scenarios {
  in_example(() => {
    (payer, sites) = each(
      ("Acme Bakery", "acmebakery.example, shop.acmebakery.example"),
      ("Birch Dental", "birchdental.example"),
      ("Cedar Yoga", "cedaryoga.example"),
    )
    edit_services("VPS 2,me", "VPS 2,{payer}")
    _ = output_of("record studio-hosting 2027-01-20")
    expect on("2027-01-06", "draft").contains("A lapse takes down: {sites}\n")
  })
}

test "a reminder only counts once it's sent, and then silence escalates it" with scenarios {
  in_example(() => {
    _ = output_of("record acme-domain 2027-01-30")
    expect subjects_on("2026-12-31") == "Notice"
    expect subjects_on("2027-01-07") == "Notice"
    expect on("2027-01-07", "sent 'acme bakery'") == "acme-domain: sent to Acme Bakery"
    expect run_command("sent") == refused("no draft is waiting to be sent")
    expect subjects_on("2027-01-13") == ""
    expect subjects_on("2027-01-14") == "Reminder"
    expect on("2027-01-14", "draft").contains("The reminder of 2027-01-07 hasn't been answered.")
    expect on("2027-01-14", "status").ends_with("notice on 2027-01-07, unanswered")
  })
}

test "the week of silence starts when a draft is sent" with scenarios {
  in_example(() => {
    _ = output_of("record acme-domain 2027-01-30")
    expect subjects_on("2027-01-01") == "Notice"
    _ = on("2027-01-08", "sent")
    expect subjects_on("2027-01-08") == ""
    expect subjects_on("2027-01-14") == ""
    expect subjects_on("2027-01-15") == "Reminder"
    expect on("2027-01-15", "draft").contains("The reminder of 2027-01-08 hasn't been answered.")
    expect on("2027-01-15", "status").ends_with("notice on 2027-01-08, unanswered")
  })
}

test "a message only calls a reminder unanswered from seven days after it" with scenarios {
  in_example(() => {
    _ = output_of("record acme-domain 2027-01-30")
    expect subjects_on("2027-01-01") == "Notice"
    _ = on("2027-01-16", "sent")
    for today in ["2027-01-16", "2027-01-22"] {
      expect subjects_on(today) == "Reminder"
      expect not on(today, "draft").contains("answered")
    }

    expect on("2027-01-23", "draft").contains("The reminder of 2027-01-16 hasn't been answered.")
  })
}

// Each payer has one domain, whose notice is drafted a week before it's sent.
fn expect_all_are_sent(count: Size, are_named: Bool) {
  var clients = "client,email\n", export = "domain,expires\n", recorded = List<Text>()
  var services = "service,kind,provider,paid_by,price,months\n"
  payers = List.filled_by(count, at => "payer{at}")
  for payer in payers {
    clients.add("{payer},{payer}@mail.example\n")
    services.add("{payer}-domain,domain,Namely,{payer},14.00,12\n")
    export.add("{payer}-domain,2027-01-30\n")
    recorded.push("{payer}-domain: sent to {payer}")
  }

  write_file("clients.csv", clients)
  write_file("services.csv", services)
  write_file("sites.csv", "site,client,needs\n")
  write_file("export.csv", export)
  _ = on("2027-01-01", "import Namely export.csv")
  _ = on("2027-01-01", "draft")

  names = if are_named { payers.join(" ") } else { "" }
  expect on("2027-01-08", "sent {names}") == recorded.join("\n")
  expect on("2027-01-08", "draft") == "No reminders are due."
  expect subjects_on("2027-01-15") == payers.map(_ => "Reminder").join(", ")
}

test "sent records every payer's draft, however many there are" with scenarios {
  in_example(() => expect_all_are_sent(each(1, 7, 40), each(false, true)))
}

test "a message opens more firmly at each level" with scenarios {
  in_example(() => {
    _ = output_of("record acme-domain 2027-01-30")
    (today, opening) = each(
      ("2026-12-31", "Here is early notice"),
      ("2027-01-16", "Please renew the following soon."),
      ("2027-01-23", "Please renew the following now,"),
      ("2027-01-28", "Time has almost run out."),
      ("2027-01-31", "Something has expired,"),
    )
    expect on(today, "draft").contains("Hello Acme Bakery,\n\n{opening}")
  })
}

test "a new payer starts afresh" with scenarios {
  with_notice_sent(() => {
    edit_services("acmebakery.example,Acme Bakery", "acmebakery.example,me")
    expect subjects_on("2027-01-01") == "Notice"
  })
}

test "looking ahead can't silence today's reminders" with scenarios {
  with_notice_sent(() => {
    expect subjects_on("2030-01-01") == "Expired"
    expect run_command("--today 2027-01-01 sent") == refused("no draft is waiting to be sent")
    _ = on("2030-01-01", "sent")
    expect subjects_on("2027-01-29") == "Last call"
  })
}

test "a reminder that's dated after today isn't mentioned" with scenarios {
  with_notice_sent(() => {
    expect subjects_on("2030-01-01") == "Expired"
    _ = on("2030-01-01", "sent")
    expect not on("2027-01-29", each("draft", "status")).contains("2030")
  })
}

test "a reminder that the latest draft left out can't be recorded as sent" with scenarios {
  with_notice_sent(() => {
    expect subjects_on("2027-01-07") == "Reminder"
    _ = on("2027-01-07", "answered acme-domain")
    _ = output_of("record birch-domain 2027-01-12")
    expect subjects_on("2027-01-08") == "Urgent"
    expect on("2027-01-08", "sent") == "birch-domain: sent to Birch Dental"

    // Acme never saw that reminder, so the calendar still brings it.
    expect subjects_on("2027-01-16") == "Expired, Reminder"
  })
}

test "sent and answered refuse what they can't do in full" with scenarios {
  with_notice_sent(() => {
    expect subjects_on("2027-01-29") == "Last call"
    saved = read_file("ledger.json")
    expect run_command("--today 2027-01-29 sent 'Acme Bakery' Dot")
      == refused("no draft to Dot is waiting to be sent")
    expect run_command("answered shop-plugin") == refused("shop-plugin has no expiry date yet")
    expect read_file("ledger.json") == saved
  })
}
