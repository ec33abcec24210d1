// What an answer or a promise does to the reminders.
import server/scenarios { run_command, write_file }
import ./helpers { in_example, on, output_of, refused, subjects_on, with_notice_sent }
import ./ledgers { ledger_with_held_draft }

test "a promise doesn't close a renewal, and a later expiry date does" with scenarios {
  with_notice_sent(() => {
    _ = on("2027-01-01", "answered acme-domain --promised 2099-01-01")
    expect subjects_on("2027-01-15") == ""
    expect subjects_on("2027-01-16") == "Reminder"
    expect subjects_on("2027-03-01") == "Expired"
    expect on("2027-03-01", "draft").contains("Renewal was promised by 2099-01-01, but")

    _ = output_of("record acme-domain 2028-01-30")
    expect run_command("--today 2027-03-01 sent") == refused("no draft is waiting to be sent")
    expect subjects_on("2027-03-01") == ""
    expect subjects_on("2027-12-31") == "Notice"
  })
}

test "a promise that's noted after the renewal isn't held against the next one" with scenarios {
  with_notice_sent(() => {
    _ = on("2027-01-08", "record acme-domain 2028-01-30")
    late = run_command("--today 2027-01-08 answered acme-domain --promised 2027-01-09")
    expect not on("2028-01-01", "draft").contains("promised")
    expect late == refused("acme-domain isn't up for renewal yet, as it expires on 2028-01-30")
  })
}

test "an answer with no promise is recalled in the next reminder" with scenarios {
  with_notice_sent(() => {
    _ = on("2027-01-01", "answered acme-domain")
    expect on("2027-01-16", "draft").contains("The last reminder was answered, but")
  })
}

test "a missed promise counts as no answer" with scenarios {
  with_notice_sent(() => {
    _ = on("2027-01-01", "answered acme-domain --promised 2027-01-09")
    expect subjects_on("2027-01-09") == ""
    expect on("2027-01-09", "status").ends_with("answered, promised by 2027-01-09")
    expect subjects_on("2027-01-10") == "Reminder"
    expect on("2027-01-10", "status").ends_with("promise of 2027-01-09 missed")
  })
}

fn with_notice_drafted(scene: fn()) {
  in_example(() => {
    _ = on("2027-01-06", "record birch-domain 2027-02-05")
    expect subjects_on("2027-01-06") == "Notice"
    scene()
  })
}

test "an answer covers a reminder that was drafted, whenever sent is run" with scenarios {
  with_notice_drafted(() => {
    is_sent_first = each(false, true)
    if is_sent_first { _ = on("2027-01-08", "sent") }
    expect on("2027-01-07", "answered birch-domain --promised 2027-01-30")
      == "birch-domain: answer noted. Reminders go on until there's a later expiry date."
    if not is_sent_first {
      expect on("2027-01-08", "sent") == "birch-domain: sent to Birch Dental"
    }

    expect subjects_on("2027-01-15") == ""
  })
}

test "an answer doesn't cover a reminder that was drafted after its date" with scenarios {
  with_notice_drafted(() => {
    _ = on("2027-01-07", "sent")
    expect subjects_on("2027-01-14") == "Reminder"
    _ = on("2027-01-14", "sent")
    _ = on("2027-01-10", "answered birch-domain")
    expect subjects_on("2027-01-21") == "Urgent"
  })
}

test "a saved draft is answered by one of its dates, and sent by the other" with scenarios {
  in_example(() => {
    write_file("ledger.json", ledger_with_held_draft)
    _ = on("2027-01-07", "answered birch-domain")
    expect run_command("--today 2027-01-07 sent") == refused("no draft is waiting to be sent")
    _ = on("2027-01-08", "sent")
    expect on("2027-01-08", "status").ends_with("notice on 2027-01-08, answered")
  })
}

test "a week on, each payer's reminders have gone their own way" with scenarios {
  in_example(() => {
    for entry in ["acme-domain 2027-01-30", "birch-domain 2027-01-12", "shop-plugin 2027-01-18"] {
      _ = on("2027-01-06", "record {entry}")
    }

    _ = on("2027-01-06", "import hostwell hostwell-january.csv --dates dmy")
    _ = on("2027-01-06", "draft")
    _ = on("2027-01-06", "sent")
    _ = on("2027-01-07", "answered birch-domain --promised 2027-01-09")
    expect on("2027-01-13", "status") == """
      SERVICE         KIND     PAID BY       EXPIRES     DAYS  SITES  LAST REMINDER
      cedar-domain    domain   me            unknown               1
      birch-domain    domain   Birch Dental  2027-01-12    -1      1  urgent on 2027-01-06, answered, promise of 2027-01-09 missed
      shop-plugin     license  Acme Bakery   2027-01-18     5      1  reminder on 2027-01-06, unanswered
      studio-hosting  hosting  me            2027-01-20     7      4  reminder on 2027-01-06, unanswered
      acme-domain     domain   Acme Bakery   2027-01-30    17      2  notice on 2027-01-06, unanswered
      panel-license   license  me            2027-02-15    33      4
      """
    expect on("2027-01-13", "draft") == """
      To: office@birchdental.example
      Subject: Expired: 1 service to renew

      Hello Birch Dental,

      Something has expired, and may stop working at any moment. Please renew it today.

      * Expired: birchdental.example (domain at Namely)
        It expired on 2027-01-12, 1 day ago.
        It costs 14.00 for 12 months.
        A lapse takes down: birchdental.example
        Renewal was promised by 2027-01-09, but I haven't seen a later expiry date yet.

      I'll stop reminding you once the provider shows a later expiry date.

      ------------------------------------------------------------------------

      To: ann@acmebakery.example
      Subject: Urgent: 2 services to renew

      Hello Acme Bakery,

      Please renew the following now, so that nothing goes offline.

      * Urgent: shop-plugin (license at Cartworks)
        It expires on 2027-01-18, in 5 days.
        It costs 79.00 for 12 months.
        A lapse takes down: shop.acmebakery.example
        The reminder of 2027-01-06 hasn't been answered.

      * Reminder: acmebakery.example (domain at Namely)
        It expires on 2027-01-30, in 17 days.
        It costs 14.00 for 12 months.
        A lapse takes down: acmebakery.example, shop.acmebakery.example
        The reminder of 2027-01-06 hasn't been answered.

      I'll stop reminding you once the provider shows a later expiry date.

      ------------------------------------------------------------------------

      To: me
      Subject: Urgent: 1 service to renew

      You pay for these yourself.

      * Urgent: VPS 2 (hosting at Hostwell)
        It expires on 2027-01-20, in 7 days.
        It costs 250.00 for 12 months.
        A lapse takes down: acmebakery.example, shop.acmebakery.example, birchdental.example, cedaryoga.example
        The reminder of 2027-01-06 hasn't been answered.

      ------------------------------------------------------------------------

      No expiry date is known yet for: cedar-domain
      """
  })
}
