// Runs the real main on a simulated machine, in a copy of example/.
import server/scenarios { CommandResult, read_file, run_command, write_file }
import ../main
import ./ledgers { ledger_with_marks }

const example = embed "../../example/"

pub fn in_example(scene: fn()) {
  scenarios.run(main.main, autostart: false, files: example, scene)
}

// Runs a command that has to succeed, and returns what it printed, less the last line break.
pub fn output_of(arguments: Str) -> Text {
  result = run_command(arguments)
  expect (result.exit_code, result.stderr) == (0, "")
  result.stdout.trim_suffix("\n")
}

pub fn on(today: Str, arguments: Str) -> Text { output_of("--today {today} {arguments}") }

pub fn refused(message: Str) -> CommandResult {
  CommandResult { exit_code: 1, stderr: "renewals: {message}\n" }
}

// Changes services.csv as the user would.
pub fn edit_services(before: Str, after: Str) {
  services = read_file("services.csv") else panic("the example has this file")
  expect services.contains(before)
  write_file("services.csv", services.replace(before, after))
}

// Runs `draft`, and returns the level of each message.
pub fn subjects_on(today: Str) -> Text {
  output = on(today, "draft")
  subjects = output.lines().filter_map(line => line.strip_prefix("Subject: "))
  subjects.map(subject => subject.cut(':').0).join(", ")
}

// Each entry is an expiry date, which may have options after it.
pub fn record_all(service: Str, entries: [Str]) {
  for entry in entries { _ = on("2027-01-07", "record {service} {entry}") }
}

// The last line of `owed`.
pub fn total_owed() -> Text {
  output_of("owed").lines().last() else panic("owed always prints something")
}

// Acme Bakery's domain expires on 2027-01-30, and its Notice was sent on 2026-12-31.
pub fn with_notice_sent(scene: fn()) {
  in_example(() => {
    _ = output_of("record acme-domain 2027-01-30")
    expect subjects_on("2026-12-31") == "Notice"
    _ = on("2026-12-31", "sent")
    scene()
  })
}

// Each client owes a third of a year's studio-hosting and of a month's panel-license.
pub fn with_hosting_renewed(scene: fn()) {
  in_example(() => {
    _ = on("2027-01-06", "import hostwell hostwell-january.csv --dates dmy")
    _ = on("2027-02-16", "import hostwell hostwell-february.csv --dates dmy")
    scene()
  })
}

// Takes back Cedar Yoga's latest `charged`, and returns the total that's owed again.
pub fn undone(service: Str = "") -> Text {
  output_of("charged 'Cedar Yoga' {service} --undo").cut('\n').0.cut_text(": ").1
    else panic("the first line has a total")
}

// Corrects two of ledger_with_marks's renewals, when the files have other clients in another order.
pub fn with_corrections(scene: fn()) {
  in_example(() => {
    write_file("ledger.json", ledger_with_marks)
    write_file(
      "clients.csv",
      """
        client,email
        Dune Books,dune@dunebooks.example
        Cedar Yoga,hello@cedaryoga.example
        Acme Bakery,ann@acmebakery.example
        Birch Dental,office@birchdental.example
        """,
    )
    write_file(
      "sites.csv",
      """
        site,client,needs
        acmebakery.example,Acme Bakery,acme-domain; studio-hosting
        shop.acmebakery.example,Acme Bakery,acme-domain; shop-plugin
        birchdental.example,Birch Dental,birch-domain
        cedaryoga.example,Cedar Yoga,cedar-domain; studio-hosting
        dunebooks.example,Dune Books,studio-hosting
        """,
    )
    expect on("2027-04-01", "cost studio-hosting 289.00") == """
      studio-hosting: corrected from 250.00 to 289.00, for 2027-01-20 to 2028-01-20
        Acme Bakery: 96.34
        Birch Dental: 96.33, charged back 83.33 on 2027-03-20
        Cedar Yoga: 96.33
      """
    expect on("2027-04-01", "cost panel-license 0 --to 2027-03-15") == """
      panel-license: corrected from 10.00 to 0.00, for 2027-02-15 to 2027-03-15
        Acme Bakery: 0.00
        Birch Dental: 0.00, charged back 3.33 on 2027-03-20
        Cedar Yoga: 0.00
      """
    scene()
  })
}
