// Ledgers that are written by hand. Each stands for a version, which is numbered as in saved/:
//   1. A share is marked with the day on which it was charged back.
//   2. A renewal keeps the reminders that it ended.
//   3. A mark has the number of its run of `charged`.
//   4. A share has charges in place of a mark.
//   5. A renewal has its plan, and says whether it was made free.
//   6. A reminder keeps the date of its draft. The program writes this layout today.
import server/scenarios { write_file }

// Version 2. Cedar Yoga's marks for 1.00, 2.00 and 4.00 have only their day, and 8.00 is still
// owed.
pub const ledger_with_no_runs = `
  {"tracks": {"cedar-domain": {"name": "cedar-domain", "expires": "2027-01-20", "renewals": [
    {"from": "2023-01-20", "to": "2024-01-20", "seen_on": "2024-01-01", "bill": {"cost": 1.00,
      "shares": [{"client": "Cedar Yoga", "amount": 1.00, "charged_on": "2027-01-07"}]}},
    {"from": "2024-01-20", "to": "2025-01-20", "seen_on": "2025-01-01", "bill": {"cost": 2.00,
      "shares": [{"client": "Cedar Yoga", "amount": 2.00, "charged_on": "2027-01-06"}]}},
    {"from": "2025-01-20", "to": "2026-01-20", "seen_on": "2026-01-01", "bill": {"cost": 4.00,
      "shares": [{"client": "Cedar Yoga", "amount": 4.00, "charged_on": "2027-01-07"}]}},
    {"from": "2026-01-20", "to": "2027-01-20", "seen_on": "2027-01-01", "bill": {"cost": 8.00,
      "shares": [{"client": "Cedar Yoga", "amount": 8.00}]}}]}}}
  `

// Version 3. Birch Dental's three shares were charged back in one run.
pub const ledger_with_marks = `
  {"tracks": {
    "studio-hosting": {"name": "studio-hosting", "expires": "2028-01-20", "renewals": [
      {"from": "2027-01-20", "to": "2028-01-20", "seen_on": "2027-01-21", "bill": {"cost": 250.0,
        "shares": [
          {"client": "Acme Bakery", "amount": 83.34},
          {"client": "Birch Dental", "amount": 83.33, "charged_on": "2027-03-20", "charge_run": 1},
          {"client": "Cedar Yoga", "amount": 83.33}]}}]},
    "panel-license": {"name": "panel-license", "expires": "2027-04-15", "renewals": [
      {"from": "2027-02-15", "to": "2027-03-15", "seen_on": "2027-02-16", "bill": {"cost": 10.0,
        "shares": [
          {"client": "Acme Bakery", "amount": 3.34},
          {"client": "Birch Dental", "amount": 3.33, "charged_on": "2027-03-20", "charge_run": 1},
          {"client": "Cedar Yoga", "amount": 3.33}]}},
      {"from": "2027-03-15", "to": "2027-04-15", "seen_on": "2027-03-16", "bill": {"cost": 10.0,
        "shares": [
          {"client": "Acme Bakery", "amount": 3.34},
          {"client": "Birch Dental", "amount": 3.33, "charged_on": "2027-03-20", "charge_run": 1},
          {"client": "Cedar Yoga", "amount": 3.33}]}}]}}}
  `

// Version 4. Saves panel-license's renewals between these dates. Those to `billed` dates cost
// 10.00.
pub fn write_old_renewals(dates: Str, billed: Str = "") {
  days = dates.words().list()
  var renewals = List<Text>()
  for at in 1..days.size {
    bill = if billed.contains(days[at]) { `, "bill": {"cost": 10.00, "shares": []}` } else { "" }
    span = "\"from\": \"{days[at - 1]}\", \"to\": \"{days[at]}\""
    renewals.push("\{{span}, \"seen_on\": \"2027-01-07\"{bill}}")
  }

  ledger =
    `{"tracks": {"panel-license": {"name": "panel-license", "expires": "END", "renewals": []}}}`
  write_file(
    "ledger.json",
    ledger.replace("END", days[days.size - 1]).replace("[]", "[{renewals.join(",")}]"),
  )
}

const ledger_with_one_share = `
  {"tracks": {"cedar-domain": {"name": "cedar-domain", "expires": "2028-01-20", "renewals": [
    {"from": "2027-01-20", "to": "2028-01-20", "seen_on": "2027-01-01", "bill": {"cost": 24.99,
      "shares": [{"stet_version": 2, "client": "Cedar Yoga", "amount": 24.99, "charges": []}]}}]}}}
  `

// Version 4. Cedar Yoga has one share, of 24.99, with these charges.
pub fn ledger_with_charges(charges: [Str]) -> Text {
  ledger_with_one_share.replace("[]", "[{charges.join(",")}]")
}

// A charge for `ledger_with_charges`.
pub const part_charged = `{"amount": 16.50, "on": "2027-03-20", "run": 1}`

// Version 4. Acme Bakery and Birch Dental were overcharged for old-server.
pub const ledger_with_old_server = `
  {"tracks": {
    "acme-hosting": {"name": "acme-hosting", "expires": "2028-01-20", "renewals": [
      {"from": "2027-01-20", "to": "2028-01-20", "seen_on": "2027-03-01", "bill": {"cost": 120.0,
        "shares": [{"stet_version": 2, "client": "Acme Bakery", "amount": 120.0}]}}]},
    "panel-license": {"name": "panel-license", "expires": "2027-03-15", "renewals": [
      {"from": "2027-01-15", "to": "2027-02-15", "seen_on": "2027-03-01", "bill": {"cost": 10.0,
        "shares": [{"stet_version": 2, "client": "Acme Bakery", "amount": 10.0}]}},
      {"from": "2027-02-15", "to": "2027-03-15", "seen_on": "2027-03-01", "bill": {"cost": 10.0,
        "shares": [{"stet_version": 2, "client": "Acme Bakery", "amount": 10.0}]}}]},
    "old-server": {"name": "old-server", "expires": "2027-11-01", "renewals": [
      {"from": "2026-11-01", "to": "2027-11-01", "seen_on": "2027-03-01", "bill": {"cost": 20.0,
        "shares": [
          {"stet_version": 2, "client": "Acme Bakery", "amount": 10.0,
            "charges": [{"amount": 30.0, "on": "2027-03-01", "run": 1}]},
          {"stet_version": 2, "client": "Birch Dental", "amount": 10.0,
            "charges": [{"amount": 30.0, "on": "2027-03-01", "run": 1}]}]}}]},
    "cedar-domain": {"name": "cedar-domain", "expires": "2028-02-10", "renewals": [
      {"from": "2027-02-10", "to": "2028-02-10", "seen_on": "2027-03-01", "bill": {"cost": 16.5,
        "shares": [{"stet_version": 2, "client": "Cedar Yoga", "amount": 16.5}]}}]},
    "birch-domain": {"name": "birch-domain", "expires": "2028-01-12", "renewals": [
      {"from": "2027-01-12", "to": "2028-01-12", "seen_on": "2027-03-01", "bill": {"cost": 14.0,
        "shares": [{"stet_version": 2, "client": "Birch Dental", "amount": 14.0}]}}]}}}
  `

// Version 5. Saves birch-domain's Notice in the field `stage`.
pub fn write_old_notice(stage: Str, day: Str, answered_on: Text? = none) {
  ledger = `
    {"tracks": {"birch-domain": {"name": "birch-domain", "expires": "2027-02-05", "renewals": [],
      "chase": {"payer": "birch dental", "answer": null,
        "STAGE": {"level": "notice", "on": "DAY", "is_answered": false}}}}}
    `
  answer = answered_on.map(date => `{"on": "DAY"}`.replace("DAY", date)) else "null"
  write_file(
    "ledger.json",
    ledger.replace("STAGE", stage).replace("DAY", day).replace("null", answer),
  )
}

// Version 5, after version 4 saved the first renewal. Cedar Yoga paid for both.
pub const ledger_with_clients_part = `
  {"tracks": {"cedar-domain": {"name": "cedar-domain", "expires": "2027-08-02", "renewals": [
    {"from": "2027-01-01", "to": "2027-08-01", "seen_on": "2026-12-30", "is_waived": false},
    {"from": "2027-08-01", "to": "2027-08-02", "seen_on": "2027-07-30",
      "plan": {"months": 12, "is_mine": false}, "is_waived": false}]}}}
  `

// Version 6, edited by hand so that the two dates of birch-domain's draft differ.
pub const ledger_with_held_draft = `
  {"tracks": {"birch-domain": {"name": "birch-domain", "expires": "2027-02-05", "renewals": [],
    "chase": {"stet_version": 2, "payer": "birch dental",
      "drafted": {"level": "notice", "drafted_on": "2027-01-06", "on": "2027-01-08"}}}}}
  `
