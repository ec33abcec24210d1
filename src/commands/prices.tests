// How amounts are written, their currency, and an export's prices.
import server/scenarios { CommandResult, read_file, run_command, write_file }
import ./helpers { edit_services, in_example, on, output_of, refused, with_hosting_renewed }

test "1.250 isn't taken for 1.25" with scenarios {
  in_example(() => {
    _ = output_of("record cedar-domain 2027-08-15")
    expect run_command("record cedar-domain 2028-08-15 --paid 1.250").exit_code == 2

    edit_services("16.50", "€1.250")
    expect run_command("record cedar-domain 2028-08-15")
      == refused("services.csv: line 4: price must be like 12.50")
  })
}

type Thousands = Int where 1 <= it <= 999
type Units = Int where 0 <= it <= 999

test "an amount with its thousands set apart is refused, wherever it's typed" (
  thousands: Thousands,
  units: Units,
  has_cents: Bool,
) with scenarios {
  in_example(() => {
    _ = output_of("record cedar-domain 2027-08-15")
    for (separator, cents) in [(".", ",50"), (",", ".50"), (" ", ".50")] {
      written = "{thousands}{separator}{units.zero_pad(3)}{if has_cents { cents } else { "" }}"
      expect run_command("record cedar-domain 2028-08-15 --paid '{written}'").exit_code == 2

      edit_services("16.50", "\"{written}\"")
      expect run_command("status") == refused("services.csv: line 4: price must be like 12.50")
      edit_services("\"{written}\"", "16.50")
    }
  })
}

test "dollars aren't added to euros" with scenarios {
  in_example(() => {
    edit_services("16.50", "$16.50")
    edit_services("250.00", "€250.00")
    expect run_command("import hostwell hostwell-january.csv --dates dmy")
      == refused("services.csv: line 5: prices must be in one currency, and an earlier one is in $")
  })
}

test "one export's euros aren't added to another's dollars" with scenarios {
  in_example(() => {
    _ = on("2027-01-07", "record cedar-domain 2027-08-15")
    _ = on("2027-01-07", "record studio-hosting 2027-01-20")
    saved = read_file("ledger.json")
    write_file("a.csv", "Domain,Expires,Price\ncedaryoga.example,2028-08-15,€20.00\n")
    write_file("b.csv", "Product,Expires,Price\nVPS 2,2028-01-20,$300.00\n")
    euros = "--today 2027-01-07 import namely a.csv --price-column Price"
    dollars = "--today 2027-01-07 import hostwell b.csv --price-column Price"
    advice = "so put your own currency sign on a price in services.csv"
    expect run_command(euros) == refused("a.csv: line 2: this price is in €, {advice}")
    expect run_command(dollars) == refused("b.csv: line 2: this price is in $, {advice}")
    expect read_file("ledger.json") == saved

    edit_services("79.00", "€79.00")
    expect run_command(euros).exit_code == 0
    expect run_command(dollars)
      == refused("b.csv: line 2: prices must be in one currency, and an earlier one is in €")
    expect output_of("statement 'Cedar Yoga'").ends_with("Total due: 20.00")
  })
}

// Runs an import of these lines, after Hostwell's January export.
fn import_prices(lines: Str) -> CommandResult {
  _ = on("2027-01-06", "import hostwell hostwell-january.csv --dates dmy")
  write_file("e.csv", "Product;Next Due Date;Price\n{lines}\n")
  run_command("--today 2027-02-16 import hostwell e.csv --dates dmy --price-column Price")
}

test "an export's price is for one term, and for that renewal alone" with scenarios {
  in_example(() => {
    lines = "VPS 2;20/01/2028;\nControl panel;15/04/2027;$12.50\nBackups;15/04/2027;{each("ask us", "€3.00")}"
    expect import_prices(lines).stderr.contains("services.csv")

    edit_services("16.50", "$16.50")
    expect import_prices(lines).stdout == """
      studio-hosting: renewed from 2027-01-20 to 2028-01-20, for 250.00
        Acme Bakery: 83.34
        Birch Dental: 83.33
        Cedar Yoga: 83.33
      panel-license: renewed from 2027-02-15 to 2027-04-15, for 25.00
        Acme Bakery: 8.34
        Birch Dental: 8.33
        Cedar Yoga: 8.33
      Backups: skipped, as services.csv doesn't list it

      """
    expect on("2027-04-16", "record panel-license 2027-05-15").contains(", for 10.00\n")
  })
}

test "a price on a line that renews nothing changes no cost" with scenarios {
  with_hosting_renewed(() => {
    saved = read_file("ledger.json")
    expect import_prices("VPS 2;20/01/2028;289.00\nControl panel;15/02/2027;12").exit_code == 0
    expect read_file("ledger.json") == saved
  })
}

test "nothing is taken from an export with a bad price, or with no such column" with scenarios {
  in_example(() => {
    date = each("15/04/2027", "15/02/2027", "31/12/9999")
    expect import_prices("VPS 2;20/01/2028;289.00\nControl panel;{date};ask us")
      == refused("e.csv: line 3: price must be like 12.50")
    expect run_command("import hostwell e.csv --dates dmy --price-column Cost")
      == refused("e.csv: there's no column called Cost")
    expect output_of("history studio-hosting") == "studio-hosting expires 2027-01-20."
  })
}
