import ./fixtures { Sign }
import ./inventory as inventory_files

const services_csv = """
  service,kind,provider,listed_as,paid_by,price,months
  a-domain,domain,Namely,a.example,me,10,12
  b-domain,domain,Namely,b.example,me,10,12
  a-hosting,hosting,Hostwell,a.example,me,10,12
  """

fn sample() -> Inventory {
  inventory_files.parse("client,email", services_csv, "site,client,needs")
}

fn read_csv(provider: Str, text: Str, layout: Layout = Layout {}) -> Export {
  read(sample(), provider, none, sheet.parse("x.csv", text), layout)
}

fn dates_in(export: Export) -> List<Text> {
  export.evidence.map(evidence => "{sample().services[evidence.service].name} {evidence.expires}")
}

test "a host's date for a domain's name isn't the domain's date" {
  text = "Domain,Expiry Date\nA.example,2028-01-01\n"
  expect dates_in(read_csv("hostwell", text)) == ["a-hosting 2028-01-01"]
  expect dates_in(read_csv("Namely", text)) == ["a-domain 2028-01-01"]
  expect read_csv("Other", text) fails Problem {
    message: "no service in services.csv has the provider Other",
  }
}

// Spellings that a looser match would confuse. Those with the same number are equal in lower case.
const spellings: List<(Text, Int)> = [
  ("straße", 1),
  ("STRAẞE", 1),
  ("strasse", 2),
  ("STRASSE", 2),
  ("ſtrasse", 3),
  ("οδός", 4),
  ("ΟΔΌΣ", 4),
  ("οδόσ", 5),
  ("ﬁsh", 6),
  ("fish", 7),
  ("FISH", 7),
  ("fısh", 8),
  ("café", 9),
  ("CAFÉ", 9),
  ("cafe\u{301}", 10),
  ("cafe", 11),
]

fn listing(names: [Text]) -> Inventory {
  var services = "service,kind,provider,listed_as,paid_by,price,months\n"
  for at, name in names { services.add("s{at},domain,P,{name},me,1,12\n") }
  inventory_files.parse("client,email", services, "site,client,needs")
}

test "a line is only evidence for a service whose name it has, in lower case" {
  (listed, its_number) = spellings[each(0..spellings.size)]
  (exported, number) = spellings[each(0..spellings.size)]
  rows = sheet.parse("x.csv", "domain,expires\n{exported},2028-01-01")
  found = read(listing([listed]), "P", none, rows, Layout {}).evidence
  if number == its_number {
    expect found.size == 1
    expect listing([listed, exported]) fails Problem { .. }
  } else {
    expect found.is_empty()
    both = read(listing([listed, exported]), "P", none, rows, Layout {}).evidence
    expect both.map(evidence => evidence.service) == [1]
  }
}

test "lines and services that don't match are reported" {
  export = read_csv("Namely", "domain\texpires\na.example\t2028-01-01\nz\u{1b}.example\tnever\n")
  expect dates_in(export) == ["a-domain 2028-01-01"]
  expect export.absent == ["b-domain"]
  expect export.unknown.size == 1
  expect not export.mismatches().has('\u{1b}')
}

test "a column is only chosen when there's no doubt" {
  text = "Product,Domain,Ends\nBasic,a.example,1/2/2028\n"
  expect read_csv("Namely", text) fails Problem {
    message: "x.csv: use --name-column to choose from product, domain, ends",
  }

  expect read_csv("Namely", text, Layout { name_column: "Site" }) fails Problem {
    message: "x.csv: there's no column called Site",
  }

  layout = Layout { name_column: "Domain", date_column: "ends", dates: :dmy }
  expect dates_in(read_csv("Namely", text, layout)) == ["a-domain 2028-02-01"]
}

test "a billing date isn't chosen over an expiry date with an unusual heading" {
  text = "Domain,Expire Date,Next Due Date\na.example,2027-01-30,2028-01-01\n"
  expect read_csv("Namely", text) fails Problem {
    message: "x.csv: use --date-column to choose from domain, expire_date, next_due_date",
  }
}

test "the expiry date is taken or asked for, whatever it's called and whatever is beside it" {
  expiry = each("Expire", "Expires", "Expiry", "Expiration", "Valid until", "Paid until")
  heading = each("", "Domain ", "Registry ") + expiry + each("", " Date", " (UTC)")
  billing = each("Renewal Date", "Next Due Date", "Last Invoice")
  text = if each(true, false) {
    "Domain,{heading},{billing}\na.example,2027-01-30,2028-01-01\n"
  } else {
    "Domain,{billing},{heading}\na.example,2028-01-01,2027-01-30\n"
  }

  export = read_csv("Namely", text) catch e {
    expect e.message.starts_with("x.csv: use --date-column")
    return
  }

  expect dates_in(export) == ["a-domain 2027-01-30"]
}

test "a repeated line has to agree with the first" {
  text = "domain,expires\na.example,2028-01-01\n"
  expect dates_in(read_csv("Namely", "{text}a.example,1 Jan 2028")) == ["a-domain 2028-01-01"]
  expect read_csv("Namely", "{text}a.example,2029-01-01") fails Problem {
    message: "x.csv: line 3: a.example is listed twice, and the lines disagree",
  }
}

// Ann pays for c, and `sign` is on its price alone.
fn prices_in(lines: Str, sign: Str = "") -> List<Money?> {
  services = """
    service,kind,provider,paid_by,price,months
    a,hosting,P,me,10,12
    b,hosting,P,me,20,12
    c,hosting,P,Ann,{sign}30,12
    """
  listed = inventory_files.parse("client,email\nAnn,ann@a.example", services, "site,client,needs")
  export = sheet.parse("x.csv", "name;expires;Unit Price\n{lines.replace("=", ";2028-01-01;")}")
  read(listed, "P", none, export, Layout { price_column: "unit price" }).evidence
    .map(evidence => evidence.price)
}

test "only the prices of her own services are read, and a blank is the listed price" {
  expect prices_in("a=$12.5\nb= \nc=ask us\nc=€1\nz=ask us", "$") == [12.50, 20.00, none]
  expect prices_in("a=0") == [0.00]
  expect prices_in("b=1\na={each("ask us", "12,50", "1.250", "-1", "$", "12 €")}") fails Problem {
    message: "x.csv: line 3: price must be like 12.50",
  }
}

test "an export's prices are in the currency of services.csv, and of each other" {
  expect prices_in("a=1\nb=€2", "€") == [1.00, 2.00]

  expect prices_in(each("a=1\nb=$2", "a=€1\nb=$2", "a=€1\na=$1"), "€") fails Problem {
    message: "x.csv: line 3: prices must be in one currency, and an earlier one is in €",
  }
}

// An export is read with no memory of the others, so only services.csv can keep them all alike.
test "an export is taken just if each price has her own sign or none" (
  own: Sign,
  signs: List<Sign>,
) {
  lines = signs.map(sign => "a={sign.written}5").join("\n")
  if signs.all(sign => sign == :no_sign or sign == own) {
    expect prices_in(lines, own.written).all(price => price == 5)
  } else {
    expect prices_in(lines, own.written) fails Problem { .. }
  }
}

test "two lines for a service have to agree on its price" {
  expect prices_in("a=$12.5\na=12.50", "$") == [12.50]
  expect prices_in(each("a=\na=10", "a=10\na=", "a=\na=")) == [10.00]
  expect prices_in(each("a=11\na=12", "a=\na=11", "a=11\na=")) fails Problem {
    message: "x.csv: line 3: a is listed twice, and the lines disagree",
  }
}
