import ./fixtures { Sign }

const clients = "client,email\nAnn,ann@a.example\nBob,bob@b.example\n"
const heading = "service,kind,provider,paid_by,price,months,needs\n"
const services = heading + "web,hosting,H,me,100,12,dns\ndns,domain,N,bob,9.50,12,\n"
const sites = "site,client,needs\na.example,Ann,web; DNS\n"

fn refusal(clients_csv: Str, services_csv: Str, sites_csv: Str) -> Text {
  _ = parse(clients_csv, services_csv, sites_csv) catch e { return e.message }
  "accepted"
}

fn service_refusal(row: Str) -> Text {
  refusal(clients, "{services}{row}\n", sites).trim_prefix("services.csv: line 4: ")
}

test "names are matched whatever their case, and may be used before they're listed" {
  inventory = parse(clients, services, sites)
  expect inventory.services.map(service => service.payer) == [:me, :client(1)]
  expect inventory.services[0].needs == [1]
  expect inventory.services[1].price == 9.50
  expect inventory.sites == [Site { name: "a.example", client: 0, needs: [0, 1] }]
  expect inventory.find_service(" Web") == 0
  expect inventory.find_service("mail") fails Problem { message: "mail isn't in services.csv" }
}

test "a spreadsheet's way of saving is accepted" {
  saved = "\u{feff}Client;EMail;Notes\r\n Ann ;ann@a.example;\r\n;;\r\nBob;bob@b.example;slow\r\n"
  expect parse(saved, services, sites).clients == parse(clients, services, sites).clients
}

test "a dependency under no heading, or a repeated one, isn't silently dropped" {
  unheaded = "site,client,needs,,\na.example,Ann,web,"
  expect refusal(clients, services, "{unheaded},") == "accepted"
  expect refusal(clients, services, unheaded + each("dns,", ",dns"))
    == "sites.csv: line 2: a column with no heading has something in it"
  expect refusal(clients, services, "site,client,needs,Needs\na.example,Ann,web,dns")
    == "sites.csv: two columns have the same name, on line 1"
}

test "a mistake in a service is refused with its line" {
  expect service_refusal("WEB,hosting,X,me,1,1,") == "WEB is listed twice"
  expect service_refusal("x,mail,H,me,1,1,") == "kind must be domain, hosting or license"
  expect service_refusal("x,license,H,Cy,1,1,") == "Cy isn't in clients.csv"
  expect service_refusal("x,license,H,,1,1,") == "paid_by is blank"
  expect service_refusal("x,license,H,me,-1,1,") == "price must be like 12.50"
  expect service_refusal("x,license,H,me,1,0,") == "months must be 1 or more"
  expect service_refusal("x,license,H,me,1,1,web;mail") == "mail isn't in services.csv"
  expect service_refusal("x;y,license,H,me,1,1,") == "a service's name can't have a semicolon"
}

test "prices are accepted just if they show at most one currency" (signs: List<Sign>) {
  var listed = copy heading
  for at, sign in signs { listed.add("s{at},license,H,me,{sign.written}5,1,\n") }

  currencies = Set.of(signs.filter(sign => sign != :no_sign))
  expect (refusal(clients, listed, "site,client,needs") == "accepted") == (currencies.size <= 1)
}

test "two services can't share a line of a provider's export" {
  twice = "service,kind,provider,listed_as,paid_by,price,months\n"
    + "web,hosting,H,a.example,me,1,1\ndns,license,h,A.example,me,1,1\n"
  expect refusal(clients, twice, sites)
    == "services.csv: line 3: h already has a service listed as A.example"
}

test "only a domain and one service of another kind can share a listed name" (kinds: List<Kind>) {
  var listed = "service,kind,provider,listed_as,paid_by,price,months\n"
  for at, kind in kinds { listed.add("s{at},{kind.name},H,a.example,me,1,1\n") }

  is_allowed = kinds.size <= 1 or (kinds.size == 2 and kinds.count(kind => kind == :domain) == 1)
  expect (refusal(clients, listed, "site,client,needs") == "accepted") == is_allowed
}

test "mistakes in the other files are refused" {
  expect refusal("", services, sites) == "clients.csv: there's no column called client"
  expect refusal(clients, services.replace("needs", "need"), sites)
    == "services.csv: unknown column need"
  expect refusal("{clients}Me,me@c.example\n", services, sites)
    == "clients.csv: line 4: a client can't be called me"
  expect refusal("{clients}Cy,\"c@c.example\nBcc: x\"\n", services, sites)
    == "clients.csv: line 4: email has a line break or a control character"
  expect refusal(clients, services, "{sites}A.example,Bob,\n")
    == "sites.csv: line 3: A.example is listed twice"
  expect refusal(clients, services, "{sites}b.example\n")
    == "sites.csv: a row has a different number of cells than the header, on line 3"
}
