// What `statement` says, and when it refuses.
import server/scenarios { run_command, write_file }
import ./helpers { edit_services, in_example, on, output_of, refused, with_corrections }
import ./ledgers { ledger_with_old_server }

test "a statement has the client's lines of owed, under their listed name" with scenarios {
  with_corrections(() => {
    write_file("clients.csv", "client,email\nBIRCH dental,new@birchdental.example\n")
    write_file("sites.csv", "site,client,needs\n")
    write_file("services.csv", "service,kind,provider,paid_by,price,months\n")
    expect output_of("statement 'birch DENTAL'") == """
      To: new@birchdental.example
      Subject: Renewals that I paid for you

      Hello BIRCH dental,

      * studio-hosting, 2027-01-20 to 2028-01-20: 13.00 (1/3 of 289.00, less 83.33 charged)
      * panel-license, 2027-02-15 to 2027-03-15: -3.33 (1/3 of 0.00, less 3.33 charged)

      Total due: 9.67
      """
    expect run_command("statement 'Cedar Yoga'") == refused("Cedar Yoga isn't in clients.csv")
  })
}

test "a statement is refused if owed has no line for the client" with scenarios {
  with_corrections(() => {
    _ = output_of("charged 'Acme Bakery'")
    client = each("Acme Bakery", "Dune Books")
    expect run_command("statement '{client}'") == refused("{client} owes nothing")
  })
}

test "a statement names the client's own sites, by the files as they are now" with scenarios {
  with_corrections(() => {
    // Cedar Yoga and Dune Books are on this hosting too, and Birch Dental has left it.
    expect output_of("statement 'Acme Bakery'").ends_with("""
      * studio-hosting, 2027-01-20 to 2028-01-20: 96.34 (1/3 of 289.00)
        Needed by: acmebakery.example, shop.acmebakery.example
      * panel-license, 2027-03-15 to 2027-04-15: 3.34 (1/3 of 10.00)
        Needed by: acmebakery.example, shop.acmebakery.example

      Total due: 99.68
      """)
    expect not output_of("statement 'Birch Dental'").contains("Needed by")
  })
}

// No site needs old-server any more, and Acme Bakery and Birch Dental were overcharged for it.
fn with_old_server(scene: fn()) {
  in_example(() => {
    write_file(
      "services.csv",
      """
        service,kind,provider,paid_by,price,months,needs
        cedar-domain,domain,Namely,me,16.50,12,
        birch-domain,domain,Namely,Birch Dental,14.00,12,
        acme-hosting,hosting,Hostwell,me,120.00,12,panel-license
        panel-license,license,Hostwell,me,10.00,1,
        shop-plugin,license,Cartworks,Acme Bakery,79.00,12,acme-hosting
        old-server,hosting,Oldhost,me,60.00,12,
        """,
    )
    write_file(
      "sites.csv",
      """
        site,client,needs
        shop.acmebakery.example,Acme Bakery,shop-plugin
        acmebakery.example,Acme Bakery,acme-hosting
        birchdental.example,Birch Dental,birch-domain
        cedaryoga.example,Cedar Yoga,cedar-domain
        """,
    )
    write_file("ledger.json", ledger_with_old_server)
    scene()
  })
}

test "a statement ends with what's due, or with a credit" with scenarios {
  with_old_server(() => {
    expect output_of("statement 'cedar yoga'") == """
      To: hello@cedaryoga.example
      Subject: Renewals that I paid for you

      Hello Cedar Yoga,

      * cedar-domain, 2027-02-10 to 2028-02-10: 16.50
        Needed by: cedaryoga.example

      Total due: 16.50
      """
    expect output_of("statement 'Birch Dental'") == """
      To: office@birchdental.example
      Subject: Renewals that I paid for you

      Hello Birch Dental,

      * old-server, 2026-11-01 to 2027-11-01: -20.00 (1/2 of 20.00, less 30.00 charged)
      * birch-domain, 2027-01-12 to 2028-01-12: 14.00
        Needed by: birchdental.example

      Total credit: 6.00
      """
  })
}

test "a statement has what charged then settles" with scenarios {
  with_old_server(() => {
    expect output_of("statement 'Acme Bakery'") == """
      To: ann@acmebakery.example
      Subject: Renewals that I paid for you

      Hello Acme Bakery,

      * acme-hosting, 2027-01-20 to 2028-01-20: 120.00
        Needed by: shop.acmebakery.example, acmebakery.example
      * panel-license, 2027-01-15 to 2027-02-15: 10.00
        Needed by: shop.acmebakery.example, acmebakery.example
      * panel-license, 2027-02-15 to 2027-03-15: 10.00
        Needed by: shop.acmebakery.example, acmebakery.example
      * old-server, 2026-11-01 to 2027-11-01: -20.00 (1/2 of 20.00, less 30.00 charged)

      Total due: 120.00
      """
    expect on("2027-03-02", "charged 'Acme Bakery'") == """
      Charged back to Acme Bakery: 120.00
        acme-hosting   2027-01-20 to 2028-01-20  120.00
        panel-license  2027-01-15 to 2027-02-15   10.00
        panel-license  2027-02-15 to 2027-03-15   10.00
        old-server     2026-11-01 to 2027-11-01  -20.00  1/2 of 20.00, less 30.00 charged
      """
    expect run_command("statement 'Acme Bakery'") == refused("Acme Bakery owes nothing")
  })
}

test "a statement keeps services that are no longer listed, and may total 0.00" with scenarios {
  with_old_server(() => {
    _ = output_of("cost old-server 32")
    edit_services("birch-domain,domain,Namely,Birch Dental,14.00,12,\n", "")
    edit_services("\nold-server,hosting,Oldhost,me,60.00,12,", "")
    write_file("sites.csv", "site,client,needs\nbirchdental.example,Birch Dental,\n")
    expect output_of("statement 'Birch Dental'") == """
      To: office@birchdental.example
      Subject: Renewals that I paid for you

      Hello Birch Dental,

      * old-server, 2026-11-01 to 2027-11-01: -14.00 (1/2 of 32.00, less 30.00 charged)
      * birch-domain, 2027-01-12 to 2028-01-12: 14.00

      Total due: 0.00
      """
  })
}
