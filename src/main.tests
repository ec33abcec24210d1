// The reports, and mistakes on the command line. commands/ has the tests of the other commands.
import server/scenarios { run_command, write_file }
import ./commands/helpers { in_example, on, output_of, refused }

test "impact follows a chain of services" with scenarios {
  in_example(() => {
    expect output_of("impact panel-license") == """
      A lapse of panel-license would take down 4 sites.
        acmebakery.example (Acme Bakery)
        shop.acmebakery.example (Acme Bakery)
        birchdental.example (Birch Dental)
        cedaryoga.example (Cedar Yoga)
      Services that depend on it: studio-hosting, shop-plugin
      """
    expect output_of("impact studio-hosting") == """
      A lapse of studio-hosting would take down 4 sites.
        acmebakery.example (Acme Bakery)
        shop.acmebakery.example (Acme Bakery)
        birchdental.example (Birch Dental)
        cedaryoga.example (Cedar Yoga)
      Services that depend on it: shop-plugin
      """
    expect output_of("impact shop-plugin") == """
      A lapse of shop-plugin would take down 1 site.
        shop.acmebakery.example (Acme Bakery)
      """
  })
}

test "mistakes are reported" with scenarios {
  in_example(() => {
    expect run_command("impact mail") == refused("mail isn't in services.csv")
    expect run_command("--dir none impact x")
      == refused(`"none/clients.csv": no such file or folder`)
    expect run_command("nonsense").exit_code == 2

    write_file("sites.csv", "site,client,needs\nx,Dot,\n")
    expect run_command("impact x") == refused("sites.csv: line 2: Dot isn't in clients.csv")
  })
}

test "status puts unknown dates first, and then the soonest" with scenarios {
  in_example(() => {
    _ = output_of("record acme-domain 2027-06-01")
    _ = output_of("record studio-hosting 2027-01-04")
    expect on("2027-01-06", "status") == """
      SERVICE         KIND     PAID BY       EXPIRES     DAYS  SITES  LAST REMINDER
      birch-domain    domain   Birch Dental  unknown               1
      cedar-domain    domain   me            unknown               1
      panel-license   license  me            unknown               4
      shop-plugin     license  Acme Bakery   unknown               1
      studio-hosting  hosting  me            2027-01-04    -2      4
      acme-domain     domain   Acme Bakery   2027-06-01   146      2
      """
  })
}
