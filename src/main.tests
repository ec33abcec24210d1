// These tests run the real main on a simulated machine, in a copy of example/.
import server/scenarios { CommandResult, run_command, write_file }

const clients_csv: [u8] = embed "../example/clients.csv"
const services_csv: [u8] = embed "../example/services.csv"
const sites_csv: [u8] = embed "../example/sites.csv"

fn in_example(scene: fn()) {
  files: [(Str, [u8])] = [
    ("clients.csv", clients_csv),
    ("services.csv", services_csv),
    ("sites.csv", sites_csv),
  ]
  scenarios.run(main, autostart: false, files: files, scene)
}

// Runs a command that has to succeed, and returns what it printed, less the last line break.
fn output_of(arguments: Str) -> Text {
  result = run_command(arguments)
  expect (result.exit_code, result.stderr) == (0, "")
  result.stdout.trim_suffix("\n")
}

fn refused(message: Str) -> CommandResult {
  CommandResult { exit_code: 1, stderr: "renewals: {message}\n" }
}

test "impact follows a chain of services" with scenarios {
  in_example(() => {
    expect output_of("impact panel-license") == """
      A lapse of panel-license would take down 4 sites.
        acmebakery.example (Acme Bakery)
        shop.acmebakery.example (Acme Bakery)
        birchdental.example (Birch Dental)
        cedaryoga.example (Cedar Yoga)
      Services that depend on it: studio-hosting, shop-plugin
      """
    expect output_of("impact shop-plugin") == """
      A lapse of shop-plugin would take down 1 site.
        shop.acmebakery.example (Acme Bakery)
      """
  })
}

test "mistakes are reported" with scenarios {
  in_example(() => {
    expect run_command("impact mail") == refused("mail isn't in services.csv")
    expect run_command("--dir none impact x")
      == refused(`"none/clients.csv": no such file or folder`)
    expect run_command("nonsense").exit_code == 2

    write_file("sites.csv", "site,client,needs\nx,Dot,\n")
    expect run_command("impact x") == refused("sites.csv: line 2: Dot isn't in clients.csv")
  })
}
