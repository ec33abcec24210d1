import ./inventory as inventory_files

type Node = Int where 0 <= it < 6

fn needs_of(node: Int, pairs: [(Node, Node)]) -> Text {
  pairs.filter(pair => pair.0 == node).map(pair => "s{pair.1}").join(";")
}

// Each pair says that a service, or a site, needs a service.
test "the sites that go down are those that a spreading outage reaches" (
  service_needs: List<(Node, Node)>,
  site_needs: List<(Node, Node)>,
  lapsed: Node,
) {
  var services = "service,kind,provider,paid_by,price,months,needs\n", sites = "site,client,needs\n"
  for node in 0..6 {
    services.add("s{node},hosting,H,me,1,1,{needs_of(node, service_needs)}\n")
    sites.add("site{node},Ann,{needs_of(node, site_needs)}\n")
  }

  var is_down = [false; 6]
  is_down[lapsed] = true
  for _ in 0..6 {
    for (service, needed) in service_needs {
      if is_down[needed] { is_down[service] = true }
    }
  }

  var expected = List<Text>()
  for site in 0..6 {
    if site_needs.any(pair => pair.0 == site and is_down[pair.1]) { expected.push("site{site}") }
  }

  inventory = inventory_files.parse("client,email\nAnn,a@a.example\n", services, sites)
  expect Dependents.new(inventory).sites_down(inventory, lapsed).map(site => site.name) == expected
}
