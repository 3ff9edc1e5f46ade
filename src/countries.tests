import test_tabs
import server/scenarios { anonymous }
import ./account { joined }
import ./main { play }

test "a new server has no countries, and shows a visitor nothing" with scenarios, test_tabs {
  play(() => {
    expect joined("ann").open_tab("/").is_visible("No countries are listed yet.")
    expect anonymous().send(Server.countries.list()) fails e and e.kind is :signed_out
  })
}
