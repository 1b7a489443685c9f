import test_tabs { open_tab }
import server/scenarios
import ./account { joined }
import ./main { play }

with scenarios, test_tabs

test "a visitor is asked to sign in, and a new trainee finds no cases" {
  play(() => {
    visitor = open_tab("/")
    expect visitor.is_visible("Sign in") and not visitor.is_visible("Create an account")
    expect joined("ann").open_tab("/").is_visible("There are no cases yet.")
  })
}
