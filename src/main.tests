import server/scenarios { run_command }
import ./scene { token }

with scenarios

test "the server won't start if one caller has two roles" {
  settings = [
    "USER_TOKENS=ann:{token("ann")}",
    "APP_TOKENS={each("ann:{token("crm")}", "crm:{token("ann")}", "olga:{token("crm")}")}",
    "OPERATOR_TOKENS=olga:{token("olga")}",
  ]

  scenarios.run(main, autostart: false, settings: settings, () => {
    expect run_command("").exit_code == 2
  })
}
