// Runs the real main on a simulated network, disk and clock, for the tests in scenarios/.
import server/scenarios

pub const token = "a-token-for-the-adviser"

pub fn with_server(scenario: fn()) {
  scenarios.run(
    main,
    settings: [
      "--gateways",
      "127.0.0.1:8091",
      "--advisers",
      "127.0.0.1:8090",
      "ADVISER_TOKEN={token}",
    ],
    scenario,
  )
}
