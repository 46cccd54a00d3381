// These tests run the real server on a simulated network, disk and clock.
import server/scenarios
import ./model
import ./testing

pub fn with_server(scene: fn()) { scenarios.run(main, settings: testing.settings, scene) }

test "the server agrees with a plain model" (rounds: model.Rounds, fee: model.SmallFee)
    with scenarios {
  set_time_limit(5m)
  with_server(() => model.compare(rounds, fee))
}

test "the server agrees with the plain model over 150 turns" with scenarios {
  set_time_limit(2m)
  with_server(() => model.compare(model.many_rounds(150), 29))
}
