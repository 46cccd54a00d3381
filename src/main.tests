// These tests run the real server on a simulated network, disk and clock.
import server/scenarios
import ./testing

pub fn with_server(scene: fn()) { scenarios.run(main, settings: testing.settings, scene) }
