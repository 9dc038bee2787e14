// Runs the real main for the tests in scenes/, which has a file for each subject.
import server/scenarios { checkpoint, send_sigterm }
import ./samples { conveyor_json }

with scenarios

// Starts the server on a simulated network, disk and clock, and runs a scene against it.
pub fn with_declaration(declaration: [u8], scene: fn()) {
  scenarios.run(
    main,
    settings: ["--listen", "127.0.0.1:8090", "--constraints", "declared.json"],
    files: [("declared.json", declaration)],
    scene,
  )
}

pub fn with_server(scene: fn()) { with_declaration(conveyor_json, scene) }

// The scene starts the server itself.
pub fn with_no_server(scene: fn()) {
  scenarios.run(main, autostart: false, files: [("conveyor.json", conveyor_json)], scene)
}

test "a shutdown is prompt" {
  with_server(() => {
    since = checkpoint()
    send_sigterm()
    expect since.exit_codes() == [0] and checkpoint().at - since.at < 1000
  })
}
