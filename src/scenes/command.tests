// The tests in this folder run the real main on a simulated machine, with a file for each subject.
import server/scenarios
import /src/main

pub fn with_tool(scene: fn()) { scenarios.run(main.main, autostart: false, scene) }
