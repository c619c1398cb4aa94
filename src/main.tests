// The ways to run the real main on a simulated network, disk and clock. The tests that use them are
// in scenes/, with a file for each subject.
import tasks
import server/scenarios { kill, start }
import ./helpers/deck { deck }

with scenarios

const settings: List<Str> = ["--listen", "127.0.0.1:8090", "--mesh", "bridge.msh"]
const command_line = settings.join(" ")

pub fn with_server(file: [u8], scenario: fn()) {
  scenarios.run(main, settings: settings, files: [("bridge.msh", file)], scenario)
}

pub fn restart() {
  kill()
  start([])
}

pub fn restart_with(file: Str) {
  scenarios.write_file("bridge.msh", file)
  restart()
}

// The server has to exit at once, print nothing, and log this reason.
pub fn expect_no_start(file: [u8], reason: Str, arguments: Str = command_line, exit_code: Int = 1) {
  scenarios.run(main, autostart: false, files: [("bridge.msh", file)], () => {
    command = scenarios.start_command(arguments)
    expect command.wait_for_exit(1s) == exit_code and command.stdout() == ""
    expect command.stderr().contains(reason)
  })
}

// Other callers' work, which holds `count` of the planner's slots for this key.
pub data SlowWork { key: Text, count: Int, time: Duration }

// Work takes no time in a scene, so tasks that sleep in the planner's slots stand in for it. They
// can't reach main's slots, so this serves the deck itself.
pub fn with_slow_work(slow: [SlowWork], scenario: fn()) {
  scenarios.run(
    () => serve_beside(slow),
    settings: settings,
    files: [("bridge.msh", deck)],
    scenario,
  )
}

fn serve_beside(slow: [SlowWork]) -> u8 {
  address = cli.read<Options>("mesh-server").listen
  catalog = Catalog(gmsh.load("bridge.msh") catch _ { panic("the deck is a mesh") })
  tasks.cancel_when(
    () => serve(address, catalog),
    () => {
      _ = tasks.map(slow, work => tasks.map_index(work.count, _ => {
        slots.run_when_free(work.key, () => work.count, 1s, () => tasks.sleep(work.time))
      }))

      _ = tasks.sleep(forever)
    },
  )
  0
}
