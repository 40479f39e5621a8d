// Starts the real main on a simulated network, disk and clock. The tests that do so are in scenes/,
// which has a file for each subject.
import tasks
import server/scenarios
import ./condition
import ./notice { Passage }
import ./scenes/client { token }
import ./turns

const small_allowance = 20_000             // A hard question soon uses this up.
pub const default_allowance: Size? = none  // The broker is given no --allowance.

// What goes wrong 10 s after the start. Work takes no time in a scene, and memory never runs out,
// so no client could cause either.
pub type Trouble =
  | busy(turns.Queue)  // Every place is taken for a minute, as by other clients' slow requests.
  | lost_notices  // The passage "lost" is saved with no notices, as by a request that's killed.

// Starts the broker on empty data, and plays a scene against it.
pub fn with_server(
  allowance: Size? = small_allowance,
  has_engineer: Bool = true,
  trouble: Trouble? = none,
  scene: fn(),
) {
  var words: List<Text> = ["--listen", "127.0.0.1:8090"]
  if allowance is some(steps) { words += ["--allowance", "{steps}"] }
  if has_engineer { words.push("ENGINEERS=eve:{token}") }

  settings = words.map(word => word[..])
  if trouble is some(planned) {
    scenarios.run(() => main_with(planned), settings: settings, scene)
  } else {
    scenarios.run(main, settings: settings, scene)
  }
}

fn main_with(trouble: Trouble) -> u8 {
  {
    setup = read_setup()
    with saved_state.Store = setup.open_data() {
      tasks.cancel_when(() => setup.load_and_serve(), () => trouble.cause())
    }
  } catch _ {
    return 1
  }

  0
}

fn Trouble.cause(self) {
  _ = tasks.sleep(10s)
  match self {
    :busy(queue) =>
      tasks.each_index(queue.places, _ => turns.run(queue, () => _ = tasks.sleep(1m)) catch _ {})
    :lost_notices => {
      passage = Passage("lost", condition.parse("tank"), "")
      _ = storage.change_shelf(shelf => shelf.put(passage))
    }
  }

  _ = tasks.sleep(forever)  // Returning would stop the broker.
}
