// Carries out requests on the State, and words their replies. Nothing here waits.
import ./protocol { Command }
import ./state { State }

pub fn run(edit state: State, command: Command) -> Text {
  match command {
    :open(batch, allowance, queue) => {
      state.open_batch(batch, allowance, queue)
      "OK"
    }
  }
}
