// The background task that judges devices. Each verdict compares one device with all the others, so
// in a crowd the connections would stall if they all did that for themselves.
import shared_state
import tasks
import ./relay { Shared, judging_due }

pub fn run() {
  tasks.workers(
    max_tasks: 1,
    () => judging_due.wait_for_item(
      () => shared_state.change(Shared, (relay, _) => relay.next_to_judge())
    ),
    id => {
      shared_state.change(Shared, (relay, tx) => relay.judge(edit tx, id))
      _ = tasks.sleep(0s)  // Let the open pipes move before the next verdict.
    },
  )
}
