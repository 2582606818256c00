// The background task that ends a kept pipe when a device has been away too long. Such a device has
// no task of its own to keep the time.
import shared_state
import tasks
import ./relay { Shared, device_dropped }

pub fn run() {
  tasks.workers(
    max_tasks: 1,
    wait_for_deadline,
    now => shared_state.change(Shared, (relay, tx) => relay.end_overdue_pipe(edit tx, now)),
  )
}

fn wait_for_deadline() -> tasks.Next<MonotonicTime> {
  while not tasks.is_canceled() {
    (deadline, now) = (next_deadline(), Clock.monotonic())
    if deadline is some(due) and now >= due { return :ok(now) }
    timeout = if deadline is some(due) { due - now } else { forever }
    _ = device_dropped.wait_until(timeout, () => next_deadline() != deadline)
  }

  :done
}

fn next_deadline() -> MonotonicTime? { shared_state.read(Shared, relay => relay.next_deadline()) }
