// Runs the desk in one task, and its jobs in others, with a queue in each direction.
import queue { Queue, Request, Response }
import tasks
import ./desk { Desk }
import ./jobs { Event, Job, Services }

shared port Jobs = Queue<Job> { handle }
shared port Events = Queue<Event> { handle }

fn job_queue(take request: Request<Job>) -> Response<Job> { Jobs.handle(request) }
fn event_queue(take request: Request<Event>) -> Response<Event> { Events.handle(request) }

// With `drains`, this returns once there's nothing left to do.
pub fn run(edit state: Desk, services: Services, max_conversations: Size, drains: Bool) {
  max_jobs = max_conversations + 1  // One more sends the acknowledgments.

  // The desk never has more jobs under way than these hold, so nobody waits to add to them.
  with Jobs = Queue<Job>.new(max_jobs), Events = Queue<Event>.new(max_jobs) {
    tasks.cancel_when(
      () => coordinate(edit state, drains),
      () => tasks.each_index(max_jobs, _ => perform_jobs(services)),
    )
  }
}

fn coordinate(edit state: Desk, drains: Bool) {
  while not (drains and state.is_idle) {
    for job in state.start_jobs() {
      if not queue.try_put(job_queue, job) { panic("there's room for every job") }
    }

    _ = tasks.limit_waits(
      state.next_wake() - Clock.monotonic(),
      () => queue.wait_for_item(event_queue),
    )
    for event in queue.drain(event_queue) { state.handle(event) }
  }
}

fn perform_jobs(services: Services) {
  while queue.pop(job_queue) is :ok(job) {
    if not queue.put(event_queue, jobs.perform(services, job)) { return }
  }
}
