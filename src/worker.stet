// Runs the desk in one task, and its jobs in others, with a queue in each direction.
import queue { Queue, Request, Response }
import tasks
import ./desk { Desk }
import ./jobs { Event, Job, Services }

shared port Jobs = Queue<Job> { handle }
shared port Events = Queue<Event> { handle }

fn job_queue(take request: Request<Job>) -> Response<Job> { Jobs.handle(request) }
fn event_queue(take request: Request<Event>) -> Response<Event> { Events.handle(request) }

// Runs until it's canceled, or with `drains`, until there's nothing left to do. After a cancel it
// finishes the jobs that are under way, since an acknowledgment that's cut off may be lost.
pub fn run(edit state: Desk, services: Services, max_conversations: Size, drains: Bool) {
  max_jobs = max_conversations + 1  // One more sends the acknowledgments.

  // These have room for every job that's under way, and for the stop, so nobody waits to add.
  with Jobs = Queue<Job>.new(max_jobs), Events = Queue<Event>.new(max_jobs + 1) {
    tasks.cancel_when(
      () => tasks.uncanceled(
        forever,
        () => tasks.cancel_when(
          () => coordinate(edit state, drains),
          () => tasks.each_index(max_jobs, _ => perform_jobs(services)),
        ),
      ),
      report_cancel,
    )
  }
}

fn report_cancel() {
  _ = tasks.sleep(forever)
  if not queue.try_put(event_queue, :stop) { panic("there's room for the stop") }
}

fn coordinate(edit state: Desk, drains: Bool) {
  while not state.is_done(drains) {
    for job in state.start_jobs() {
      if not queue.try_put(job_queue, job) { panic("there's room for every job") }
    }

    _ = tasks.limit_waits(
      state.next_wake() - Clock.monotonic(),
      () => queue.wait_for_item(event_queue),
    )
    for event in queue.drain(event_queue) { state.handle(event) }
  }
}

fn perform_jobs(services: Services) {
  while queue.pop(job_queue) is :ok(job) {
    if not queue.put(event_queue, jobs.perform(services, job)) { return }
  }
}
