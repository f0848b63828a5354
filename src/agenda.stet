// Says which key is due next. Each key has one time at most.
import sorted { SortedSet }

pub type Agenda<K: Key + Ordered + Copy> {
  times: Map<K, MonotonicTime> = Map(),
  in_order: SortedSet<(MonotonicTime, K)> = SortedSet.new(),
}

pub fn Agenda.new<K: Key + Ordered + Copy>() -> Agenda<K> { Agenda {} }

// Makes the key due at `time`, unless it's due sooner already.
pub fn Agenda.add(edit self, take key: K, time: MonotonicTime) {
  if @times.get(key) is some(before) {
    if before <= time { return }
    _ = @in_order.remove((before, key))
  }

  @times[key] = time
  _ = @in_order.add((time, key))
}

pub fn Agenda.next_time(self) -> MonotonicTime? { (try @in_order.first()).0 }

pub fn Agenda.pop_due(edit self, now: MonotonicTime) -> K? {
  if (try @next_time()) > now { return none }
  (_, key) = try @in_order.pop_first()
  @times.swap_remove(key)
  key
}

test "keys come out once each, at their earliest times" {
  start = MonotonicTime.distant_past()
  var agenda = Agenda<Int>.new()
  agenda.add(1, start + 9s)
  agenda.add(2, start + 2s)
  agenda.add(1, start + 1s)
  agenda.add(2, start + 9s)
  expect agenda.pop_due(start) is none and agenda.next_time() == start + 1s
  expect agenda.pop_due(start + 2s) == 1
  expect agenda.pop_due(start + 2s) == 2
  expect agenda.next_time() is none
}
