// Calls that race each other. Make each with `member.new_call(Server.FILE.NAME(…))`.
//
// The store makes one change at a time, so a race comes down to the order that its calls arrive in.
import tasks
import server/scenarios { Call, wait }

// Sends each call after its delay, or all at once if there are no delays. Returns their statuses.
pub fn race(calls: [Call], delays: [Duration] = []) -> List<Int> {
  tasks.map_index(calls.size, i => {
    if not delays.is_empty() { wait(delays[i]) }
    Int(calls[i].send().status())
  })
}

// The test is run with both gaps. After the first, the last call is still being saved, and after
// the second it has been.
pub fn each_gap() -> Duration { each(1ms, 50ms) }

// The test is run with every order of that many calls. Returns each call's place, from 0.
pub fn each_order(count: Int) -> List<Int> {
  var left = List.filled_by(count, i => Int(i)), order = List<Int>()
  while not left.is_empty() { order.push(left.remove(each(0..left.size))) }
  order
}
