// Shares the memory limit between the store and the requests.
import runtime
import serving
import tasks
import server/config

// From this limit up, a full store leaves room for the largest request.
const ample_limit = 128 << 20
const reserve = 18 << 20

// What a connection may hold besides a report's body: its buffers, and the crash that it's saving.
const connection_size = 128 << 10

// The runtime stops large requests once 75% of the limit is in use, and the library would let the
// store take 70%. The largest report needs about 18 MiB, so the store stops `reserve` sooner. Under
// a lower limit it only has to stay small enough for that to hold if the limit is raised.
pub fn has_room_to_grow() -> Bool {
  shortfall = max(ample_limit - (runtime.read(:memory_limit) else ample_limit), 0)
  config.has_memory_for_growth(max(reserve - shortfall * 70 / 100, 0))
}

// Whether the store leaves room to receive a body. Reading one takes up to three times its size.
pub fn has_room_to_read(size: Size) -> Bool {
  limit = runtime.read(:memory_limit) else return true
  held = (runtime.read(:memory_long_lived) else 0) + (runtime.read(:code_memory) else 0)
  3 * size + connection_size <= serving.may_hold(held, limit)
}

// Runs work that saves nothing, and returns none if memory runs out or it's canceled. Without this,
// running out would reset the connection.
pub fn attempt<R: Copy + Owned, E: Copy>(work: concurrent fn() -> R fails E) -> R? fails E {
  tasks.isolated(() => work()) catch tasks.StopReport(stop) {
    if stop.reason is :panic | :cpu { panic("a request was stopped: {stop}") }
    none
  }
}
