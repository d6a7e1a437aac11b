// Three links whose first entries from one turbine come at about the same time.
import sim
import tasks
import server/scenarios { close, set_disk_fault, wait }
import /src/helpers { hex }
import ./operator { logged }
import ./turbine { open_link, send_without_reading }
import ./wire { data, event }

pub type ShortMs = Int where 0 <= it <= 20

// A link that carries one entry from turbine 7, and then hangs up or stays silent.
pub data Racer { delay_ms: ShortMs, hangs_up: Bool }

// Plays the racers on links "0", "1" and "2", which open in that order. Returns those numbers in
// the order of their entries, once all are logged.
pub fn race(racers: [Racer; 3], sync_ms: ShortMs) -> List<Int> {
  for i in 0..3 { open_link("{i}") }
  set_disk_fault(:slow(1ms * sync_ms), optional: true)
  sim.set_max_delay(30ms)  // So one link can close before another has resumed from its write.
  simulate(only: [], () => {
    tasks.each_index(3, i => {
      wait(1ms * racers[i].delay_ms)
      send_without_reading("{i}", data(0, 1, event(7, i)))
      if racers[i].hangs_up { close("{i}") }
    })

    wait(1s)
  })

  sim.set_max_delay(0ms)
  order = logged().map(asdu => Int(hex(asdu)[6]))
  expect order.sorted() == [0, 1, 2]
  order
}

// Whether a link was certainly open while its own entry and the other link's were both in the log.
pub fn has_overlapped(racers: [Racer], order: [Int], link: Int, other: Int) -> Bool {
  not racers[other].hangs_up or order.first_where(it => it == link or it == other) == link
}
