// Tries the built server on real sockets and files, with batches near the largest that it takes.
// The scenes run one after another on the same data, and each has a period of its own.
import time
import ./scenes/full_channel
import ./scenes/large_statements
import ./scenes/late_spots
import ./scenes/repeated_switches
import ./scenes/server { Server }
import ./scenes/touching_spots

fn first_of(month: Str) -> Moment {
  time.parse("{month}-01T00:00:00Z") else panic("that's no month")
}

fn main() {
  var server = Server()
  full_channel.run(server, from: first_of("2024-01"))
  late_spots.run(edit server, from: first_of("2025-01"))
  large_statements.run(edit server, from: first_of("2025-02"))

  // This takes 300 days, and the others 60 at most. Any restart from here on is slow.
  repeated_switches.run(edit server, from: first_of("2025-03"))
  touching_spots.run(server, from: first_of("2026-01"), lag: 0)
  touching_spots.run(server, from: first_of("2026-02"), lag: 1)
  server.stop()
}
