// Laws about the calls that a user can make. This file is only for proofs, and can't be imported.

import ./beehive { Counter, bytes_needed, describe_save, save_size }
import ./histogram

// A function's own `claim never panics` leaves out the calls that break a `require`. These make
// every public call with arguments that nothing has checked, so a bad one has to be a failure.
pub fn no_setting_panics(window: Int, error: F64) {
  claim never panics

  _ = bytes_needed(window, error) catch _ {}
  _ = save_size(window, error) catch _ {}
  _ = Counter(window, error) catch _ {}
}

pub fn no_argument_panics(edit counter: Counter, bee: Bool, ticks: Int, span: Int) {
  claim never panics except [histogram.too_many_bees]

  _ = counter.window()
  _ = counter.estimate(span) catch _ {}
  counter.skip(ticks) catch _ {}
  counter.tick(bee)
}

pub fn no_bytes_panic(edit counter: Counter, edit bytes: [u8], reading: Int) {
  claim never panics

  _ = describe_save(bytes) catch _ {}
  counter.restore(bytes, reading) catch _ {}
  counter.save(edit bytes, reading) catch _ {}
}
