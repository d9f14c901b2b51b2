// Makes every public call, on a Wire whose every call has effects.

import ./calls { make_every_call, one_pump }
import ./wires { Logged }

fn main() { make_every_call(Logged { bench: one_pump() }) }
