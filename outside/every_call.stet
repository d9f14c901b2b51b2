// Makes every public call, on the bench itself.

import ./calls { make_every_call, one_pump }

fn main() { make_every_call(one_pump()) }
