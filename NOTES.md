# Notes

## Open questions about the spec
- **Should a failed transfer hold back the ones queued behind it?** The spec doesn't say. Today they
  still run, so a program whose next step depends on the last should wait for its outcome.
- **Is a pump that's pulled out and plugged back in the same pump?** Today it's a newcomer: its old
  work stays cancelled and its old id is refused, since nobody knows what was done to it meanwhile.

## Rules that must always hold
1. Every transfer that the bus accepts ends exactly once, as completed, failed or cancelled, even if
   its device is pulled out halfway.
2. A command meant for a departed pump never reaches a newcomer that inherits its address.
3. No dose is given twice. A transfer that completed was carried out in full, and one that was
   cancelled unsent wasn't carried out at all.
4. Pulling out a hub removes everything beneath it, and disturbs nothing else. It costs only as much
   as that branch.
5. A device with a malformed description is refused, and the rest of the bench carries on.
6. A device gets the driver that fits it best.
