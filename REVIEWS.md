# Reviews

## 2027-01-07, at 4668bce

**No bug found.** There are six gaps for the owner to decide on, below.

### What I tried
I called the package from a program outside it.

- README.md's two samples, the demo, the dilution example and two of the load programs.
- 5,200 random sessions of 2,000 ticks, with hubs moved and nested, corrupt parts, jams, power cuts,
  low supplies, plain requests, procedures with 0 to 255 retries, aborts, and events read late. In 200
  of them the bench had 200,000 more parts. Every transfer and procedure ended once, as many devices
  were attached as could be reached, and each pump gave a volume that its outcomes allow.
- Doses from 0 to 4,294,967,295 microliters at four rates, with exact volumes and ticks. Also port 254,
  a name of 255 bytes, the longest pause, aborting twice, and `find` among refused devices.
- 200,000 each of stages, procedures in one line, aborts, requests in one stage and hubs in one chain,
  with events left unread. None took over 1.6 s, or six times as long as a quarter as many.

### For the owner to decide
These are worst first. Each follows from what README.md or NOTES.md says, and I saw each happen.
"Fill vial N" is a procedure that switches a valve of 6 positions to N, then doses from a catalog pump,
and closes by switching to 0. It's started at tick 0.

1. **After a lost reply, one vial's dose runs into the next, whose procedure can end as completed.** Use
   a Wire that loses one reply, to the start of the first dose. Fill vial 2 with 5,000, and then vial 3
   with 500 and 255 retries. The first procedure fails as `:no_answer` and ends on tick 13, with its
   pump still running. The second opens vial 3, retries through 86 `:busy` failures, and is reported as
   `:completed`. The pump gave 4,850 microliters while the valve was at vial 3. `Bench` itself never
   loses a reply. Should a procedure complete if it found one of its pumps already running?
2. **A driver of your own can get a dose repeated.** Give a pump a driver that turns `:switch(1)` into a
   `dose` command of 500, say to prime it, and run that request with 2 retries. Jam the pump after tick
   6, and free it after tick 8. It's retried, the pump gives 700, and the procedure ends as
   `:completed`. Should rule 3 go by the command, or should drivers be forbidden to do this?
3. **A moment's jam in mid-dose still costs the vial,** which the ticket on retries set out to prevent.
   Fill vial 2 with 500 and 255 retries, and jam the pump for two ticks. After tick 6, the procedure
   completes. After tick 7 it fails with no retry, though the pump has given nothing, and after tick 11
   it fails with 200 given. This is the open question in NOTES.md.
4. **Nothing but pulling a pump, or cutting the power, stops its dose.** Fill vial 2 with 100,000, and
   abort after tick 6, when the dose is queued but unsent. All of it is given, over 2,000 ticks. If the
   valve is pulled out then instead, all of it is pumped against a closed valve.
5. **A report can hide a valve that was left open.** Fill vial 2 with 500 and 2 retries. After tick 10,
   abort it and jam the valve. The closing fails three times, and the valve stays at 2. The report says
   just `:aborted`, as it would if the valve had closed.
6. **By default, an id from one bench can dose a pump on another.** Build two benches alike with
   `Bench(4)`, so that both have the number 0. The second's `submit` accepts the first's pump id, and
   its own pump gives the dose.
