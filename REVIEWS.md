# Reviews

## 2027-01-07, at 5b3b55c

**Two bugs, and each stops a program that imports the package from being released.** I saw no wrong
answer at run time.

### Bugs
For each, make a project outside this one with `stet new DIR tool`, remove its sample code and tests,
and run `stet add PATH/TO/THIS/FOLDER lab/benchbus`. Each program below builds and runs rightly with
`stet build`. Each also releases against 1f2d503, the last commit before the ticket on retries.

1. **A program that runs procedures can't be released.**
   - *Input:* copy examples/dilution.stet to src/main.stet, change its `import benchbus` lines to
     `import lab/benchbus`, and run `stet release`.
   - *Right answer:* a release. SPEC.md asks for a package that other programs import, and this is the
     package's own example.
   - *What it did:* `release: FAILED: the claim at deps/lab.benchbus/stack/run.stet:261 isn't proved`.
     `stet prove` there fails too. So did the release of each of the three other programs with a
     `Runner` that I tried, even one that gives a single dose with no retries. For that one, the report
     says that the search in `Run.retry<Bench>` reached its limit, on `@allows(attempt, bus.transfers())`.
     Neither `stet prove deps` nor a copy of this project's proofs/found/ helped.
   - It only shows from outside. In this folder, `stet prove --thorough` and
     `stet release examples/dilution.stet` both pass.
2. **A program that traces its Wire by printing can't be released.**
   - *Input:* README.md's first sample, on a Wire that wraps the `Bench` and passes on each call but
     `start_next`. Its `start` begins with `Console.print("start {address} {command}")`, and its
     `collect` with `Console.print("collect {address}")`. Run `stet release`.
   - *Right answer:* a release. README.md says "A bus runs on any `protocol.Wire`, so you can wrap the
     bench to trace it."
   - *What it did:* `release: FAILED: the claim at deps/lab.benchbus/benchbus.stet:171 isn't proved`.
     The search got stuck at stack/ledger.stet:421 and 428. The same Wire releases if it prints nothing,
     or keeps its lines in a list.

### What I tried
- Releasing callers, as above. README.md's first sample and the demo release.
- 2,120 random sessions against a model of my own in Python, comparing every event, id, refusal and
  reading. All 11 million lines agreed. They had drivers with probes, revisions and stored arguments,
  parts that lie, descriptions with vendors' records, jobs of over 256 ticks, `find` by four tests,
  thousands of spare parts, and a new bus with other drivers while procedures ran.
- Eleven loads at two sizes, 50,000 and 200,000. They included 4 million transfers in one queue, a
  driver that holds a large table, overlapping procedures, a procedure's pumps pulled one at a time,
  replugging while parts pile up, and power cuts. None took over 2.1 s, or seven times as long at four
  times the size.

### For the owner to decide
The last review's six gaps are below, and this is one more.

- **A pump that's moved can be reported as attached before its old stay has ended.** Put pumps A and B
  on ports 0 and 1, and start a dose on B. Between two steps, pull A and then B, and plug each into the
  other's port. B's new `:attached` comes before its dose's `:cancelled(:in_flight)` and its old
  `:removed`. So a program that resumes a pump's work on `:attached`, by serial number, hasn't yet heard
  that part of the dose may have been given. Should a step report all its removals first?

## 2027-01-07, at 4668bce

**No bug found.** There are six gaps for the owner to decide on, below.

### What I tried
I called the package from a program outside it.

- README.md's two samples, the demo, the dilution example and two of the load programs.
- 5,200 random sessions of 2,000 ticks, with hubs moved and nested, corrupt parts, jams, power cuts,
  low supplies, plain requests, procedures with 0 to 255 retries, aborts, and events read late. In 200
  of them the bench had 200,000 more parts. Every transfer and procedure ended once, as many devices
  were attached as could be reached, and each pump gave a volume that its outcomes allow.
- Doses from 0 to 4,294,967,295 microliters at four rates, with exact volumes and ticks. Also port 254,
  a name of 255 bytes, the longest pause, aborting twice, and `find` among refused devices.
- 200,000 each of stages, procedures in one line, aborts, requests in one stage and hubs in one chain,
  with events left unread. None took over 1.6 s, or six times as long as a quarter as many.

### For the owner to decide
These are worst first. Each follows from what README.md or NOTES.md says, and I saw each happen.
"Fill vial N" is a procedure that switches a valve of 6 positions to N, then doses from a catalog pump,
and closes by switching to 0. It's started at tick 0.

1. **After a lost reply, one vial's dose runs into the next, whose procedure can end as completed.** Use
   a Wire that loses one reply, to the start of the first dose. Fill vial 2 with 5,000, and then vial 3
   with 500 and 255 retries. The first procedure fails as `:no_answer` and ends on tick 13, with its
   pump still running. The second opens vial 3, retries through 86 `:busy` failures, and is reported as
   `:completed`. The pump gave 4,850 microliters while the valve was at vial 3. `Bench` itself never
   loses a reply. Should a procedure complete if it found one of its pumps already running?
2. **A driver of your own can get a dose repeated.** Give a pump a driver that turns `:switch(1)` into a
   `dose` command of 500, say to prime it, and run that request with 2 retries. Jam the pump after tick
   6, and free it after tick 8. It's retried, the pump gives 700, and the procedure ends as
   `:completed`. Should rule 3 go by the command, or should drivers be forbidden to do this?
3. **A moment's jam in mid-dose still costs the vial,** which the ticket on retries set out to prevent.
   Fill vial 2 with 500 and 255 retries, and jam the pump for two ticks. After tick 6, the procedure
   completes. After tick 7 it fails with no retry, though the pump has given nothing, and after tick 11
   it fails with 200 given. This is the open question in NOTES.md.
4. **Nothing but pulling a pump, or cutting the power, stops its dose.** Fill vial 2 with 100,000, and
   abort after tick 6, when the dose is queued but unsent. All of it is given, over 2,000 ticks. If the
   valve is pulled out then instead, all of it is pumped against a closed valve.
5. **A report can hide a valve that was left open.** Fill vial 2 with 500 and 2 retries. After tick 10,
   abort it and jam the valve. The closing fails three times, and the valve stays at 2. The report says
   just `:aborted`, as it would if the valve had closed.
6. **By default, an id from one bench can dose a pump on another.** Build two benches alike with
   `Bench(4)`, so that both have the number 0. The second's `submit` accepts the first's pump id, and
   its own pump gives the dose.
