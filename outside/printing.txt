# Undisturbed
ended(device 1 at address 1, 0, completed)
ended(device 2 at address 2, 1, completed)
ended(device 1 at address 1, 2, completed)
procedure_ended(Report { id: procedure 0, finished_stages: 1, outcome: completed, unclosed: [] })
# Both parts jam: the report, and a list of reports
Report { id: procedure 0, finished_stages: 1, outcome: failed(device 2 at address 2, the device is jammed), unclosed: [device 2 at address 2, device 1 at address 1] }
[Report { id: procedure 0, finished_stages: 1, outcome: failed(device 2 at address 2, the device is jammed), unclosed: [device 2 at address 2, device 1 at address 1] }]
# The valve is pulled out of bench 2
ended(device 1 at address 1 on bench 2, 0, cancelled(in_flight))
removed(device 1 at address 1 on bench 2)
ended(device 2 at address 2 on bench 2, 1, completed)
procedure_ended(Report { id: procedure 0 on bench 2, finished_stages: 0, outcome: removed(device 1 at address 1 on bench 2), unclosed: [device 1 at address 1 on bench 2] })
4 different events, and 1 is the valve's removal
# Aborted at once: a list of events
[procedure_ended(Report { id: procedure 0, finished_stages: 0, outcome: aborted, unclosed: [] })]
# Newcomers, from a runner
attached(device 3 at address 3)
refused(device 4 at address 4, the description is too short)
# Newcomers, from a plain bus
attached(device 3 at address 3)
refused(device 4 at address 4, the description is too short)
