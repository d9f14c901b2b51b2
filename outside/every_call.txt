bus: completed on tick 3
bus: priming driver
runner: procedure 1 aborted
runner: procedure 0 completed
runner: priming driver, same devices: true
runner: (3, 0, 0) on tick 17
