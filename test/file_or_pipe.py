#!/usr/bin/env python3
# Heaps on which the quick way gets nowhere mustn't take much longer from a file than from a pipe.
from queues import expect_file_keeps_up, save_shape
from shapes import cache, deque

FACTOR = 2.5

# Other scripts run beside this one and disturb its times, so it has enough tries to outlast them.
TRIES = 30

save_shape(cache, 60_000, is_shuffled=False, others=[[60_002] * 20_000_000, []])
expect_file_keeps_up(FACTOR, tries=TRIES)

save_shape(deque, 3_000_000, is_shuffled=True)
expect_file_keeps_up(FACTOR, tries=TRIES)
