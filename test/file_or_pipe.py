#!/usr/bin/env python3
# Heaps on which the quick way gets nowhere mustn't take much longer from a file than from a pipe.
from queues import cache, deque, expect_file_keeps_up, save_shape

# "About twice", with room for the other scripts that run beside this one.
FACTOR = 2.5

save_shape(cache, 60_000, is_shuffled=False, others=[[60_002] * 20_000_000, []])
expect_file_keeps_up(FACTOR)

save_shape(deque, 3_000_000, is_shuffled=True)
expect_file_keeps_up(FACTOR)
