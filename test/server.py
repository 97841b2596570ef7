#!/usr/bin/env python3
# A server's heap of a million objects. The report has to be the same whether the snapshots come
# from files or from pipes, and on one core.
import subprocess

import server_heap

for has_services in [False, True]:
    server_heap.save("earlier", 125_000, has_services)
    server_heap.save("later", 250_000, has_services)
    for options in ["", "--fold", "--top 100"]:
        from_files, on_one_core, from_pipes = [
            subprocess.run(["sh", "-ec", script], check=True, capture_output=True, timeout=60).stdout
            for script in [
                f'"$PROGRAM" report later --since earlier {options}',
                f'STET_CORES=1 "$PROGRAM" report later --since earlier {options}',
                f"""mkfifo later.pipe earlier.pipe
                timeout 50 dd if=later of=later.pipe bs=1M &
                timeout 50 dd if=earlier of=earlier.pipe bs=1M &
                "$PROGRAM" report later.pipe --since earlier.pipe {options}
                rm later.pipe earlier.pipe""",
            ]
        ]
        assert b"HashMap #4" in from_files, (has_services, options)
        assert from_files == on_one_core == from_pipes, (has_services, options)
