#!/usr/bin/env python3
# A server's heap of a million objects. The report has to be the same whether the snapshots come
# from files or from pipes, and on one core.
import server_heap
from command import output, piped

for has_services in [False, True]:
    server_heap.save("earlier", 125_000, has_services)
    server_heap.save("later", 250_000, has_services)
    for options in [[], ["--fold"], ["--top", "100"]]:
        from_files = output("report", "later", "--since", "earlier", *options)
        on_one_core = output("report", "later", "--since", "earlier", *options, cores=1)
        with piped("later") as later, piped("earlier") as earlier:
            from_pipes = output("report", later, "--since", earlier, *options)
        assert "HashMap #4" in from_files, (has_services, options)
        assert from_files == on_one_core == from_pipes, (has_services, options)
