# File Server Replication Partners

An HTTP service that tells file servers whom to synchronize with. SPEC.md describes it.
