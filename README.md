# Role Swap Arbitration Lab

An HTTP service on Postgres that simulates how the two ends of a dual-role port settle who is host and who is device.
