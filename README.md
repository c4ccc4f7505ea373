# Replication Link Sizer

A library for Go programs. It digests a stream of disk writes, and shows how far behind a remote copy would fall at different link speeds.
