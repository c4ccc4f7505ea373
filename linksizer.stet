// Shows how far behind a remote copy of some disks would fall, at several link speeds.
