2027-01-04 09:00:00 to 2027-01-05 00:00:00: 64.0 GB written
  interval  Mbit/s  changed  sent     unsent   worst lag  bursts responsible
  5m0s      50      64.0 GB  32.1 GB  31.9 GB  1h15m0s    40.0 GB in 5m0s from Jan 4 22:40:00
  5m0s      1000    64.0 GB  64.0 GB  0 B      7m40s      20.0 GB in 0s from Jan 4 22:40:00
  1h0m0s    50      61.5 GB  24.0 GB  37.5 GB  1h20m0s    60.0 GB in 10m0s from Jan 4 22:40:00
  1h0m0s    1000    61.5 GB  61.5 GB  0 B      1h0m12s    1.5 GB in 30m0s from Jan 4 09:00:00
Against the limit of 2h0m0s
  interval  Mbit/s  time over  breaches begun
  5m0s      50      0s         0
  5m0s      1000    0s         0
  1h0m0s    50      0s         0
  1h0m0s    1000    0s         0
  interval  needed so far
  5m0s      64 Mbit/s
  1h0m0s    80 Mbit/s

2027-01-05 00:00:00 to 2027-01-05 01:30:00: 8.1 GB written
  interval  Mbit/s  changed  sent     unsent    worst lag  bursts responsible
  5m0s      50      8.1 GB   33.8 GB  6.2 GB    2h35m0s    60.0 GB in 10m0s from Jan 4 22:40:00
  5m0s      1000    8.1 GB   8.0 GB   100.0 MB  6m4s       8.0 GB in 0s from Jan 5 00:05:00
  1h0m0s    50      8.1 GB   33.8 GB  11.8 GB   2h50m0s    60.0 GB in 10m0s from Jan 4 22:40:00
  1h0m0s    1000    8.1 GB   8.0 GB   100.0 MB  56m4s      8.0 GB in 0s from Jan 5 00:05:00
Against the limit of 2h0m0s
  interval  Mbit/s  time over  breaches begun
  5m0s      50      35m0s      1
  5m0s      1000    0s         0
  1h0m0s    50      50m0s      1
  1h0m0s    1000    0s         0
  interval  needed so far
  5m0s      64 Mbit/s
  1h0m0s    80 Mbit/s

Final flush at 2027-01-05 01:30:00
  interval  Mbit/s  unsent    drains in  worst lag overall  bursts responsible
  5m0s      50      6.2 GB    16m36s     2h35m0s            60.0 GB in 10m0s from Jan 4 22:40:00
  5m0s      1000    100.0 MB  5m1s       7m40s              20.0 GB in 0s from Jan 4 22:40:00
  1h0m0s    50      11.8 GB   31m36s     3h0m0s             60.0 GB in 10m0s from Jan 4 22:40:00
  1h0m0s    1000    100.0 MB  30m1s      1h0m12s            1.5 GB in 30m0s from Jan 4 09:00:00
Against the limit of 2h0m0s, over the whole study
  interval  Mbit/s  time over  in the drain  breaches  longest
  5m0s      50      35m0s      0s            1         35m0s from Jan 5 00:50:00
  5m0s      1000    0s         0s            0         -
  1h0m0s    50      1h0m0s     10m0s         1         1h0m0s from Jan 5 00:40:00
  1h0m0s    1000    0s         0s            0         -
  interval  needed     forced by
  5m0s      64 Mbit/s  60.0 GB in 10m0s from Jan 4 22:40:00
  1h0m0s    80 Mbit/s  60.0 GB in 10m0s from Jan 4 22:40:00

To stay within 2h0m0s, buy 64 Mbit/s and copy every 5m0s.
