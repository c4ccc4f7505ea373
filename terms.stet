// The settings for one candidate interval, which its schedule, its links and its search all share.

import ./units { BurstLimit, Interval, LagLimit, Speed }

pub data Terms { interval: Interval, max_bursts: BurstLimit, limit: LagLimit, step: Speed }
