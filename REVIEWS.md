# Reviews

## 2027-01-07, after SERIES was added (f5bc0d7)
One bug, in TAIL's order. None was found in SERIES, and no count or bound was wrong.

### Bug: one coarse report makes TAIL name a host that has none of the tail
On an empty collector with no options, send these for the service `shop` and the minute 29987160 (2027-01-06T10:00Z):

| Host | Scale | Index × count | Latency |
|-|-|-|-|
| `fast` | 8 | 5137 × 1000 | 1.1 ms |
| `slow` | 8 | 5358 × 20 | 2.0 ms |
| `old` | 0 | 18 × 1 | 0.26 to 0.52 ms |

Then ask `TAIL 99 1 shop 2027-01-06T10:00:00Z 2027-01-06T10:01:00Z`.

**The right answer** names `slow`, as it does before `old` reports. Whatever the latencies behind these reports, the whole tail is `slow`'s, 11 to 20 observations, and `fast` has none. The collector still has both at scale 8, as BUCKETS for either host shows. NOTES.md's rule 6 says that no host is listed after one that must have less of the tail, and SPEC.md says that readers learn which hosts supply it.

**The program** names only `fast`. With a larger `n`, `slow` comes second.

    OK count=1021 hosts=3 scale=0 rank=1011 low_ns=1048576 high_ns=2097152 tail_hosts=2 lines=1
    host=fast at_least=0 at_most=1000 count=1000

It's the same with `slow` at 15 ms (index 6102) and `old` at scale -2 (index 5). The bounds are true, and the order follows README.md's sentence on ranking. So that sentence and rule 6 disagree here. If the owner wants this order, it's rule 6 that needs to change.

### For the owner to decide
README.md or NOTES.md names each of these gaps. Each was tried, and could hurt a user.
1. **A brief clock jump can shut reports out for a day.** One host reported a day ahead, which is allowed. The collector's clock then went a month ahead for 3 s, and was put right. Another host's current reports got 7 with `--keep 169h`, or 8 with `--hourly-after 1h`, and still did 23½ hours later. NOTES.md warns only of the current hour, and of rows that are removed early, which also happened. This was on a simulated clock.
2. **`--hourly-after` can delete rows without `--keep`.** A run with `--keep` expired the first minute or two of an hour. A restart with only `--hourly-after 2h` removed the other 58 for good, and logged nothing about it.
3. **`--hourly-after` can cut a short `--keep` to almost nothing.** With `--keep 32m --hourly-after 1m` at 06:02, `kept_from` was 06:00. The collector accepts that pair with no warning.
4. **Rows that are due to go still cost new reports their precision.** A full collector (`--memory 128M`) was restarted with `--keep 1h`, so all its rows had expired. New reports got 6 for a second. For three more, ones sent at scale 8 were saved at 3 to 6, for good, though the collector was then nearly empty. NOTES.md says this of a roll-up, where it also happened, but not of an expiry.
5. **SERIES's `ERR hourly` can name the very period that was asked for,** so a client that retries with those times never stops. This is NOTES.md's first question.

The three limits that the owner has already accepted are as README.md says. At `--memory 16M`, one sender filled the collector in a second, and took another service from scale 8 to 3.

### What else was tried
- The ticket's cases 1 to 5, and the limit on steps. Odd percentiles, steps, times, names and options. Lines at the 32 KB and 1 MiB edges, with and without their endings. A datagram cut at each byte, the largest sizes, and each quota's edge.
- About 25,000 random questions of all four kinds, through repeats, kills and restarts with changing `--keep`, `--hourly-after` and `--memory`. The 17,000 that weren't refused as expired or hourly all agreed with the raw latencies.
- Kills under load, with every report sent again and eight readers of SERIES. An hour that closed while it was being read, with counts over 2^32. Up to 100 readers of the longest SERIES beside a stream of reports.
- Full collectors with narrow rows, wide rows and the longest names, and restarts with less memory. Floods of 60 KB reports at limits of 128 MB or less had some dropped with no acknowledgment, but the collector stayed up and recovered.
- Data that was cut short, damaged, replaced or removed while in use, or reached through a link. A file that couldn't grow, readers that used up the descriptors, and a second collector on the same port or folder.
