# Reviews

## 2027-01-07, after SERIES was added (f5bc0d7)
One bug, in TAIL's order. None was found in SERIES, and no count or bound was wrong.

### Bug: one coarse report makes TAIL name a host that has none of the tail
On an empty collector with no options, send these for the service `shop` and the minute 29987160 (2027-01-06T10:00Z):

| Host | Scale | Index × count | Latency |
|-|-|-|-|
| `fast` | 8 | 5137 × 1000 | 1.1 ms |
| `slow` | 8 | 5358 × 20 | 2.0 ms |
| `old` | 0 | 18 × 1 | 0.26 to 0.52 ms |

Then ask `TAIL 99 1 shop 2027-01-06T10:00:00Z 2027-01-06T10:01:00Z`.

**The right answer** names `slow`, as it does before `old` reports. Whatever the latencies behind these reports, the whole tail is `slow`'s, 11 to 20 observations, and `fast` has none. The collector still has both at scale 8, as BUCKETS for either host shows. NOTES.md's rule 6 says that no host is listed after one that must have less of the tail, and SPEC.md says that readers learn which hosts supply it.

**The program** names only `fast`. With a larger `n`, `slow` comes second.

    OK count=1021 hosts=3 scale=0 rank=1011 low_ns=1048576 high_ns=2097152 tail_hosts=2 lines=1
    host=fast at_least=0 at_most=1000 count=1000

It's the same with `slow` at 15 ms (index 6102) and `old` at scale -2 (index 5). The bounds are true, and the order follows README.md's sentence on ranking. So that sentence and rule 6 disagree here. If the owner wants this order, it's rule 6 that needs to change.

### For the owner to decide
README.md or NOTES.md names each of these gaps. Each was tried, and could hurt a user.
1. **A brief clock jump can shut reports out for a day.** One host reported a day ahead, which is allowed. The collector's clock then went a month ahead for 3 s, and was put right. Another host's current reports got 7 with `--keep 169h`, or 8 with `--hourly-after 1h`, and still did 23½ hours later. NOTES.md warns only of the current hour, and of rows that are removed early, which also happened. This was on a simulated clock.
2. **`--hourly-after` can delete rows without `--keep`.** A run with `--keep` expired the first minute or two of an hour. A restart with only `--hourly-after 2h` removed the other 58 for good, and logged nothing about it.
3. **`--hourly-after` can cut a short `--keep` to almost nothing.** With `--keep 32m --hourly-after 1m` at 06:02, `kept_from` was 06:00. The collector accepts that pair with no warning.
4. **Rows that are due to go still cost new reports their precision.** A full collector (`--memory 128M`) was restarted with `--keep 1h`, so all its rows had expired. New reports got 6 for a second. For three more, ones sent at scale 8 were saved at 3 to 6, for good, though the collector was then nearly empty. NOTES.md says this of a roll-up, where it also happened, but not of an expiry.
5. **SERIES's `ERR hourly` can name the very period that was asked for,** so a client that retries with those times never stops. This is NOTES.md's first question.

The three limits that the owner has already accepted are as README.md says. At `--memory 16M`, one sender filled the collector in a second, and took another service from scale 8 to 3.

### What else was tried
- The ticket's cases 1 to 5, and the limit on steps. Odd percentiles, steps, times, names and options. Lines at the 32 KB and 1 MiB edges, with and without their endings. A datagram cut at each byte, the largest sizes, and each quota's edge.
- About 25,000 random questions of all four kinds, through repeats, kills and restarts with changing `--keep`, `--hourly-after` and `--memory`. The 17,000 that weren't refused as expired or hourly all agreed with the raw latencies.
- Kills under load, with every report sent again and eight readers of SERIES. An hour that closed while it was being read, with counts over 2^32. Up to 100 readers of the longest SERIES beside a stream of reports.
- Full collectors with narrow rows, wide rows and the longest names, and restarts with less memory. Floods of 60 KB reports at limits of 128 MB or less had some dropped with no acknowledgment, but the collector stayed up and recovered.
- Data that was cut short, damaged, replaced or removed while in use, or reached through a link. A file that couldn't grow, readers that used up the descriptors, and a second collector on the same port or folder.

## 2027-01-07, a second look at the same code (1331aa1)
One new bug, in how readers and reports share the collector. No count or bound was wrong, and nothing that was acknowledged was lost. The bug in TAIL's order, above, is still open.

### Bug: readers that send their questions in batches keep reports out
1. Start an empty collector with no options. For the service `shop` and the minute 29987160, send a report from each of the hosts `h0` to `h199`, at scale 6, with the buckets 1200 to 1399 and a count of 3 in each.
2. Open 200 connections. On each, send this line 100 times in one write, read the 100 replies, and repeat until step 3 is over.

       PERCENTILE 99 shop 2027-01-06T10:00:00Z 2027-01-06T10:01:00Z h1

3. Meanwhile, send the same histogram for the service `cart` from each of 15,000 hosts, evenly over 30 s. That's 500 reports a second, where README.md measures 15,000.
4. Stop the readers, wait 3 s, and ask `PERCENTILE 50 cart` for that minute.

**The right answer** has `hosts=15000`. NOTES.md's rule 7 says that readers can't keep reports out. It's also what the collector gives when the same 200 readers ask one question at a time, though it then answers as many questions, about a million.

**The program** gave `hosts=5410`, `hosts=4983` and `hosts=5485` in three runs. The other reports were dropped with no acknowledgment, and nothing was logged. Every question was answered, none with `ERR busy`, and the process stayed under 45 MB.

It did the same under these loads, where each reader sent another question for each reply, to keep a number of them outstanding:

| Readers | Outstanding on each | Reports | Counted in the end | Slowest acknowledgment |
|-|-|-|-|-|
| 200 | 1 | 500 a second for 30 s | all 15,000 | 0.05 s |
| 200 | 10 | the same | 5,667 | 10 s |
| 50 | 100 | the same | 9,815 | 6 s |
| 200 | 100 | the same, sent again every 2 s until acknowledged | 4,448 | 29 s |
| 200 | 100 | 100 a second for 60 s, sent again likewise | 4,419 of 6,000 | 41 s |

So sending again, as README.md says to, doesn't help while the readers go on. Those hosts stopped trying 2 s after their last new report. One reader that sent batches did no harm, nor did 3,000 that each asked one question at a time, or crowds that sent batches of slower questions, about all 200 hosts or a whole hour.

### For the owner to decide
1. **Leaving the unit off `--memory` coarsens all of history, for good.** A collector that had run with `--memory 512M` was started with `--memory 512`, which is 512 bytes. Within 2 s, a median that had been from 16.1 to 16.8 ms was from 1.0 to 16.8 ms (scale 4 to -2), and it stayed so back at `512M`. The log gives the new share only afterward. `--keep` refuses a number with no unit.
2. **A small collector can turn away its only reader.** With `STET_MEMORY=32M`, it was filled by 8,750 hosts' minutes of 33 reports each. `TAIL 99 1` for that minute then got `ERR busy` after 30 s, in seven tries of eight, with nothing else going on. BUCKETS and SERIES were answered. TAIL was answered at once after a restart, and on full collectors at 64M, 128M and 256M. README.md's Limits name only requests that need more than the whole limit.
3. **On a slow disk, a large expiry takes longer than "within seconds".** With 10 ms added to each sync, a restart with `--keep 1h` took about 26 s to remove 200,000 rows. Rolling the same rows up took about 4 s. That would lengthen the last review's gap 4.

### What else was tried
- Data from the first build (ff17198) and from the last before hours (53a8ac0), after a clean stop and a kill. It gave the same answers, knew its repeats, rolled up and expired. Both builds read it again until it was rolled up, and then refused to start, as README.md says.
- Twelve random sets of reports, most with memory short, each sent in three orders with repeats and a kill. Every row had the same buckets.
- A sync that took 2 s, with a repeat and a question during it, and syncs that failed. SIGTERM, SIGINT and SIGHUP amid a stream of reports, and handing the port to a new process by `STET_TAKE_OVER`.
- Collectors that were filled by up to 513 reports a row, and restarted. A thousand tiny reports for each of 20 rows that had all 12,288 buckets.
- Names that look like HTTP, such as `/checkout` and `HTTP/1.1`. IPv6 and other loopback addresses, extreme durations, a data folder that holds other files, and one inside another collector's.
