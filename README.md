# Fleet latency percentiles
A collector that merges latency histograms from many hosts.

## Reports
A host sends each histogram in one UDP datagram. Numbers are big-endian, and only the scale is signed.

| Bytes | Field |
|-|-|
| 4 | `FLH1` |
| 4 | The minute, counted from the start of 1970 in UTC |
| 8 | The report's id, which the host chooses |
| 1 + n | The service's name, after its length. A name is printable ASCII with no spaces |
| 1 + n | The host's name, in the same form |
| 1 | The scale, from -2 to 8 |
| 2 | The number of buckets that follow |
| 6 each | A bucket's index (2 bytes) and count (4 bytes), in rising order of index |

At scale s, bucket i holds the latencies from 2^(i / 2^s) to 2^((i + 1) / 2^s) nanoseconds. Bucket 0 reaches down to zero, and the last one ends at 2^48 ns, or about 78 hours. So a bucket is 0.27% wide at scale 8 and 9% at scale 3, and at scale 0 it spans a doubling.

The acknowledgment is `FLA1`, then the report's minute, id, service and host as they were sent, and then one byte:

| Status | Meaning |
|-|-|
| 0 saved | It's counted, and on disk |
| 1 try again | It couldn't be saved just now |
| 2 invalid | It breaks the format above |
| 3 conflict | This id was already used for other contents |
| 4 over quota | A host may send 1,000 reports and 2^32 - 1 observations for one service and minute |
| 5 in the future | Its minute is more than a day ahead of the collector's clock |
| 6 full | The memory is used up, even with the buckets combined |
| 7 expired | Its minute has been removed |

A host may send several reports for one service and minute, each with its own id and its own observations. If it gets status 1 or no reply, it should send the same bytes again, and they'll count once.

## Questions
A reader connects to the same port over TCP, and sends one request on each line.

    PERCENTILE p service from until [host …]
    TAIL p n service from until [host …]
    BUCKETS service from until [host …]

`p` is from 0 to 100, with up to 15 decimal places. `from` and `until` are whole minutes in RFC 3339, and `until` isn't included. With no hosts named, all of them count.

The reply is `EMPTY` if there are no such observations, `ERR reason` for a bad request, or else `OK` and these fields:
- `count` is the number of observations, and `hosts` is how many hosts they came from.
- `scale` is the coarsest among their histograms, which is the one that they were merged at.
- `rank` is the percentile's place among the observations, fastest first. Its latency is from `low_ns` to `high_ns`, inclusive.
- `lines`, if it's there, is how many more lines follow. BUCKETS has one for each bucket that isn't empty.

The *tail* is the observations that are at least as slow as the percentile. TAIL gives the number of hosts that may have some, as `tail_hosts`, and a line for each of the `n` that have most. Of a host's `count` observations, from `at_least` to `at_most` are in the tail. The difference is those that share the percentile's own bucket.

## Memory
The collector keeps a histogram for each service, minute and host. `--memory` says how much they may use, and is a quarter of the process's limit unless you set it lower. Each gets an equal share of buckets, rounded down to a power of two, and one that has more is coarsened until it fits. Once they can't all have 16 buckets, new reports are refused. The log says whenever the share changes.

Nothing is removed unless you pass `--keep`, as in `--keep 168h` for a week. A question whose period starts before the oldest minute that's still whole then gets `ERR expired kept_from=TIME`.
