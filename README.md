# Fleet latency percentiles
This is a server, called the *collector*, that tells you how slow a service is across all of its hosts, and which hosts are to blame.

Averaging each host's own 99th percentile doesn't give the fleet's. So here each host counts its latencies in the buckets of a histogram, and sends that to the collector every minute. The collector merges the histograms, and you can ask it for any percentile of any hosts and period. It answers with a range that holds the true latency, even if some hosts use wider buckets than others.

## Running it
Build the collector, and start it:

    stet build
    tmp/main --listen 127.0.0.1:9000 --data data

Hosts report to that port over UDP, and readers ask their questions on it over TCP. There's no sign-in, so keep it on a private network.

While it's running, run this Python. It reports one minute of the service `shop` from two hosts, and then asks for the 99th percentile and up to ten hosts that are behind it.

```python
import collections, socket, struct

def report(host, scale, latencies_ns):
    counts = collections.Counter((ns ** 2**scale).bit_length() - 1 for ns in latencies_ns)
    minute, report_id = 29_453_760, 1  # 2026-01-01T00:00Z
    datagram = b"FLH1" + struct.pack(">IQ", minute, report_id)
    datagram += b"\4shop" + bytes([len(host)]) + host + struct.pack(">bH", scale, len(counts))
    datagram += b"".join(struct.pack(">HI", *bucket) for bucket in sorted(counts.items()))
    udp = socket.socket(type=socket.SOCK_DGRAM)
    udp.settimeout(2)
    udp.sendto(datagram, ("127.0.0.1", 9000))
    assert udp.recv(1024)[-1] == 0

report(b"web-1", 6, [2_000_000] * 900 + [40_000_000] * 5)
report(b"web-2", 3, [3_000_000] * 80 + [40_000_000] * 7 + [900_000_000] * 8)

tcp = socket.create_connection(("127.0.0.1", 9000))
tcp.sendall(b"TAIL 99 10 shop 2026-01-01T00:00:00Z 2026-01-01T01:00:00Z\n")
tcp.shutdown(socket.SHUT_WR)
print(tcp.makefile().read(), end="")
```
```
OK count=1000 hosts=2 scale=3 rank=990 low_ns=39903169 high_ns=43514715 tail_hosts=2 lines=2
host=web-2 at_least=8 at_most=15 count=95
host=web-1 at_least=0 at_most=5 count=905
```

The first line says that the two hosts measured 1,000 latencies, or *observations*. The 99th percentile is the 990th fastest of them, and it's between 39.9 and 43.5 ms. (It's really 40 ms.) The range is 9% wide because `web-2` chose scale 3, and an answer is never finer than the coarsest histogram in it.

The other two lines are the hosts that may have some of the *tail*, which is the observations that are at least as slow as the percentile. Of `web-2`'s 95 observations, the 8 that took 900 ms are certainly in the tail. Another 7 are in the same bucket as the percentile and could be on either side of it, which makes at most 15. `web-1` has at most 5, so `web-2` is the host to look at.

The collector saves its data in the `--data` folder, and keeps it until you say otherwise. `--memory` limits the memory for histograms, `--keep` expires old minutes, and `--hourly-after` rolls them up into hours, as the sections below explain. It exits with 2 for a bad option, 3 if another collector is using the folder, 4 if the data is damaged, and 1 for any other failure.

## What you can rely on

### What's proved
The compiler proves these for every input. The proofs cover what's done with a report once it's parsed, and each calculation behind an answer. The code that connects those to the network, the clock and the disk is only tested, and Stet's storage library is taken to work as it says.

- **The true percentile is in the range that you're given,** so long as the hosts put each latency in the right bucket. The answer counts each histogram that was found for your question exactly once. Finding those of the right service and period is only tested.
- **No observation is lost or counted twice.** A report that's counted adds just its own observations, to its own host, service and minute. One that's repeated or refused changes nothing. Combining buckets and rolling up hours keep each observation with its host, service and hour, in a bucket that covers it. Only expiry removes any.
- **An answer never claims more precision than it has.** It's no finer than the coarsest histogram in it. Saved buckets are combined only as far as it takes to merge them with coarser ones, or to fit their share of the memory.
- **The order of reports doesn't change the buckets,** as long as the same ones are saved, nothing expires or is rolled up, and `--memory` stays the same. That's proved for each change to the data, and whole histories are only tested.
- **TAIL's bounds on a host are true, and it doesn't rank a host after one that must have less of the tail.** Every host that may be in the tail is ranked once. The proof of the order relies on two sums that are checked on every call. Where the buckets leave the order open, it's a guess, which is only tested.
- **A SERIES' steps cover its period with no gap or overlap.** Each step gets the numbers that PERCENTILE would give for it, and all are read at one moment. That their counts add up to PERCENTILE's for the whole period is only tested.
- **You get no numbers for a period that's partly gone.** That's one with an expired minute, or one that starts or ends inside a closed hour. The same goes for a SERIES' steps.
- **A new report is accepted if it's within the limits and there's room for it,** unless the disk fails. It's refused as expired or closed only if its minute is. Expired data never gets it refused as full or coarsened, though it may have to be sent again.

### What's only tested
- A report that's acknowledged as saved is on disk, and counts once, through simulated races, crashes and disk faults.
- Datagrams and requests are read correctly, each question goes through the right calculations, and the reply has their results. Random histories of reports, expiry and roll-ups check the replies against the raw latencies.
- Each refusal has the right status or error, with the right times, and a repeat is acknowledged as saved.
- Old minutes are removed and closed hours are rolled up when the clock and the options say so, and no sooner. That gives their memory back, and comes before the background work of combining buckets. A roll-up changes no reply if memory is ample, even across a crash.
- Crowds of readers take turns, don't keep reports out and get their replies in order, even if their questions are large, slow or sent in batches. One that has closed its sending side is treated like any other.
- A full collector keeps working within a small memory limit. The proofs cover only its own estimate of what the histograms use.

## Limits
- There's no quota for a sender or a service. One that reports under ever-new names or minutes can coarsen everyone's history, and fill the collector.
- Buckets that were combined to save memory are never split again, so that precision doesn't come back when an expiry or a roll-up frees some. Where memory is short, the same reports therefore give the same buckets only if neither falls between them. Combining lags the reports by about a second, and either one in that time can spare a histogram that was still waiting.
- If hundreds of 1 MB requests come at once, many may get `ERR busy`. A request that's estimated to need more than the process's whole limit always does, even on an empty collector.
- A full collector with a limit as small as 32M may give even a lone TAIL `ERR busy`.
- Restarting with a lower `--memory` coarsens the saved data for good.
- If a host has reported ahead, a brief jump of the collector's clock can shut current reports out for up to a day, with `--keep` or `--hourly-after`.
- An hour that's partly expired goes whole when it closes, even without `--keep`. With a short `--keep`, that can leave almost nothing.
- A large expiry can take far longer than seconds on a slow disk.
- TAIL's order for a very coarse host is a guess, and can put a healthy one first. In one trial, one of 20 hosts at scale 6 was made 15% slower, and a healthy one reported at scale 0. The healthy one led `TAIL 99` in 18 fleets of 30, and in none when it reported at scale 3.

## Reports
A host sends each histogram in one UDP datagram. Numbers are big-endian, and only the scale is signed.

| Bytes | Field |
|-|-|
| 4 | `FLH1` |
| 4 | The minute, counted from the start of 1970 in UTC |
| 8 | The report's id, which the host chooses |
| 1 + n | The service's name, after its length. A name is printable ASCII with no spaces |
| 1 + n | The host's name, in the same form |
| 1 | The scale, from -2 to 8 |
| 2 | The number of buckets that follow |
| 6 each | A bucket's index (2 bytes) and count (4 bytes), in rising order of index |

At scale s, bucket i holds the latencies from 2^(i / 2^s) to 2^((i + 1) / 2^s) nanoseconds. Bucket 0 reaches down to zero, and the last one ends at 2^48 ns, or about 78 hours. So a bucket is 0.27% wide at scale 8 and 9% at scale 3, and at scale 0 it spans a doubling.

The acknowledgment is `FLA1`, then the report's minute, id, service and host as they were sent, and then one byte:

| Status | Meaning |
|-|-|
| 0 saved | It's counted, and on disk |
| 1 try again | It couldn't be saved just now |
| 2 invalid | It breaks the format above |
| 3 conflict | This id was already used for other contents |
| 4 over quota | A host may send 1,000 reports and 2^32 - 1 observations for one service and minute |
| 5 in the future | Its minute is more than a day ahead of the collector's clock |
| 6 full | The memory is used up, even with the buckets combined |
| 7 expired | Its minute has expired (see Expiry) |
| 8 closed | Its hour is closed (see Hours) |

A host may send several reports for one service and minute, each with its own id and its own observations. If it gets status 1 or no reply, it should send the same bytes again, and they'll count once.

A datagram may be as large as UDP allows, but one over about 1,400 bytes is likelier to be lost, so split a large histogram into several reports.

## Questions
A reader connects to the same port over TCP, and sends one request on each line. It may send any number at a time, and gets the replies in order. Reports that are waiting go first.

A request is one of these, with the command in capitals and spaces or tabs between the words. It has to end with a newline, which may follow a carriage return.

    PERCENTILE p service from until [host …]
    SERIES p step service from until [host …]
    TAIL p n service from until [host …]
    BUCKETS service from until [host …]

PERCENTILE gives one percentile, and SERIES gives one for each step of the period. TAIL adds the hosts that supply the slow tail, and BUCKETS lists the merged histogram.

`p` is from 0 to 100, with up to 15 decimal places. `from` and `until` are whole minutes in RFC 3339, and `until` isn't included. With no hosts named, all of them count.

The reply is `EMPTY` if there are no such observations, `ERR reason` for a bad request, or else `OK` and these fields:
- `count` is the number of observations, and `hosts` is how many hosts they came from.
- `scale` is the coarsest among their histograms, which is the one that they were merged at.
- `rank` is the percentile's place among the observations, fastest first. Its latency is from `low_ns` to `high_ns`, inclusive.
- `lines`, if it's there, is how many more lines follow. BUCKETS has one for each bucket that isn't empty.

### Which hosts are slow
TAIL gives the number of hosts that may have some of the tail, as `tail_hosts`, and a line for each of the `n` that are likely to have most. Of a host's `count` observations, from `at_least` to `at_most` are in the tail. The difference is those that share the percentile's own bucket.

No host is listed after one that must have less of the tail, whatever latencies lie behind what BUCKETS shows for each host alone. If it shows them all at the same scale, they're ranked by giving each observation in the percentile's bucket the same chance of being in the tail. Otherwise each host's observations are taken to fill its own buckets evenly, so the order can tell hosts apart where the bounds can't. That takes two to three times as long.

### A percentile step by step
SERIES gives a percentile for each step of the period, for a chart. `step` is a whole number of minutes from 1 to 10,080, and any other gets `ERR bad_step`. The first step starts at `from`, and the last stops at `until`, so it may be shorter. A period of more than 10,080 steps gets `ERR too_many_steps`.

    SERIES 99 3 shop 2027-01-06T10:00:00Z 2027-01-06T10:05:00Z
```
OK count=310 lines=2
from=2027-01-06T10:00:00.000Z until=2027-01-06T10:03:00.000Z count=300 hosts=2 scale=8 rank=297 low_ns=14892937 high_ns=14933317
from=2027-01-06T10:03:00.000Z until=2027-01-06T10:05:00.000Z count=10 hosts=1 scale=3 rank=10 low_ns=451452825 high_ns=492312797
```

There's a line for each step that has observations, earliest first. Its fields are for that step alone, so a coarse histogram widens only its own step's bounds. All the lines are read at one moment, and their counts add up to the first line's, even while reports arrive. With `--hourly-after`, no step may start or end inside a closed hour (see Hours).

## Memory
The collector keeps a histogram, or *row*, for each service, minute and host, or just one for a host's hour that's rolled up. `--memory` says how much they may use, and is a quarter of the process's limit (`STET_MEMORY`, or else the container's or the machine's) unless you set it lower. It needs a unit, as in `512M` or `536870912B`. Each histogram gets an equal share of buckets, rounded down to a power of two, and one that has more is coarsened until it fits. Once they can't all have 16 buckets, new reports are refused, and old ones aren't dropped to make room. The log says whenever the share changes.

Readers use the memory that's left. A large question waits until there's enough for its answer, and gets `ERR busy` if that takes too long. If other readers' unread replies hold the memory, too long can be a second, so ask again. A request of over 32 KB also waits its turn to be read, and a question that takes over 20 ms waits its turn to be answered. A new connection also gets `ERR busy` if there are too many. A reader that stops reading a large reply is disconnected after a minute, or after two seconds if memory is short. So a reply is whole only when its last line has arrived, with the newline.

A reader may close its sending side once it has asked. It waits as long as any other, and gets the same reply.

With `--memory 512M` and short names, about 1.1 million histograms fit. In one such run, the collector took 15,000 reports a second, used under 170 MB, and found a percentile of them all in 0.3 s. In another, a SERIES of them all in 10,080 steps took 0.8 s.

## Expiry
Nothing expires unless you pass `--keep`, as in `--keep 168h` for a week. A minute then expires as soon as it ended that long ago by the collector's clock, whether or not it has rows, and its rows are usually removed within seconds.
- A report for an expired minute gets status 7 and changes nothing, even if it's a repeat. An invalid one still gets 2, and one with no observations gets 0.
- Expired rows never get another report refused as full, or coarsened. Until they're removed, a report that would get status 6, or be coarsened to save memory, gets 1 and changes nothing. Send it again in a second or two.
- A question whose period starts in an expired minute gets `ERR expired kept_from=TIME`, where TIME is the first minute that hasn't expired.
- Those refusals leave no mark. If the clock is put back, or you restart with a longer `--keep` or none, only the minutes up to the latest that lost a row stay expired.

## Hours
With `--hourly-after 2h`, an hour of UTC is *closed* as soon as it ended two hours ago by the collector's clock, whether or not it has rows. Within seconds, each host's minutes of it are rolled up into one histogram for each service. So is data that's already saved, even on a full collector, and reports and questions are served meanwhile. With `--memory 512M`, a full 1.1 million minutes took about 12 s.
- The hour has the coarsest scale among its own minutes, and the same share of `--memory` as any other histogram. It's held to that share only once all the closed hours are rolled up.
- A report for a closed hour gets status 8 and changes nothing, even if it's a repeat. An invalid one still gets 2, one with no observations 0, and an expired one 7.
- A question may cover any mix of whole closed hours and open minutes. If `from` or `until` is inside a closed hour, it gets `ERR hourly from=TIME until=TIME`, which is the shortest period around it that cuts none. A bad request's error and `ERR expired` come first.
- Otherwise, a SERIES with a step that starts or ends inside a closed hour gets `ERR step_in_closed_hour open_from=TIME`, where TIME is the first minute after all the closed hours. Ask from then on, if that's before `until`, or in steps of whole hours.
- A closed hour expires whole, as soon as any minute of it has. That's up to 59 minutes earlier than `--keep` says.
- Refusals leave no mark. If the clock is put back, or you restart with a longer `--hourly-after` or none, only the hours up to the latest in which anything was rolled up stay closed.
- A build from before this option won't start on data that has been rolled up.

### A week of 200 hosts
    tmp/main --listen 127.0.0.1:9000 --memory 512M --keep 169h --hourly-after 1h

The 169th hour is there because an hour expires whole. This keeps one to two hours of minutes, so a service whose 200 hosts report each minute has at most about 58,000 histograms. These widths of the p99's bounds were measured with a full week saved, and as many minutes as there are just before an hour closes:

| `--hourly-after` | Share | The last hour | The whole week |
|-|-|-|-|
| `1h` | 512 buckets | 1.1% (scale 6, as sent) | 2.2% (scale 5) |
| `2h` | 256 buckets | 2.2% (scale 5) | 4.4% (scale 4) |

The hosts sent log-normal latencies at scale 6, in about 310 buckets a minute and 520 an hour. Hours that fit in the share would stay at 1.1%. The run didn't take a week: each closed hour was sent as one report from each host, and the second row comes from adding a third hour of minutes. A question about the whole week took about a second.
