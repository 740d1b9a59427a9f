# Notes

## Rules that must always hold
1. Merging and rolling up never gain or lose an observation, or give it to another host, service or hour, even across a crash. Where memory is ample, a question that cuts no closed hour gets the same reply before, during and after a roll-up.
2. A report counts once, however often it arrives, and one that was acknowledged as saved survives a crash.
3. The same saved reports give the same buckets, in whatever order they arrive. Where memory is short, that holds only if no expiry or roll-up falls between them, and a row that was still waiting to be shrunk may keep its precision after either.
4. The true percentile lies within the bounds that I'm told, and an answer is never finer than the coarsest histogram that went into it.
5. A host's true part of the slow tail lies within the bounds that I'm told, and no host is listed after one that must have less of it, as the hosts' own buckets show.
6. An answer covers exactly the period that I asked about, with none of it expired, or I'm refused. Each line of a SERIES covers exactly its step, so the lines' counts add up to the first line's, even while reports arrive. A refusal never recommends the very question that it refused.
7. Readers can't stop the collector or keep reports out, however they send their questions, and whether or not they've closed their sending side or left. Each gets all its replies, in order, and I can always tell a whole reply from one that was cut short.
8. A report that's already too old when it arrives never makes an answer coarser, or gets another report refused. Data that has expired never makes a new report coarser, or gets it refused as full.

## Other rules

### Reports
- A report with no observations is acknowledged as saved, and has no effect. It doesn't use up its id.
- A datagram that doesn't begin with a whole header, up to the host's name, gets no reply.
- Names are case-sensitive.
- Once the collector is full or a host is over its quota, which reports are refused depends on their order.

### Questions
- A percentile is the nearest rank: of n observations, the p-th percentile is the ⌈p·n/100⌉-th fastest, and the 0th is the fastest. Nothing is interpolated.
- A named host with no reports isn't an error. It's just left out of `hosts`.
- A period that's empty or backward is refused.
- TAIL's `n` may be from 0 to 2^56. It and SERIES's `step` may have a sign or leading zeros, so `+5` and `05` are 5.
- A SERIES' steps with no observations count toward the limit of 10,080, and so does a short last one.
- For TAIL's order, a latency may be anywhere in its bucket, and not just at a whole nanosecond. That only matters under a microsecond.
- Of hosts that are likely to have as much of the tail as each other, which is judged to within about one observation if their scales differ, TAIL lists the higher `at_least` first, and then goes by name.

### Connections and turns
- `--listen` can't have port 0, since UDP and TCP use the same number.
- There are at most as many connections as fit in half of the process's memory limit, at 128 KB each.
- An unknown command or an empty line, a line of over 1 MiB, or a long request that doesn't get its turn, closes the reader's connection. Other errors leave it open.
- One request of over 32 KB is read at a time for each 8 MB of `--memory`, or two if that's more, and an address may have half of those places. One that waits 20 s for its turn gets `ERR busy`.
- Questions start one at a time, each after the reports that are waiting, or about 64 of them in a flood. That wait has no limit, and never ends in `ERR busy`.
- A question that isn't parsed and answered in 20 ms starts again when it has a turn, with the rows as they are then. Two of those are answered at a time, and an address may have one of the places. One that waits 60 s for its turn gets `ERR busy`.
- A reader that has left can't be told from one that has closed its sending side, so it keeps its connection and its place until it's answered or its wait runs out.

### Memory, expiry and hours
- A row that's over its share of the memory is coarsened even if others leave theirs unused. The share depends only on what has been reported, and not on its order, which is how rule 3 holds.
- A question sees each row as it will be once it's shrunk to its share, except that it sees hours as they're saved while a roll-up is unfinished.
- `--keep` goes by the collector's clock, so a clock that jumps ahead removes rows early, and for good. With `--hourly-after` it likewise rolls up the current hour, whose reports then get status 8 even once the clock is right.
- A question is judged by the clock when its rows are read, so one whose first minute expires while it waits gets `ERR expired`, and one that cuts an hour that closes meanwhile gets `ERR hourly` or `ERR step_in_closed_hour`.
- A report for a closed hour gets 8 where it would otherwise get 3, 4, 5 or 6.
- A report that arrives during a roll-up is judged by the memory that's been given back so far, so it may still be coarsened, or get 6.
- While expired rows remain, a report that's short of memory gets 1 at once, even if it will still be short once they're gone. With `--keep`, that's up to about a second after each minute expires.
- Until expired rows are removed, they count toward the share that a question sees. So an answer may be coarser for that moment, though the saved rows aren't.
- An hour that has an expired minute when it closes is removed without being rolled up, so it doesn't stay closed.
- A removal that a restart cut short in the middle of a minute is finished even without `--keep`, since nobody can read that minute's other rows.
