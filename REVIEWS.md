# Reviews

## 2027-01-08, of db4b7dc
One bug. All of this was seen in the built relay, on real sockets. K is any well-formed code.

### Bug: a caller who goes silent partway through a message loses the frames that they're owed
A phone whose line stalls will often be partway through sending a frame. Here Ann sends `ping` every 25 s.

    ann> host K 100 | text both, 3 t140 1
    bob> join K 100 | text both, 9 t140 1
    bob> pace 1

Ann sends `frame 1 3 2\nhi\n` five times. Bob gets one, and four wait. He sends `ping\nframe 1 9 5\nhe` in one write, and then nothing more, but goes on reading.

- **Right:** `pong`, and after 60 s the four frames and then `ended idle`. README.md says that the waiting frames that aren't late "are all sent before `ended`", except at a shutdown. That's what he gets if he sends only the `ping`.
- **Seen:** `pong`, and after 60 s `ended idle` and a clean close. The four frames never arrive, and Ann gets `ended peer_left` with no `dropped`, so neither can tell that anything was lost. A whole frame in place of the `ping` does the same. It happened in 7 of 8 such calls.

It also happens without pacing. Agree on a picture with the same numbers, and have Ann send eight frames of 60,000 bytes, none of which is dropped. Bob makes the same last write, and reads nothing for 70 s.

- **Right:** at 60 s Ann gets `ended peer_left` and K is free. Bob reads all eight frames, `pong` and `ended idle`. NOTES.md says that every frame that the relay takes for him is delivered, and that his network may take nothing for two minutes. Again, that's what happens after only the `ping`.
- **Seen, in 4 of 6 calls:** Bob reads two frames and then a reset, with no `ended`. `host K …` gets `code_in_use` at 62 s, and Ann is only told at 65 s. The relay logs `cleanup failed`.

### For the owner to decide
These follow the rules as they're written, but could hurt a user. Each was tried.

1. **README.md's advice on redialing can put a host in a call with herself.** Ann hosts under K, and loses her network while she waits. Her new `host K` gets `code_in_use`, so she sends `join K`, as advised, and gets `agreed 1` with her own dead connection. Her frames go nowhere, with no `dropped`, for up to a minute. Meanwhile Bob's `join` gets `no_such_call`, and his `host` gets `code_in_use`. This bears on the open question in NOTES.md.
2. **Anyone who has seen a code can pose as the other caller.** After Ann's call ends, Cy hosts under K first. Ann gets `code_in_use`, joins as advised, and Cy gets her frames. Nothing tells her that he isn't Bob. README.md warns of this, but rule 7 in NOTES.md says that nobody else gets in.
3. **A `bye` doesn't free the code while 768 KiB is held for its sender.** Bob stopped reading under a full backlog, and sent 8,000 pings and `bye`. His `host K` got `code_in_use`, and Ann was only told after 120 s.
4. **Closing without reading `ended` can lose the end of a burst.** Ann had a frame unread, so her close was a reset, and Bob was still sending. When she sent 1,000 four-byte frames and `bye` and closed at once, he got only 481 of them in 7 of 100 calls. Bursts of 250 lost none. README.md could tell apps to wait for `ended`.

These are recorded as settled, and behave as recorded:
- A caller who reads 16 kbit/s of 500, and doesn't pace, can't lower their limit by answering `proposed`. It expired at 125 s, and they read it at 158 s.
- A plain `accept 2` after a collision accepts the peer's proposal.
- A second change drops frames that are still on their way under the first agreement.
- A caller who has lowered their limit to 200 still gets 64 KiB pictures under the old agreement, unmetered.
- A caller who doesn't name `height` can be given `height=2160`.

### Tried, with nothing wrong
- 1,353 random calls of 200 commands, all redialed under one code, against a model written for this review. They had up to 8 streams, 16 formats to a stream and 8 parameters, with changes, collisions, windows and drops for room. Every line and payload matched.
- The limits on lines, frames and numbers, odd codes and spacing, and payloads that look like commands, HTTP, TLS or STUN.
- Both 120-second deadlines and late frames on the real clock, a change at 60 kbit/s, and a caller who never reads.
- Redials after `bye`, a close, a half-close and a reset. A `host` can outrun the old connection's end, and has to be tried again, as README.md says.
- Fifty hosts racing for one code, a full relay with 64 MB, a shutdown, and a restart after a kill.
- A stranger's 3,000 refused joins with 15 KB offers, which held up another call's frames by 6 ms at most.
- Three million frames, and 200,000 short calls that ended in resets beside an open one. Memory stayed under 4 MB.
