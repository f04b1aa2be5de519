# Reviews

## 2027-01-08, of db4b7dc
One bug. All of this was seen in the built relay, on real sockets. K is any well-formed code.

### Bug: a caller who goes silent partway through a message loses the frames that they're owed
A phone whose line stalls will often be partway through sending a frame. Here Ann sends `ping` every 25 s.

    ann> host K 100 | text both, 3 t140 1
    bob> join K 100 | text both, 9 t140 1
    bob> pace 1

Ann sends `frame 1 3 2\nhi\n` five times. Bob gets one, and four wait. He sends `ping\nframe 1 9 5\nhe` in one write, and then nothing more, but goes on reading.

- **Right:** `pong`, and after 60 s the four frames and then `ended idle`. README.md says that the waiting frames that aren't late "are all sent before `ended`", except at a shutdown. That's what he gets if he sends only the `ping`.
- **Seen:** `pong`, and after 60 s `ended idle` and a clean close. The four frames never arrive, and Ann gets `ended peer_left` with no `dropped`, so neither can tell that anything was lost. A whole frame in place of the `ping` does the same. It happened in 7 of 8 such calls.

It also happens without pacing. Agree on a picture with the same numbers, and have Ann send eight frames of 60,000 bytes, none of which is dropped. Bob makes the same last write, and reads nothing for 70 s.

- **Right:** at 60 s Ann gets `ended peer_left` and K is free. Bob reads all eight frames, `pong` and `ended idle`. NOTES.md says that every frame that the relay takes for him is delivered, and that his network may take nothing for two minutes. Again, that's what happens after only the `ping`.
- **Seen, in 4 of 6 calls:** Bob reads two frames and then a reset, with no `ended`. `host K …` gets `code_in_use` at 62 s, and Ann is only told at 65 s. The relay logs `cleanup failed`.

### For the owner to decide
These follow the rules as they're written, but could hurt a user. Each was tried.

1. **README.md's advice on redialing can put a host in a call with herself.** Ann hosts under K, and loses her network while she waits. Her new `host K` gets `code_in_use`, so she sends `join K`, as advised, and gets `agreed 1` with her own dead connection. Her frames go nowhere, with no `dropped`, for up to a minute. Meanwhile Bob's `join` gets `no_such_call`, and his `host` gets `code_in_use`. This bears on the open question in NOTES.md.
2. **Anyone who has seen a code can pose as the other caller.** After Ann's call ends, Cy hosts under K first. Ann gets `code_in_use`, joins as advised, and Cy gets her frames. Nothing tells her that he isn't Bob. README.md warns of this, but rule 7 in NOTES.md says that nobody else gets in.
3. **A `bye` doesn't free the code while 768 KiB is held for its sender.** Bob stopped reading under a full backlog, and sent 8,000 pings and `bye`. His `host K` got `code_in_use`, and Ann was only told after 120 s.
4. **Closing without reading `ended` can lose the end of a burst.** Ann had a frame unread, so her close was a reset, and Bob was still sending. When she sent 1,000 four-byte frames and `bye` and closed at once, he got only 481 of them in 7 of 100 calls. Bursts of 250 lost none. README.md could tell apps to wait for `ended`.

These are recorded as settled, and behave as recorded:
- A caller who reads 16 kbit/s of 500, and doesn't pace, can't lower their limit by answering `proposed`. It expired at 125 s, and they read it at 158 s.
- A plain `accept 2` after a collision accepts the peer's proposal.
- A second change drops frames that are still on their way under the first agreement.
- A caller who has lowered their limit to 200 still gets 64 KiB pictures under the old agreement, unmetered.
- A caller who doesn't name `height` can be given `height=2160`.

### Tried, with nothing wrong
- 1,353 random calls of 200 commands, all redialed under one code, against a model written for this review. They had up to 8 streams, 16 formats to a stream and 8 parameters, with changes, collisions, windows and drops for room. Every line and payload matched.
- The limits on lines, frames and numbers, odd codes and spacing, and payloads that look like commands, HTTP, TLS or STUN.
- Both 120-second deadlines and late frames on the real clock, a change at 60 kbit/s, and a caller who never reads.
- Redials after `bye`, a close, a half-close and a reset. A `host` can outrun the old connection's end, and has to be tried again, as README.md says.
- Fifty hosts racing for one code, a full relay with 64 MB, a shutdown, and a restart after a kill.
- A stranger's 3,000 refused joins with 15 KB offers, which held up another call's frames by 6 ms at most.
- Three million frames, and 200,000 short calls that ended in resets beside an open one. Memory stayed under 4 MB.

## 2027-01-08, of a0b3189
A second look at the same code, where the review above didn't go. One new bug, seen in the built relay on real sockets. The bug above is still open.

### Bug: when a call ends, a caller who's behind and still sending can hang for two minutes, and lose their frames
Bob's app has one loop on a blocking socket: it sends a frame, and then reads some of what has arrived. He can't know that the call is over until he gets to `ended`. Ann reads everything, and sends `ping` every 20 s.

    ann> host K 6000 | picture both, 2 h264 100-2500
    bob> join K 6000 | picture both, 8 h264 100-2500

**After an ordinary `bye`.** Bob's `SO_SNDBUF` is 65,536. Ann sends eight frames of 60,000 bytes, 10 ms apart, none of which is dropped, and then `bye`. Every 100 ms, Bob sends a frame of 25,000 bytes and reads 2,500 bytes. So he sends 2,000 kbit/s, within the agreed 2,500, and reads 200.

- **Right:** in about 20 s he reads all eight frames and `ended peer_left`. NOTES.md says that a caller whose peer hangs up "still gets all that was carried before that", and that a caller's frames wait "only while the relay holds 768 KiB for them". If Ann doesn't hang up, the same app gets every frame (10 of 10 calls).
- **Seen, in 7 of 7 calls:** the relay stops taking his bytes after about 2 s, so his send blocks, for 119 s. Then he's reset. He has two of the eight frames and no `ended`. Ann got `ended bye` and no `dropped`, and nothing is logged.
- A paced caller can lose frames in the same way, and so can one who sent the `bye` himself (3 of 3 each). It depends on the backlog and the buffers: 8, 12 and 16 frames failed, and 10 and 14 didn't. I didn't see this case with Linux's default send buffer.

**After `idle`, `too_long` or `bad_command`,** it happens with the default buffers too. Ann sends 16 such frames, none of which is dropped, and stays. Bob's phone stalls for 65 s, between two messages. Then every 40 ms he sends a frame of 10,000 bytes and reads 1,000 bytes.

- **Right:** all 16 frames and `ended idle`, in about 40 s. NOTES.md says that every frame that the relay takes for him is delivered.
- **Seen:** his send blocks for 116 s, and then he's reset, with five frames and no `ended`. So he never learns why the call ended. It's the same if, in place of the stall, he sends one frame of 65,537 bytes or the line `hello`, and if he stalls for 65 s after Ann's `bye` (3 of 3 each). With a stall of 55 s after her `bye`, he gets everything.

An app that reads in a thread of its own got everything after a `bye` (26 of 26). README.md doesn't ask for one.

### For the owner to decide
1. **On a slow line, a paced caller's text can wait for the whole call.** The streams were sound, picture and text, in that order, and Bob sent README.md's `pace 16000 sound=300 picture=300`. Ann sent 2,500 kbit/s, with a text frame each second, and he read 1,000. None of the 90 text frames arrived until she hung up at 90 s, and none was reported. That follows the rule on importance, but README.md's advice on text only says not to name it. It could also say to rank it above pictures.
2. **A stranger can keep the relay full without ever being in a call.** With room for 160 connections, 160 that each sent `join x y` every 45 s kept their places for as long as I tried, which was 135 s. Everyone else got `ended full`, as a redial would. The listener's documentation limits a public address to half of the places, which I couldn't try here.

### Tried, with nothing wrong
- Backlogs of 960 KB read at 16 and 32 kbit/s, for up to eight minutes, after either caller's `bye`, a half-close or a bad command, by a caller who sends only pings or nothing.
- A full outbox that holds up its caller's frames for 30, 70 and 110 s, also partway through one.
- A frame that takes over a minute to arrive, messages that are always split across writes, a call sent a byte at a time, and a half-close partway through a message.
- A host who waits five minutes, and a relay that's paused for 14 s across its callers' idle deadline.
- Shutdowns under traffic, with 3,500 calls, and by SIGINT. Everyone got `ended shutdown`, but for callers who read 160 kbit/s or less behind a backlog, who were reset after 5 s.
- A full relay of 32 and of 128 MB, with the largest offers, three agreements to a call and every outbox flooded. It used about half of its memory.
- 1,000 redials on a relay that was full, half of them with the old connections left open.
- Bursts of up to 200,000 small frames, none of which was dropped.
- 300 strangers sending the joins that are costliest to negotiate, which held up another call's frames by 19 ms at most.
- Memory, which stayed under 8 MB over 360,000 short calls that ended cleanly beside an open one, 1.5 million paced frames behind a queue that never emptied, and 300,000 changes to one call.
