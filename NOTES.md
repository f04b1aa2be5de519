# Notes

## Open questions
None.

## Rules that must always hold
1. I'm never given a stream, a direction, a format or a rate that I didn't say I can handle, or a parameter outside the range that I gave for it.
2. The agreed streams together never need more bandwidth than either of us has.
3. When bandwidth is short, the streams that matter least to us suffer first.
4. A frame reaches me unchanged, labeled with the agreement that it was sent under, and with my own number for the format that it's really in.
5. The agreement only changes once both of us have accepted that very change.
6. A proposal that's refused, rejected, ignored or crossed by another leaves our call as it was.
7. Nobody else gets into our call or receives its frames.
8. If what's sent to me arrives in under two minutes, and I answer and switch as soon as I read it, I never miss a proposal or lose a frame to either 120-second deadline.
9. When I accept my own proposal by name, I never accept my peer's instead, nor the other way round.
10. While our call lasts, each frame that I send reaches my peer once, or I'm told once that it was dropped, never both. A stream's frames never arrive out of order.
11. If I pace, no frame goes ahead of a more important one that's waiting, or past my full window while the call lasts.
12. As soon as my call has ended, I can open a new one under the same code.
13. A call that I begin with `host` works just as one that I begin with `open`.
14. However my call ends, but for a shutdown, if I read within the limits below I get every frame that I'm owed and then `ended`, whatever I'm sending and wherever I stopped.
15. Nothing that I send after my call has ended reaches anyone, or keeps my connection open beyond those limits.
16. Nobody can take back a code whose call only looks alive, since anyone with the code could then end a live call.

## Other rules
- Streams go down to their minimum, least important first, before any is dropped. A caller who wants good sound at any price declares a high minimum for it.
- A stream that both callers offer as `both` is never made one-way, since the relay shouldn't pick who's silenced. It's kept in both directions or dropped, even if that means a `join` is refused.
- A parameter that a caller doesn't name is unlimited for them, so one who doesn't mention `height` can be given `height=2160`. A feature that an old release can't decode needs a format name of its own.
- A limit counts both directions, so a two-way stream costs twice its rate. It bounds the agreement, and frames aren't metered against it.
- For a caller who doesn't pace, every frame that the relay takes is delivered, in order, however stale. So news of a change waits behind all of their frames.
- A paced frame counts as sent, and stops waiting, as soon as the window has room for it, even if the caller's socket hasn't. From then on it's never dropped or passed.
- A frame that has waited exactly its limit is late. Frames that are found to be late together are reported oldest first, and a later `pace` doesn't save one that was already late.
- A `got` with a whole number of any length is a count, so a huge one is refused and doesn't end the call.
- The first agreement takes effect as the second caller joins. A change needs an `accept` from both, including its proposer.
- There are no accounts and no encryption. Anyone who can reach the port may open a call, and anyone who has its code may join it. Nobody owns a code between calls, so anyone may host under one that's free, and the relay doesn't judge whether it's easy to guess.
- A frame is dropped while the relay holds 512 KiB for its receiver, and a proposal is refused at 768 KiB. Each message counts for 64 bytes more than its size, and that includes a waiting frame, with its `frame` line. Nothing but frames is ever dropped from a running call.
- A caller who's behind in reading is still heard. Only while their call lasts and the relay holds 768 KiB for them do their commands and frames wait. A caller whose network takes nothing for two minutes is cut off, with no `ended`.
- A caller who has stopped reading may stay for those two minutes, as long as they go on sending. A network reports what it has taken in steps of up to all that it holds, so a shorter wait would cut off callers who are reading steadily.
- Silence partway through a line or a payload ends the call just as silence between messages does, 60 seconds after the last whole message.
- Closing the sending side of a connection counts as `bye`.
- A caller counts as having been sent a `proposed` or an `agreed` once the relay has written it to their socket. So a proposal stays open for as long as it waits behind either caller's backlog.
- A replaced agreement stops carrying frames at once if its successor is replaced too, even within the 120 seconds.
- Either caller may reject an open proposal, even after making or accepting it. Accepting twice counts once.
- An `accept`, a `reject` or a frame is judged when the relay gets to it. So the time that it spends on its way there, or waiting while its sender's outbox is full, counts against the same 120 seconds.
- A proposal that's rejected or expires uses up its id, so the ids of agreements can have gaps.
- An agreement has at least one stream, so a call can't be put on hold by proposing none.
- A refused `join` leaves the code usable, and the host isn't told. A call takes one guest, and a caller who loses their connection can't rejoin it. A redial is a new call.
- Once a call has ended, whatever its caller sends is taken and ignored, even if it's no message at all. It gets no reply, and doesn't change the reason in `ended`.
- The connections of an ended call may outlast it. Nothing that they send or are still owed, nor their closing, touches a later call under the same code.
- `host` is split at single spaces, as `join` is. So an empty code between two spaces is `bad_code`, and an empty offer after a space is `bad_limit`, as it is for `open`.
- A caller whose peer hangs up still gets all that was carried before that, but for waiting frames that are late. After writing `ended`, the relay gives them up to four minutes to read it, as long as they go on sending once a minute. A shutdown ends every call at once, and discards what's still held. It takes up to 6 seconds if a caller is stalled.
