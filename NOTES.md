# Notes

## Open questions
None.

## Rules that must always hold
1. I'm never given a stream, a direction, a format or a rate that I didn't say I can handle, or a parameter outside the range that I gave for it.
2. The agreed streams together never need more bandwidth than either of us has.
3. When bandwidth is short, the streams that matter least to us suffer first.
4. A frame reaches me unchanged, labeled with the agreement that it was sent under, and with my own number for the format that it's really in.
5. The agreement only changes once both of us have accepted that very change.
6. A proposal that's refused, rejected, ignored or crossed by another leaves our call as it was.
7. Nobody else gets into our call or receives its frames.
8. If what's sent to me arrives in under two minutes, and I answer and switch as soon as I read it, I never miss a proposal or lose a frame to either 120-second deadline.
9. When I accept my own proposal by name, I never accept my peer's instead, nor the other way round.
10. While our call lasts, each frame that I send reaches my peer once, or I'm told once that it was dropped, never both. A stream's frames never arrive out of order.
11. If I pace, no frame goes ahead of a more important one that's waiting, or past my full window while the call lasts.
12. As soon as my call has ended, I can open a new one under the same code. The old call's connections may outlast it, and never touch the new one.
13. A call that I begin with `host` works just as one that I begin with `open`.
14. However my call ends, I get every frame that I'm owed and then `ended`, whatever I'm sending and wherever I stopped, within these limits. Nothing that I send after the end reaches anyone, gets a reply, changes the reason in `ended` or stretches a limit.
    - My network may take nothing for up to two minutes, during the call or after it. Then I'm cut off, with no `ended`. A network reports what it has taken in steps of up to all that it holds, so a shorter wait would cut off callers who are reading steadily.
    - Once `ended` is written, I have up to four minutes to read it, as long as I send something once a minute.
    - A shutdown ends every call at once, and discards what's still held. It takes up to 6 seconds if a caller is stalled.
15. Nobody can take back a code whose call only looks alive, since anyone with the code could then end a live call.

## Other rules
**Reading messages**
- A dial is split at single spaces, and has none before it. So an empty code between two spaces is `bad_code`, and an empty offer after a space is `bad_limit`. A command in a call may have spare spaces.
- A line may end with CR LF, but a payload has to be followed by a bare newline.
- A number may have leading zeros, which the relay doesn't repeat. A `got` with a whole number of any length is a count, so a huge one is refused and doesn't end the call.
- A byte that isn't UTF-8 is an ordinary mistake in a dial's offer, and `bad_command` in a command's line. A payload may hold any bytes.
- Closing the sending side of a connection counts as `bye`.

**Dialing**
- A `join` is refused for a mistake in its offer before its code is looked up, and never for `bad_code`. The host isn't told of a refused one.
- A refused dial counts as a message, so a connection that sends one each minute keeps its place without being in a call.
- A call takes one guest, and a caller who loses their connection can't rejoin it.

**Changes**
- A `propose` is refused for `congested`, `no_peer`, a mistake in its offer, `collision` or an offer that can't work, in that order.
- An agreement has at least one stream, so a call can't be put on hold by proposing none.
- Either caller may reject an open proposal, even after making or accepting it. Accepting twice counts once.
- A proposal that's rejected or expires uses up its id, so the ids of agreements can have gaps.
- Both 120-second deadlines start when the relay has written the line to the socket, so a proposal stays open for as long as it waits behind either caller's backlog. An `accept`, a `reject` or a frame is judged when the relay gets to it, even if that's after a wait for its sender's outbox.

**Backlogs**
- A frame is dropped while the relay holds 512 KiB for its receiver. At 768 KiB their peer's proposals are refused, and their own commands and frames wait while the call lasts. Short of that, a caller who's behind in reading is still heard.
- Each message counts for 64 bytes more than its size, and that includes a waiting frame, with its `frame` line. Nothing but frames is ever dropped from a running call.

**Pacing**
- A paced frame counts as sent, and stops waiting, as soon as the window has room for it, even if the caller's socket hasn't. From then on it's never dropped or passed.
- Frames that are found to be late together are reported oldest first, and a later `pace` doesn't save one that was already late.
