# Call relay
A TCP relay for two callers whose apps support different formats. It picks the streams that both can handle within their bandwidth, carries their frames while translating each side's format numbers, and lets them change the agreement mid-call.

    stet build
    tmp/main --listen 127.0.0.1:9000

Calls are kept in memory. There are no accounts and nothing is encrypted, so anyone who can reach the port may open a call.

## A call
Connect twice, as with `nc 127.0.0.1 9000`. Below, `ann>` is what Ann sends and `ann<` is what she gets. Use the code that the relay gives you.

    ann> open 2000 | sound both, 111 opus 16-64 | picture both, 96 av1 200-900, 97 h264 300-1500 height=360-1080
    ann< waiting CODE
    bob> join CODE 1000 | sound both, 8 opus 16-32 | picture both, 96 h264 100-800 height=240-720
    bob< agreed 1 | sound both, 8 opus 32 | picture both, 96 h264 468 height=360-720
    ann< agreed 1 | sound both, 111 opus 32 | picture both, 97 h264 468 height=360-720
    ann> frame 1 111 5
    ann> hello
    bob< frame 1 8 5
    bob< hello

Bob's network gets worse, so he proposes a lower limit, with new numbers. The picture no longer fits.

    bob> propose 100 | sound both, 9 opus 16-32 | picture both, 8 h264 100-800
    bob< proposed 2 you | sound both, 9 opus 32
    ann< proposed 2 peer | sound both, 111 opus 32
    bob> accept 2
    bob< accepted 2
    ann> accept 2
    ann< agreed 2 | sound both, 111 opus 32
    bob< agreed 2 | sound both, 9 opus 32
    ann> frame 2 111 2
    ann> hi
    bob< frame 2 9 2
    bob< hi
    ann> bye
    ann< ended bye
    bob< ended peer_left

## A redial
With `host`, you bring the code, so it can go into an invitation ahead of time, and two callers can find each other again. It's exactly 32 of `0-9 a-f`: one that the relay gave out before, or 16 random bytes that your app drew, in hex. A code is free the moment that its call ends, however it ends. Here the call above is over, and both are on new connections. They've settled that Bob hosts. Ann is early, so she tries again.

    ann> join CODE 2000 | sound both, 111 opus 16-64
    ann< refused join no_such_call
    bob> host CODE 1000 | sound both, 8 opus 16-32
    bob< waiting CODE
    ann> join CODE 2000 | sound both, 111 opus 16-64
    ann< agreed 1 | sound both, 111 opus 32
    bob< agreed 1 | sound both, 8 opus 32

That's a new call, from the two new offers and with nobody pacing, and it works just as if Bob had begun it with `open`.

A `host` is refused for `bad_code`, for a mistake in the offer, or for `code_in_use` while a call under that code is waiting or under way, in that order.

**Settle beforehand who hosts.** That one only ever tries `host`, and the other only `join`, each until it works. A host who joins after `code_in_use` can end up in a call with their own dead connection, which shuts their guest out.

A lost connection can hold the code for a minute, or for two if the relay holds 768 KiB for it, even after its `bye`. A guest who joins a dead host gets `ended peer_left`, and joins again on a new connection.

Anyone who knows a code can host or join under it, including the guest of an earlier call, and can tell whether it's in use. So don't use one that could be guessed, and draw a new one to call someone else.

## Offers
    LIMIT | STREAM DIRECTION, NUMBER FORMAT KBPS PARAMETER=RANGE …, NUMBER FORMAT KBPS … | STREAM …

- LIMIT is in kbit/s, for both directions together. KBPS is a range, for one direction, and starts at 1 or more.
- List the most important stream first, and each stream's best format first. DIRECTION is `send`, `receive` or `both`.
- NUMBER is your own number for the format, from 0 to 255, and may appear once in an offer. A format may be listed again under another number, with other ranges.
- A range is `16-64` or just `64`, up to 1,000,000,000. A name has 1 to 32 of `a-z 0-9 _ - .`, and means nothing to the relay.
- An offer has up to 8 streams, each with up to 16 formats, each with up to 8 parameters.

Streams and formats are matched by name, and all their ranges have to overlap. A caller who doesn't name a parameter puts no limit on it, so a feature that an old release can't decode needs a format name of its own. Both are ranked by the sum of their places in the two lists, and the order of the caller who opened or hosted the call settles a tie. Going down the ranking, a stream is kept if its cheapest form still fits the lower limit. Then each kept stream in turn gets its best format and highest rate that leave room for the cheapest forms of those below it. So if you want good sound at any price, declare a high minimum for it. A stream that you both offer as `both` is kept in both directions or dropped, since the relay shouldn't pick who's silenced.

An agreement lists its streams in the same way, with your own directions and numbers, one rate, and the range of each parameter that you both allow.

## Messages
A message is a line of up to 16 KiB. A `frame` line is followed by SIZE bytes, up to 64 KiB, and a newline.

| You send | You get | Your peer gets |
|-|-|-|
| `open OFFER` | `waiting CODE` | |
| `host CODE OFFER` | `waiting CODE` | |
| `join CODE OFFER` | `agreed 1 STREAMS` | the same |
| `frame ID NUMBER SIZE` | nothing, or `dropped ID NUMBER WHY` | `frame ID THEIR_NUMBER SIZE`, unless it was dropped |
| `propose OFFER` | `proposed ID you STREAMS` | `proposed ID peer STREAMS` |
| `accept ID`, `accept ID you` or `accept ID peer` | `accepted ID`, or `agreed ID STREAMS` once both have | `agreed ID STREAMS` once both have |
| `reject ID` | `rejected ID you` | `rejected ID peer` |
| `pace WINDOW STREAM=MS …` | `paced` | |
| `got COUNT` | nothing but the frames that now fit your window | |
| `ping` | `pong` | |
| `bye` | `ended bye` | `ended peer_left` |

Begin with `open`, `host` or `join`, and use the rest once one has succeeded. Send a whole message at least once a minute. Part of one doesn't count.

**Changes.** A proposal replaces your own offer, and is negotiated against the one that your peer has in force. It needs an `accept` from both callers, including its proposer. Only one can be open at a time, and 120 seconds after both callers have been sent it, they get `expired ID`. Read `proposed` before you send a plain `accept ID`, since after a collision the id is your peer's proposal. Switch to a new agreement as soon as you read its `agreed`, and keep the one before for reading. A caller's frames under that one are carried, with its id and its numbers, until 120 seconds after they were sent `agreed`. The relay can't know when you've read a line, so if your network holds more than two minutes of data, you can still miss either deadline. The time that your own messages take to reach it counts too.

**Accepting without waiting.** An `accept` may say whose proposal it means, with the word that `proposed` shows you: `you` for your own, and `peer` for your peer's. With the wrong word you get `refused accept no_such_proposal`, and nothing changes. So it's safe to accept your own proposal as you make it, however far behind you are in reading:

    bob> propose 100 | sound both, 9 opus 16-32
    bob> accept 2 you
    bob< proposed 2 you | sound both, 9 opus 32
    bob< accepted 2

A proposal's id is one more than the last in the call. If you guess it wrong, accept again when you read `proposed`. Switch to one change before you accept the next, because a replaced agreement stops carrying frames as soon as its successor is replaced.

**Hanging up.** After `bye`, read up to `ended` before you close. Closing sooner can reset the connection, and then your peer may lose the last frames that you sent, and neither of you is told. However a call ends, it's safe to go on sending until you've read `ended`, since the relay takes it and ignores it.

**When something goes wrong.**
- `refused COMMAND WHY` changes nothing. WHY is `nothing_in_common`, `too_little_bandwidth`, `no_such_call`, `bad_code`, `code_in_use`, `no_peer`, `collision`, `no_such_proposal`, `congested`, `bad_pace`, `not_paced`, `too_many` or a mistake in the offer, such as `repeated_number`.
- A frame is `dropped` for `no_such_agreement`, `not_agreed`, `congested` if your peer is too far behind in reading, or `late`. If your peer paces, that can come long after you sent the frame. It always has the id and number that you gave.
- `ended WHY` closes the connection. WHY is `bye`, `peer_left`, `bad_command`, `too_long`, `idle`, `full` or `shutdown`.

## Pacing
Ordinarily you get every frame that the relay takes, in order, so on a slow line sound runs later and later, and news of a change waits behind it. To keep the call live, say how much may be on its way to you. The rest waits in the relay, where sound can pass pictures and stale frames can be dropped.

    bob> pace 16000 sound=300 picture=300
    bob< paced
    bob< frame 1 8 5
    bob< hello
    bob> got 1

WINDOW is 1 to 1,000,000 bytes. Up to eight different streams may follow, agreed or not, each with a limit of 1 to 60,000 ms. Pacing covers the frames after `paced`, for the rest of the call. A later `pace` replaces all the settings, for waiting frames too.

`got COUNT` says how many frames you've read since your first `paced`, and a count no higher than before changes nothing. Send it after each frame.

- **The window.** A frame is on its way from when it's sent until a `got` covers it, and counts for its SIZE plus 64. A frame of any size is sent as soon as less than WINDOW is on its way. Other lines never wait for the window, and pass the waiting frames.
- **Importance.** The next to go is the oldest frame of the most important stream. Streams go by name, in the order of the agreement in force, and then any that only the one before has, in its order.
- **Age.** A frame that has waited its stream's limit is dropped as `late`. A stream that you didn't name is never late.
- **Room.** When a new frame finds 512 KiB held for you, waiting frames of less important streams are dropped as `congested` until less is held: the least important stream first, and its oldest first. If that couldn't be enough, only the new frame is dropped.
- **Changes.** A waiting frame keeps its label through a change, however long it waits. At a second change it's dropped for `no_such_agreement`, since your app keeps just two agreements.
- **The end.** The waiting frames that aren't late are all sent before `ended`, whatever the window. A shutdown discards them.

**Choosing a window.** Multiply the bytes that your line carries in a second by its round trip in seconds, and add one of your larger frames. A smaller window leaves the line idle while a `got` travels back. A larger one adds delay, because nothing can pass what's already on its way: sound or a proposal can be behind a full window and one more frame. At 1,000 kbit/s, which is 125,000 bytes a second, a round trip of 80 ms and pictures of 6,000 bytes call for 16,000, and sound is then at most about 0.2 s behind. If your line slows, send a smaller window. A stream's MS only limits its wait in the relay, so leave that much out of the delay that you can bear, and don't name a stream that mustn't lose frames to age, such as text.

**Ranking small streams.** On a line that's too slow for the pictures, a picture is always waiting, so a stream that's ranked below them can wait for the whole call. If a small stream has to get through, as text does, both of you should list it above the large ones: sound, text and then picture. It takes both, since the ranking comes from both lists.

## What's proved
The proofs begin with offers and commands that have been read, and end before messages are written. So they don't show that any message arrives. They count deadlines from when the relay notes that it has told a caller, and noting that at the right moment is only tested.

**Agreements**, whether in force or proposed:
- Every stream lies within both callers' offers: its direction, format and rate, and the parameters that each of them named. The agreed rates together fit both limits, though the relay doesn't hold frames to those rates.
- A stream has every direction that both callers allow, and all the values of each parameter that both allow in its format.
- The streams are ranked as described above. One that both can handle is left out only if it can't fit beside the more important ones that were kept, even with all of them at their cheapest.
- No stream could have a better format or rate without dropping a stream or changing a more important one.
- Negotiation fails only if no stream that both can handle fits both limits, and says `nothing_in_common` just when they can't both handle any. A stream that both offer as `both` is never tried in one direction alone.

**Frames:**
- A frame's label for its receiver has the id that its sender gave, and the receiver's own number for the same stream and format in that agreement. An id is never used twice in a call.
- A replaced agreement gives a caller the same labels until 120 seconds after they're told of the change, or until the next change, and then gives none.
- If your peer doesn't pace, your frame leads to exactly one message: the frame for them, with that label and the same payload, or else a reply to you. Which frames get dropped is only tested.
- If they pace, your frame is handed to their queues at most once, with that label and the same payload.

**Pacing:**
- Until the call ends, a command lets a waiting frame go only if less than the window is counted as on its way, and that adds its SIZE plus 64 to the count. What `pace` and `got` do to the window and the count is only tested.
- The waiting frame that goes is first in its stream's queue, and no stream that's ranked above it has a frame waiting. That a new frame joins the back of the right queue, and doesn't skip the queues and the window, is only tested.
- A call's ranking begins with the streams of the agreement in force, in order, and has all those of the one before. That pacing uses this ranking is only tested.

**Changes:**
- A caller's command changes the agreement only if it accepts the very proposal that their peer has accepted. Nobody can accept for their peer.
- An `accept` that says `you` only ever accepts a proposal that its caller sent, and one that says `peer` only one that their peer sent.
- A proposal can be accepted until 120 seconds after both callers are told of it, and no longer. Accepting doesn't move that deadline.
- Proposing, rejecting, expiring and colliding leave the agreement and the frames' labels as they were.

**Strangers:**
- The code that `open` gives is made from 16 random bytes. One that you bring to `host` is only as secret as you've kept it.
- A join succeeds only with the code of a host who's still waiting, and one that's refused changes nothing.
- Opening, hosting, joining, sending commands and leaving never change another call, or what its callers have yet to be sent, even if it has the same code.

**Redials:**
- Two calls never have the same code at once. That a random code isn't in use is checked at run time, on every `open`.
- Hosting with a well-formed code and offer is refused just when a call that's waiting or under way has that code, and then it changes nothing.
- Once a call is hung up, or either caller leaves, no call has its code. That each way of losing a connection leads to one of those, and how soon, is only tested.
- `host` and `open` both leave their caller waiting as the host, with their offer and not pacing, in a new call that no earlier connection belongs to.

## What's only tested
- **Reading offers and writing agreements.** Each caller's whole `agreed` and `proposed` lines are compared with a model that tries every set of streams, on drawn offers of up to three streams, four formats to a stream and three parameters.
- **Who is told what.** That covers giving a call each offer for the right side, each command and the right time, noting when a caller has been told of a change, and also the replies, that frames are delivered whole and in order, the limits on a backlog, and that no reply but `code_in_use` reveals another call. Five callers are compared with a model as they dial, redial, talk, fall behind and hang up, while time passes.
- **What becomes of a waiting frame.** That covers reading `pace` and `got`, age, room, second changes and the end of a call, and that each frame arrives once, in its stream's order, or is reported once. A call of three streams is compared with the same model. On the real server, two paced callers act at once and count their frames, and one reads 1,000 kbit/s of 2,564.
- **Connections.** That covers reading commands, the form of a code and the order of a `host`'s refusals, keeping each connection to its own call and side, waking at a deadline, slow and silent callers, a full relay and shutdown. These tests run the real server on a simulated network, with callers who act at once, or read at a drawn pace over a network that holds up to two minutes of data, and test/run.stet runs the built one with the largest messages and a hundred calls.
- **The end of a call.** That covers getting all that you're owed and then `ended`, whatever you go on sending and wherever in a message you stopped, and the limits on how long your connection lasts after that. The ending, the backlog, what's sent and where it stops are drawn. On real sockets, test/run.stet floods an ended call, and slow/silence.stet goes silent for a minute. Run that one by hand, with `PROGRAM=$PWD/tmp/main PORT=9000 stet run slow/silence.stet`.

## The code
In src/, offer.stet reads offers, agreement.stet negotiates, budget.stet shares out bandwidth, and call.stet has the rules for changes and labels. exchange.stet holds all the calls, with an outbox.stet for each caller. If they pace, a pacer.stet holds their waiting frames, and pacing.stet is the part of the exchange that runs it. wire.stet has the messages, and talk.stet runs a connection. proofs/agreement.stet has the lemmas about negotiation, samples.tests and model.tests have the two models, and phone.tests plays a slow caller and their network.
