# Call relay
Different releases of a conferencing app support different formats for sound, pictures and screen sharing. This TCP server lets two of them hold a call anyway. Each caller offers what they can handle, and the relay picks the streams that suit both and fit their bandwidth. It then carries their frames, translating each side's numbers for the formats, and lets them change the agreement mid-call.

Calls are kept in memory. There are no accounts and nothing is encrypted, so anyone who can reach the port may open a call.

The rules for agreements, labels and changes are proved, and what happens on a connection is only tested. [What's proved](#whats-proved) has the details.

## Running a call
Build the relay and start it. It runs until you press Ctrl-C, and exits with 2 for a bad option or 1 if it can't listen.

    stet build
    tmp/main --listen 127.0.0.1:9000

Paste this into bash in another terminal. Ann hosts a call under a code, Bob joins it, and she sends him a frame of sound and hangs up.

```sh
(
  exec 3<>/dev/tcp/127.0.0.1/9000 4<>/dev/tcp/127.0.0.1/9000
  ann=3 bob=4 code=9f3c7a1e5b2d48c6a0e17d94b83f6c25
  say() { printf '%b\n' "$2" >&"${!1}"; }
  hear() { read -r line <&"${!1}"; echo "$1< $line"; }

  say ann "host $code 2000 | sound both, 111 opus 16-64 | picture both, 96 av1 200-900, 97 h264 300-1500 height=360-1080"
  hear ann
  say bob "join $code 1000 | sound both, 8 opus 16-32 | picture both, 96 h264 100-800 height=240-720"
  hear ann; hear bob
  say ann 'frame 1 111 5\nhello'
  hear bob; hear bob
  say ann bye
  hear ann; hear bob
)
```

It prints the lines that each of them gets:

    ann< waiting 9f3c7a1e5b2d48c6a0e17d94b83f6c25
    ann< agreed 1 | sound both, 111 opus 32 | picture both, 97 h264 468 height=360-720
    bob< agreed 1 | sound both, 8 opus 32 | picture both, 96 h264 468 height=360-720
    bob< frame 1 8 5
    bob< hello
    ann< ended bye
    bob< ended peer_left

The picture is in h264 because Bob doesn't have av1, and the rates fill his limit of 1,000 kbit/s. Ann calls opus 111 and Bob calls it 8, so the relay changed the number on her frame.

You can also type the messages yourself, with `nc 127.0.0.1 9000` for each caller. **Each has to send a whole message at least once a minute,** or they get `ended idle`, so send `ping` if you pause. In the examples below, `ann>` is what Ann sends and `ann<` is what she gets.

## Offers
An offer says what a caller can handle. It has this form:

    LIMIT | STREAM DIRECTION, NUMBER FORMAT KBPS PARAMETER=RANGE …, NUMBER FORMAT KBPS … | STREAM …

- LIMIT is in kbit/s, for both directions together. KBPS is a range, for one direction, and starts at 1 or more.
- List the most important stream first, and each stream's best format first. DIRECTION is `send`, `receive` or `both`.
- NUMBER is your own number for the format, from 0 to 255, and may appear once in an offer. A format may be listed again under another number, with other ranges.
- A range is `16-64` or just `64`, up to 1,000,000,000. A name has 1 to 32 of `a-z 0-9 _ - .`, and means nothing to the relay.
- An offer has up to 8 streams, each with up to 16 formats, each with up to 8 parameters.

The relay makes an agreement from two offers in three steps:
1. It matches streams and formats by name, and all their ranges have to overlap. A caller who doesn't name a parameter puts no limit on it, so a feature that an old release can't decode needs a format name of its own.
2. It ranks streams and formats by the sum of their places in the two lists. The order of the caller who opened or hosted the call settles a tie.
3. Going down the ranking, it keeps a stream if its cheapest form still fits the lower limit. Then each kept stream in turn gets its best format and highest rate that leave room for the cheapest forms of those below it. So if you want good sound at any price, declare a high minimum for it.

A stream that you both offer as `both` is kept in both directions or dropped, since the relay shouldn't pick who's silenced.

An agreement lists its streams as an offer does, with your own directions and numbers, one rate, and the range of each parameter that you both allow. It has an id, which is 1 for the one that takes effect as the second caller joins.

## Messages
A message is a line of up to 16 KiB. A `frame` line is followed by SIZE bytes, up to 64 KiB, and a newline. Its ID names the agreement that it's sent under.

| You send | You get | Your peer gets |
|-|-|-|
| `open OFFER` | `waiting CODE` | |
| `host CODE OFFER` | `waiting CODE` | |
| `join CODE OFFER` | `agreed 1 STREAMS` | the same |
| `frame ID NUMBER SIZE` | nothing, or `dropped ID NUMBER WHY` | `frame ID THEIR_NUMBER SIZE`, unless it was dropped |
| `propose OFFER` | `proposed ID you STREAMS` | `proposed ID peer STREAMS` |
| `accept ID`, `accept ID you` or `accept ID peer` | `accepted ID`, or `agreed ID STREAMS` once both have | `agreed ID STREAMS` once both have |
| `reject ID` | `rejected ID you` | `rejected ID peer` |
| `pace WINDOW STREAM=MS …` | `paced` | |
| `got COUNT` | nothing but the frames that now fit your window | |
| `ping` | `pong` | |
| `bye` | `ended bye` | `ended peer_left` |

**Dialing.** Begin with `open`, `host` or `join`, and use the rest once one has succeeded. `open` has the relay draw a code, which you pass on to the other caller for their `join`. With `host`, you bring the code, so it can go into an invitation ahead of time. It's exactly 32 of `0-9 a-f`: one that the relay gave out before, or 16 random bytes that your app drew, in hex. A `host` is refused for `bad_code`, for a mistake in the offer, or for `code_in_use` while a call under that code is waiting or under way, in that order.

Anyone who knows a code can host or join under it, including the guest of an earlier call, and can tell whether it's in use. So don't use one that could be guessed, such as the one above, and draw a new one to call someone else.

**Staying connected.** Send a whole message at least once a minute, even if you only listen. Part of one doesn't count.

**Hanging up.** After `bye`, read up to `ended` before you close. Closing sooner can reset the connection, and then your peer may lose the last frames that you sent, and neither of you is told. However a call ends, it's safe to go on sending until you've read `ended`, since the relay takes it and ignores it.

**When something goes wrong,** you get one of three lines:
- `refused COMMAND WHY` changes nothing. WHY is `nothing_in_common`, `too_little_bandwidth`, `no_such_call`, `bad_code`, `code_in_use`, `no_peer`, `collision`, `no_such_proposal`, `congested`, `bad_pace`, `not_paced`, `too_many` or a mistake in the offer, such as `repeated_number`.
- A frame is `dropped` for `no_such_agreement`, `not_agreed`, `congested` if your peer is too far behind in reading, or `late`. If your peer paces, that can come long after you sent the frame. It always has the id and number that you gave.
- `ended WHY` closes the connection. WHY is `bye`, `peer_left`, `bad_command`, `too_long`, `idle`, `full` or `shutdown`.

## Changing the agreement
Suppose that Bob's network gets worse during the call above. He proposes a lower limit, with new numbers, and the picture no longer fits.

    bob> propose 100 | sound both, 9 opus 16-32 | picture both, 8 h264 100-800
    bob< proposed 2 you | sound both, 9 opus 32
    ann< proposed 2 peer | sound both, 111 opus 32
    bob> accept 2
    bob< accepted 2
    ann> accept 2
    ann< agreed 2 | sound both, 111 opus 32
    bob< agreed 2 | sound both, 9 opus 32
    ann> frame 2 111 2
    ann> hi
    bob< frame 2 9 2
    bob< hi

**Proposing.** A proposal replaces your own offer, and is negotiated against the one that your peer has in force. Only one can be open at a time, and a second is refused as a `collision`.

**Answering.** The old agreement stays in force until both of you accept, including the one who proposed. Read `proposed` before you send a plain `accept ID`, since after a collision the id is your peer's proposal. If a proposal is still open 120 seconds after you've both been sent it, you both get `expired ID`.

**Switching.** Send under a new agreement as soon as you read its `agreed`, and keep the one before for reading. Your frames under that one are carried, with its id and its numbers, until 120 seconds after you were sent `agreed`. Switch to one change before you accept the next, because a replaced agreement stops carrying frames as soon as its successor is replaced.

**On a slow network,** you can miss either deadline. The relay can't know when you've read a line, so that can happen if your network holds more than two minutes of data. The time that your own messages take to reach the relay counts too.

**Accepting without waiting.** An `accept` may say whose proposal it means, with the word that `proposed` shows you: `you` for your own, and `peer` for your peer's. With the wrong word you get `refused accept no_such_proposal`, and nothing changes. So it's safe to accept your own proposal as you make it, however far behind you are in reading:

    bob> propose 100 | sound both, 9 opus 16-32
    bob> accept 3 you
    bob< proposed 3 you | sound both, 9 opus 32
    bob< accepted 3

A proposal's id is one more than the last in the call. If you guess it wrong, accept again when you read `proposed`.

## Redialing
A code is free the moment that its call ends, however it ends, so two callers can use it to find each other again. Here the call above is over, CODE stands for its code, and both are on new connections. They've settled that Bob hosts. Ann is early, so she tries again.

    ann> join CODE 2000 | sound both, 111 opus 16-64
    ann< refused join no_such_call
    bob> host CODE 1000 | sound both, 8 opus 16-32
    bob< waiting CODE
    ann> join CODE 2000 | sound both, 111 opus 16-64
    ann< agreed 1 | sound both, 111 opus 32
    bob< agreed 1 | sound both, 8 opus 32

That's a new call, from the two new offers and with nobody pacing, and it works just as if Bob had begun it with `open`.

**Settle beforehand who hosts.** That one only ever tries `host`, and the other only `join`, each until it works. A host who joins after `code_in_use` can end up in a call with their own dead connection, which shuts their guest out.

A lost connection can hold the code for a minute, or for two if the relay holds 768 KiB for it, even after its `bye`. A guest who joins a dead host gets `ended peer_left`, and joins again on a new connection.

## Pacing
Ordinarily you get every frame that the relay takes, in order, so on a slow line sound runs later and later, and news of a change waits behind it. To keep the call live, say how much may be on its way to you. The rest waits in the relay, where sound can pass pictures and stale frames can be dropped.

    bob> pace 16000 sound=300 picture=300
    bob< paced
    bob< frame 1 8 5
    bob< hello
    bob> got 1

WINDOW is 1 to 1,000,000 bytes. Up to eight different streams may follow, agreed or not, each with a limit of 1 to 60,000 ms. Pacing covers the frames after `paced`, for the rest of the call. A later `pace` replaces all the settings, for waiting frames too.

`got COUNT` says how many frames you've read since your first `paced`, and a count no higher than before changes nothing. Send it after each frame.

- **The window.** A frame is on its way from when it's sent until a `got` covers it, and counts for its SIZE plus 64. A frame of any size is sent as soon as less than WINDOW is on its way. Other lines never wait for the window, and pass the waiting frames.
- **Importance.** The next to go is the oldest frame of the most important stream. Streams go by name, in the order of the agreement in force, and then any that only the one before has, in its order.
- **Age.** A frame that has waited its stream's limit is dropped as `late`. A stream that you didn't name is never late.
- **Room.** When a new frame finds 512 KiB held for you, waiting frames of less important streams are dropped as `congested` until less is held: the least important stream first, and its oldest first. If that couldn't be enough, only the new frame is dropped.
- **Changes.** A waiting frame keeps its label through a change, however long it waits. At a second change it's dropped for `no_such_agreement`, since your app keeps just two agreements.
- **The end.** The waiting frames that aren't late are all sent before `ended`, whatever the window. A shutdown discards them.

**Choosing a window.** Multiply the bytes that your line carries in a second by its round trip in seconds, and add one of your larger frames. A smaller window leaves the line idle while a `got` travels back. A larger one adds delay, because nothing can pass what's already on its way: sound or a proposal can be behind a full window and one more frame. At 1,000 kbit/s, which is 125,000 bytes a second, a round trip of 80 ms and pictures of 6,000 bytes call for 16,000, and sound is then at most about 0.2 s behind. If your line slows, send a smaller window. A stream's MS only limits its wait in the relay, so leave that much out of the delay that you can bear, and don't name a stream that mustn't lose frames to age, such as text.

**Ranking small streams.** On a line that's too slow for the pictures, a picture is always waiting, so a stream that's ranked below them can wait for the whole call. If a small stream has to get through, as text does, both of you should list it above the large ones: sound, text and then picture. It takes both, since the ranking comes from both lists.

## What's proved
The proofs begin with offers and commands that have been read, and end before messages are written. So they don't show that any message arrives. They count deadlines from when the relay notes that it has told a caller, and noting that at the right moment is only tested.

**Agreements**, whether in force or proposed, keep these rules:
- Every stream lies within both callers' offers: its direction, format and rate, and the parameters that each of them named. The agreed rates together fit both limits, though the relay doesn't hold frames to those rates.
- A stream has every direction that both callers allow, and all the values of each parameter that both allow in its format.
- The streams are ranked as described above. One that both can handle is left out only if it can't fit beside the more important ones that were kept, even with all of them at their cheapest.
- No stream could have a better format or rate without dropping a stream or changing a more important one.
- Negotiation fails only if no stream that both can handle fits both limits, and says `nothing_in_common` just when they can't both handle any. A stream that both offer as `both` is never tried in one direction alone.

**Frames** keep their meaning:
- A frame's label for its receiver has the id that its sender gave, and the receiver's own number for the same stream and format in that agreement. An id is never used twice in a call.
- A replaced agreement gives a caller the same labels until 120 seconds after they're told of the change, or until the next change, and then gives none.
- If your peer doesn't pace, your frame leads to exactly one message: the frame for them, with that label and the same payload, or else a reply to you. Which frames get dropped is only tested.
- If they pace, your frame is handed to their queues at most once, with that label and the same payload.

**Pacing** respects the window and the ranking:
- Until the call ends, a command lets a waiting frame go only if less than the window is counted as on its way, and that adds its SIZE plus 64 to the count. What `pace` and `got` do to the window and the count is only tested.
- The waiting frame that goes is first in its stream's queue, and no stream that's ranked above it has a frame waiting. That a new frame joins the back of the right queue, and doesn't skip the queues and the window, is only tested.
- A call's ranking begins with the streams of the agreement in force, in order, and has all those of the one before. That pacing uses this ranking is only tested.

**Changes** need both callers:
- A caller's command changes the agreement only if it accepts the very proposal that their peer has accepted. Nobody can accept for their peer.
- An `accept` that says `you` only ever accepts a proposal that its caller sent, and one that says `peer` only one that their peer sent.
- A proposal can be accepted until 120 seconds after both callers are told of it, and no longer. Accepting doesn't move that deadline.
- Proposing, rejecting, expiring and colliding leave the agreement and the frames' labels as they were.

**Strangers** are kept out:
- The code that `open` gives is made from at least 16 random bytes. One that you bring to `host` is only as secret as you've kept it.
- A join succeeds only with the code of a host who's still waiting, and one that's refused changes nothing.
- Opening, hosting, joining, sending commands and leaving never change another call, or what its callers have yet to be sent, even if it has the same code.

**Redials** begin a new call:
- Two calls never have the same code at once. That a random code isn't in use is checked at run time, on every `open`.
- Hosting with a well-formed code and offer is refused just when a call that's waiting or under way has that code, and then it changes nothing.
- Once a call is hung up, or either caller leaves, no call has its code. That each way of losing a connection leads to one of those, and how soon, is only tested.
- `host` and `open` both leave their caller waiting as the host, with their offer and not pacing, in a new call that no earlier connection belongs to.

## What's only tested
- **Reading offers and writing agreements** are tested against a model that tries every set of streams. Each caller's whole `agreed` and `proposed` lines are compared, on drawn offers of up to three streams, four formats to a stream and three parameters.
- **Who is told what** is tested against a model of the relay, as five callers dial, redial, talk, fall behind and hang up, while time passes. That covers giving a call each offer for the right side, each command and the right time, and noting when a caller has been told of a change. It also covers the replies, that frames are delivered whole and in order, the limits on a backlog, and that no reply but `code_in_use` reveals another call.
- **What becomes of a waiting frame** is tested against the same model, in a call of three streams. That covers reading `pace` and `got`, age, room, second changes and the end of a call, and that each frame arrives once, in its stream's order, or is reported once. On the real server, two paced callers act at once and count their frames, and one reads 1,000 kbit/s of 2,564.
- **Connections** are tested by running the real server on a simulated network. Its callers act at once, or read at a drawn pace over a network that holds up to two minutes of data. That covers reading commands, the form of a code, the order of refusals, keeping each connection to its own call and side, waking at a deadline, slow and silent callers, starting up, a full relay and shutdown. On real sockets, test/run.stet tries the largest messages and a hundred calls.
- **The end of a call** is tested with a drawn ending, backlog, noise and place to stop. That covers getting all that you're owed and then `ended`, whatever you go on sending and wherever in a message you stopped, and the limits on how long your connection lasts after that. On real sockets, test/run.stet floods an ended call, and slow/silence.stet goes silent for a minute.

To check all of this, run `stet prove --thorough` and `stet test --thorough --scripts`. They leave out the minute's silence, so run that by hand after `stet build`, with `PROGRAM=$PWD/tmp/main PORT=9000 stet run slow/silence.stet`.

## The code
NOTES.md has the rules that must always hold, and the finer points of the protocol.

| In src/ | What it does |
|-|-|
| main.stet | It reads the options and starts the listener. |
| talk.stet | It runs one connection, with a reader, a writer and a timer. |
| wire.stet | It reads each command and writes each message. |
| exchange.stet | It holds all the calls, and runs each command. Its part pacing.stet does that for a caller who paces. |
| outbox.stet | It holds what a caller has yet to be sent, and the limits on that. |
| pacer.stet | It keeps the waiting frames and the window, inside the outbox of a caller who paces. |
| call.stet | It has one call's rules for changes and labels. |
| agreement.stet | It negotiates, and proofs/agreement.stet has its lemmas. |
| budget.stet | It shares out bandwidth. |
| offer.stet | It reads offers. |

A module's own tests are in the .tests file beside it. The model of negotiation is in samples.tests, and that of the relay is in model.tests. Like the spec functions, they repeat the code on purpose, so keep them apart from it.

The tests that run the real server on a simulated network are in src/scenes/, with a file for each subject, except that main.tests has starting up and a full relay. Three files there hold helpers: setup.tests sets up a call, phone.tests plays a caller and their network, and call_end.tests has the ways to end a call. The scripts in test/ and slow/ share test/support/relay.stet.
