// Plays random commands against a model of one call, and compares all that each caller is sent.
// Every offer has sound and picture, numbered 1 and 2 or else swapped.
type SmallId = Int where 0 <= it <= 2

// A step names an id by how far it is behind the latest one.
type Step =
  | propose(is_swapped: Bool)
  | propose_nonsense
  | accept(behind: SmallId)
  | reject(behind: SmallId)
  | send_sound(behind: SmallId)

fn sound_number(is_swapped: Bool) -> u8 {
  if is_swapped { 2 } else { 1 }
}

fn streams(is_swapped: Bool) -> Text {
  sound = sound_number(is_swapped)
  " | sound both, {sound} opus 5 | picture both, {3 - sound} av1 7"
}

type Model {
  swaps: List<Both<Bool>> = [Both { host: false, guest: false }],  // for ids 1, 2 and so on
  agreed: List<Int> = [1],
  accepted_by: Set<Side>? = none,  // none unless the latest id is an open proposal
  heard: Both<Text> = Both { host: "", guest: "" },
}

fn Model.hear(edit self, side: Side, line: Str) { @heard.of(side).add("{line}\n") }

fn Model.streams_in(self, id: Int, side: Side) -> Text { streams(@swaps[id - 1].of(side)) }

// Returns the command that makes this step.
fn Model.play(edit self, side: Side, step: Step) -> Command {
  latest = @swaps.size
  match step {
    :propose(_) | :propose_nonsense if @accepted_by is not none => {
      @hear(side, "refused propose collision")
      :propose("99{streams(false)}")
    }
    :propose_nonsense => {
      @hear(side, "refused propose nothing_in_common")
      :propose("99 | smell both, 1 opus 5")
    }
    :propose(is_swapped) => {
      var swaps = @swaps[@agreed[@agreed.size - 1] - 1]
      swaps.of(side) = is_swapped
      @swaps.push(swaps)
      @accepted_by = Set()
      @hear(side, "proposed {latest + 1} you{@streams_in(latest + 1, side)}")
      @hear(side.other(), "proposed {latest + 1} peer{@streams_in(latest + 1, side.other())}")
      :propose("99{streams(is_swapped)}")
    }
    :accept(behind) => {
      @accept(side, latest - behind)
      :accept(latest - behind)
    }
    :reject(behind) => {
      if behind == 0 and @accepted_by.take() is not none {
        @hear(side, "rejected {latest} you")
        @hear(side.other(), "rejected {latest} peer")
      } else {
        @hear(side, "refused reject no_such_proposal")
      }

      :reject(latest - behind)
    }
    :send_sound(behind) => @send_sound(side, max(latest - behind, 1))
  }
}

fn Model.accept(edit self, side: Side, id: Int) {
  if id != @swaps.size { return @hear(side, "refused accept no_such_proposal") }
  edit sides = @accepted_by else return @hear(side, "refused accept no_such_proposal")
  sides.add(side)
  if sides.size < 2 { return @hear(side, "accepted {id}") }

  @accepted_by = none
  @agreed.push(id)
  for reader in Side.all { @hear(reader, "agreed {id}{@streams_in(id, reader)}") }
}

fn Model.send_sound(edit self, side: Side, id: Int) -> Command {
  number = sound_number(@swaps[id - 1].of(side))
  if @agreed.last_items(2).has(id) {
    @hear(side.other(), "frame {id} {sound_number(@swaps[id - 1].of(side.other()))} 2\nla")
  } else {
    @hear(side, "dropped {id} {number} no_such_agreement")
  }

  :frame(Label { agreement: id, number }, copy "la".bytes)
}

// Random steps seldom finish a change, so a true flag has both callers accept after a step.
test "a call follows its model, and leaves nothing behind" (steps: List<(Side, Step, Bool)>) {
  var calls = Exchange {}, tx = Tx.for_test(), model = Model {}
  offered = offer.parse("99{streams(false)}")
  seats = Both { host: calls.open(edit tx, "c", offered), guest: calls.join(edit tx, "c", offered) }
  for side in Side.all { _ = calls.take_output(seats.of(side)) }

  for (side, step, settles) in steps {
    calls.handle(edit tx, seats.of(side), model.play(side, step))
    for each_side in Side.all {
      if settles {
        calls.handle(edit tx, seats.of(each_side), model.play(each_side, :accept(0)))
      }
    }

    for reader in Side.all {
      expected = replace(edit model.heard.of(reader), "")
      expect calls.take_output(seats.of(reader)).bytes.utf8_lossy() == expected
    }
  }

  for side in Side.all { calls.leave(edit tx, seats.of(side)) }
  expect calls.rooms.is_empty() and calls.outboxes.is_empty()
}

// Nothing expires a proposal while the writes to both callers are blocked, and a caller's commands
// are run as soon as their write is over.
test "a proposal whose time is up can't be answered, or block another" {
  var calls = Exchange {}, tx = Tx.for_test()
  offered = "99 | sound both, 1 opus 5"
  host = calls.open(edit tx, "c", offer.parse(offered))
  guest = calls.join(edit tx, "c", offer.parse(offered))
  calls.handle(edit tx, guest, :propose(offered))
  calls.handle(edit tx, guest, :accept(2))
  _ = calls.take_output(host)
  _ = tasks.sleep(30s)

  (command, reply) = each(
    (Command.accept(2), "refused accept no_such_proposal"),
    (Command.reject(2), "refused reject no_such_proposal"),
    (Command.propose(offered), "proposed 3 you | sound both, 1 opus 5"),
  )
  calls.handle(edit tx, host, command)
  expect calls.take_output(host).bytes.utf8_lossy() == "expired 2\n{reply}\n"
}
