// Invariants and lemmas for the claims about negotiating.
part of agreement

// The menus so far are in the host's order, and come before `host_place` in it.
spec fn are_menus_gathered(offers: Both<Offer>, ranked: [Ranked<Menu>], host_place: Int) -> Bool {
  every j, each in ranked {
    places = stream_places(offers, each.item.name())
    places.0 < host_place
      and each.places == places.0 + places.1
      and every i in 0..j { stream_places(offers, ranked[i].item.name()).0 < places.0 }
  }
}

// The choices so far are in the host's order and then the guest's, and come before these places.
spec fn are_choices_gathered(
  offers: Both<Offer>,
  ranked: [Ranked<Stream>],
  host_place: Int,
  guest_place: Int,
) -> Bool {
  every j, each in ranked {
    places = format_places(offers, each.item)
    places < (host_place, guest_place)
      and each.places == places.0 + places.1
      and every i in 0..j { format_places(offers, ranked[i].item) < places }
  }
}

spec fn has_all_menus(offers: Both<Offer>, ranked: [Ranked<Menu>], host_place: Int) -> Bool {
  every stream: Stream {
    if is_possible(offers, stream) and stream_places(offers, stream.name).0 < host_place {
      any each in ranked { each.item.name() == stream.name }
    }
  }
}

spec fn has_all_choices(
  offers: Both<Offer>,
  ranked: [Ranked<Stream>],
  name: Text,
  host_place: Int,
  guest_place: Int,
) -> Bool {
  every stream: Stream {
    if is_possible(offers, stream)
        and stream.name == name
        and format_places(offers, stream) < (host_place, guest_place) {
      any each in ranked { each.item.numbers == stream.numbers }
    }
  }
}

proof fn floor_is_least(offers: Both<Offer>, menu: Menu, stream: Stream) {
  require is_sound(menu, offers), is_possible(offers, stream), stream.name == menu.name()
  claim menu.need().floor() <= bandwidth(stream)
}

// How many of the first `end` menus are kept, which is also where the next one's stream goes.
spec fn kept(grants: [Grant?], end: Int) -> Int {
  grants.first_items(max(end, 0)).count(grant => grant is not none)
}

proof fn kept_grows(grants: [Grant?], from: Int, to: Int) {
  claim if 0 <= from <= to <= grants.size { kept(grants, from) <= kept(grants, to) }
}

spec fn is_granted(stream: Stream, menu: Menu, grant: Grant) -> Bool {
  choice = menu.choices.get(grant.choice) else return false
  stream.name == menu.name() and stream.numbers == choice.numbers and stream.kbps == grant.kbps
}

// The streams are those that were granted from the first `end` menus.
spec fn is_built(streams: [Stream], menus: [Menu], grants: [Grant?], end: Int) -> Bool {
  0 <= end <= menus.size
    and menus.size == grants.size
    and streams.size == kept(grants, end)
    and (every at in 0..streams.size {
      any i in 0..end { grants[i] is not none and kept(grants, i) == at }
    })
    and every i in 0..end {
      if grants[i] is some(grant) {
        streams.get(kept(grants, i)) is some(stream) and is_granted(stream, menus[i], grant)
      }
    }
}

// What `negotiate` has worked out. Each menu has a reserve and a grant, but only one that was kept
// has a stream.
spec data Outcome {
  offers: Both<Offer>,
  menus: List<Menu>,
  reserved: List<Size>,
  grants: List<Grant?>,
  streams: List<Stream>,
}

// What's left for a menu by the grants above it and the reserves below it.
spec fn Outcome.room(self, i: Int) -> Int {
  if not (0 <= i < min(@grants.size, @reserved.size)) { return 0 }
  limit = min(@offers.host.limit_kbps, @offers.guest.limit_kbps)
  limit - @grants[..i].sum(grant => budget.spent(grant)) - @reserved[i + 1..].sum()
}

// What the claims of `shared_streams` and `budget.share` say of it.
spec fn Outcome.is_valid(self) -> Bool {
  limit = min(@offers.host.limit_kbps, @offers.guest.limit_kbps)
  @reserved.size == @menus.size
    and is_built(@streams, @menus, @grants, @menus.size)
    and (every stream: Stream {
      if is_possible(@offers, stream) {
        any menu in @menus { menu.name() == stream.name }
      }
    })
    and every i, menu in @menus {
      is_sound(menu, @offers)
        and (every j in 0..i { matters_more(@offers, @menus[j].name(), menu.name()) })
        and (@grants[i] is none) == (@reserved[..i].sum() + menu.need().floor() > limit)
        and @reserved[i] == (if @grants[i] is none { 0 } else { menu.need().floor() })
        and budget.is_best(@grants[i], menu.need(), @room(i))
    }
}

// A rival with the same streams spends at least what was reserved for any run of them.
proof fn spends_the_reserve(outcome: Outcome, rival: [Stream], from: Int, to: Int) {
  spec start = kept(outcome.grants, from)
  spec end = kept(outcome.grants, to)

  require outcome.is_valid(), would_work(outcome.offers, rival)
  require 0 <= from <= to <= outcome.menus.size, end <= min(rival.size, outcome.streams.size)
  require every i in 0..end { rival[i].name == outcome.streams[i].name }

  claim start <= end and outcome.reserved[from..to].sum() <= total(rival[start..end])

  if from < to {
    spends_the_reserve(outcome, rival, from, to - 1)
    if outcome.grants[to - 1] is not none {
      floor_is_least(outcome.offers, outcome.menus[to - 1], rival[end - 1])
    }
  }
}

// A rival that begins with the same streams at the same rates spends the same on them.
proof fn spends_the_same(outcome: Outcome, rival: [Stream], to: Int) {
  spec end = kept(outcome.grants, to)

  require outcome.is_valid(), would_work(outcome.offers, rival)
  require 0 <= to <= outcome.menus.size, end <= min(rival.size, outcome.streams.size)
  require every i in 0..end {
    rival[i].name == outcome.streams[i].name and rival[i].kbps == outcome.streams[i].kbps
  }

  claim outcome.grants[..to].sum(grant => budget.spent(grant)) == total(rival[..end])

  if to > 0 {
    spends_the_same(outcome, rival, to - 1)
    if outcome.grants[to - 1] is some(grant) {
      prove budget.spent(grant) == bandwidth(rival[end - 1])
    }
  }
}

proof fn best_grant_is_unbeaten(
  offers: Both<Offer>,
  menu: Menu,
  grant: Grant,
  room: Int,
  agreed: Stream,
  rival: Stream,
) {
  require is_sound(menu, offers),
    budget.is_best(grant, menu.need(), room),
    is_granted(agreed, menu, grant)
  require is_possible(offers, rival), rival.name == agreed.name, bandwidth(rival) <= room
  claim not is_better(offers, rival, agreed)
}

// The stream at `at` ranks above just the menus after its own, and below just those before it.
proof fn order_is_kept(outcome: Outcome, at: Int, i: Int) {
  require outcome.is_valid(), 0 <= at < outcome.streams.size, 0 <= i < outcome.menus.size
  claim if matters_more(outcome.offers, outcome.streams[at].name, outcome.menus[i].name()) {
    at < kept(outcome.grants, i)
  }

  claim if matters_more(outcome.offers, outcome.menus[i].name(), outcome.streams[at].name) {
    kept(outcome.grants, i + 1) <= at
  }

  grants = outcome.grants
  own = menu_of(outcome, at)
  kept_grows(grants, own + 1, i)
  kept_grows(grants, i + 1, own)
}

// The position of the menu that a stream came from.
spec fn menu_of(outcome: Outcome, at: Int) -> Int {
  opaque

  claim if is_built(outcome.streams, outcome.menus, outcome.grants, outcome.menus.size)
      and 0 <= at < outcome.streams.size {
    0 <= result < outcome.menus.size
      and outcome.grants[result] is not none
      and kept(outcome.grants, result) == at
  }

  range_list(0, outcome.grants.size)
      .find_where(i => outcome.grants.get(i) is some(some(_)) and kept(outcome.grants, i) == at)
    else 0
}

proof fn splits_around(streams: [Stream], at: Int) {
  require 0 <= at < streams.size
  claim total(streams) == total(streams[..at]) + bandwidth(streams[at]) + total(streams[at + 1..])
  claim total(streams[at + 1..]) >= 0
}

// An extra stream would be one that was dropped, so even its floor doesn't fit beside those above.
proof fn has_no_extra_at(outcome: Outcome, rival: [Stream], at: Int) {
  require outcome.is_valid(), would_work(outcome.offers, rival)
  require 0 <= at < rival.size, at <= outcome.streams.size
  require every i in 0..at { rival[i].name == outcome.streams[i].name }
  claim at < outcome.streams.size
    and not matters_more(outcome.offers, rival[at].name, outcome.streams[at].name)

  Outcome { offers, menus, grants, streams, .. } = outcome
  i = menus.find_where(menu => menu.name() == rival[at].name) else return
  if at > 0 { order_is_kept(outcome, at - 1, i) }
  if at < streams.size {
    order_is_kept(outcome, at, i)
  } else {
    kept_grows(grants, i + 1, menus.size)
  }

  if kept(grants, i + 1) <= at {
    // Its menu lies between those of two neighboring streams.
    prove grants[i] is none and kept(grants, i) == at
    spends_the_reserve(outcome, rival, 0, i)
    floor_is_least(offers, menus[i], rival[at])
    splits_around(rival, at)
  }
}

// Where the rival first differs, it has no more room than the agreed stream was granted from.
proof fn is_no_better_at(outcome: Outcome, rival: [Stream], at: Int) {
  require outcome.is_valid(), would_work(outcome.offers, rival)
  require 0 <= at < rival.size, rival.size == outcome.streams.size
  require every i in 0..rival.size { rival[i].name == outcome.streams[i].name }
  require every i in 0..at { rival[i].kbps == outcome.streams[i].kbps }
  claim not is_better(outcome.offers, rival[at], outcome.streams[at])

  Outcome { offers, menus, grants, streams, .. } = outcome
  i = menu_of(outcome, at)
  grant = grants[i] else return
  prove grants[..i].sum(each => budget.spent(each)) == total(rival[..at]) by {
    spends_the_same(outcome, rival, i)
  }

  prove outcome.reserved[i + 1..].sum() <= total(rival[at + 1..]) by {
    spends_the_reserve(outcome, rival, i + 1, menus.size)
  }

  // The rival spends as much above this stream, and at least as much below it.
  prove bandwidth(rival[at]) <= outcome.room(i)
  best_grant_is_unbeaten(offers, menus[i], grant, outcome.room(i), streams[at], rival[at])
}

proof fn is_unbeaten_by(outcome: Outcome, rival: [Stream]) {
  require outcome.is_valid(), would_work(outcome.offers, rival)
  claim not keeps_more(outcome.offers, rival, outcome.streams)
  claim not serves_better(outcome.offers, rival, outcome.streams)

  Outcome { offers, streams, .. } = outcome
  prove every at in 0..min(rival.size, streams.size + 1) {
    if every i in 0..at { rival[i].name == streams[i].name } {
      at < streams.size and not matters_more(offers, rival[at].name, streams[at].name)
    }
  } by {
    has_no_extra_at(outcome, rival, at)
  }

  if rival.size == streams.size
      and every i in 0..streams.size { rival[i].name == streams[i].name } {
    prove every at in 0..streams.size {
      if every i in 0..at { rival[i].kbps == streams[i].kbps } {
        not is_better(offers, rival[at], streams[at])
      }
    } by {
      is_no_better_at(outcome, rival, at)
    }
  }
}

proof fn is_unbeaten(outcome: Outcome) {
  require outcome.is_valid()
  claim every rival: List<Stream> {
    if would_work(outcome.offers, rival) {
      not keeps_more(outcome.offers, rival, outcome.streams)
        and not serves_better(outcome.offers, rival, outcome.streams)
    }
  } by {
    is_unbeaten_by(outcome, rival)
  }
}
