// Invariants and lemmas for the claims about negotiating.
part of agreement

// The menus so far are in the host's order, and come before `host_place` in it.
spec fn are_menus_gathered(offers: Both<Offer>, ranked: [Ranked<Menu>], host_place: Int) -> Bool {
  every j, each in ranked {
    places = stream_places(offers, each.item.name())
    places.0 < host_place
      and each.places == places.0 + places.1
      and every i in 0..j { stream_places(offers, ranked[i].item.name()).0 < places.0 }
  }
}

// The choices so far are in the host's order and then the guest's, and come before these places.
spec fn are_choices_gathered(
  offers: Both<Offer>,
  ranked: [Ranked<Stream>],
  host_place: Int,
  guest_place: Int,
) -> Bool {
  every j, each in ranked {
    places = format_places(offers, each.item)
    places < (host_place, guest_place)
      and each.places == places.0 + places.1
      and every i in 0..j { format_places(offers, ranked[i].item) < places }
  }
}

spec fn has_all_menus(offers: Both<Offer>, ranked: [Ranked<Menu>], host_place: Int) -> Bool {
  every stream: Stream {
    if is_possible(offers, stream) and stream_places(offers, stream.name).0 < host_place {
      any each in ranked { each.item.name() == stream.name }
    }
  }
}

spec fn has_all_choices(
  offers: Both<Offer>,
  ranked: [Ranked<Stream>],
  name: Text,
  host_place: Int,
  guest_place: Int,
) -> Bool {
  every stream: Stream {
    if is_possible(offers, stream)
        and stream.name == name
        and format_places(offers, stream) < (host_place, guest_place) {
      any each in ranked { each.item.numbers == stream.numbers }
    }
  }
}

proof fn floor_is_least(offers: Both<Offer>, menu: Menu, stream: Stream) {
  require is_sound(menu, offers), is_possible(offers, stream), stream.name == menu.name()
  claim menu.need().floor() <= bandwidth(stream)
}
