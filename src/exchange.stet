// All the calls on this relay, which the connections share.
import shared_state { SharedState, Table, Visitor }
import ./offer { Offer }

pub shared port Calls = SharedState<Exchange>

type Room = waiting(Offer)

pub type Exchange { rooms: Table<Text, Room> = Table() }

fn Exchange.visit_tables(edit self, edit visitor: Visitor) { @rooms.visit(edit visitor) }

pub fn new() -> SharedState<Exchange> { shared_state.new(Exchange {}, Exchange.visit_tables) }

pub fn Exchange.open(edit self, code: Str, take offer: Offer) {
  if @rooms.has(code) { panic("a random code came up twice") }
  @rooms.put(code, :waiting(offer))
}

pub fn Exchange.leave(edit self, code: Str) { @rooms.remove(code) }
