// One call between two callers: the agreement that's in force, and how frames are labeled under it.
import ./agreement { Agreement, Both, Side, Unworkable }
import ./offer { Offer }

// The agreement is Frozen because each change to a call copies it.
pub type Call { pub readonly current: Frozen<Agreement> }

pub fn Call.new(take offers: Both<Offer>) -> Call fails Unworkable {
  claim if succeeds { identical(result.current.offers, old offers) }

  Call { current: Frozen.of(agreement.negotiate(1, offers)) }
}

// What a frame says that it is: a format number, and the agreement that gives it its meaning.
pub data Label { agreement: Int, number: u8 }

pub type Undeliverable = no_such_agreement | not_agreed

// Returns the label that the other caller gets on a frame that `sender` labeled `sent`.
pub fn Call.relabel(self, sender: Side, sent: Label) -> Label fails Undeliverable {
  claim if succeeds { result.agreement == sent.agreement }

  if sent.agreement != @current.id { fail :no_such_agreement }
  number = @current.renumber(sender, sent.number) else fail :not_agreed
  Label { agreement: @current.id, number }
}
