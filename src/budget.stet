// Shares a bandwidth limit among streams, so that the least important ones give way first.
import ./offer { Amount, Range }

// How many directions a stream flows in. It uses its rate once for each.
pub type Ways = Int where 1 <= it <= 2

// A stream, with the rates of each format that could carry it, best format first.
pub data Need { ways: Ways, rates: List<Range> } where rates.size > 0

// What a stream gets. `choice` is a position in its Need's rates.
pub data Grant { choice: Size, kbps: Amount, ways: Ways }

pub spec fn spent(grant: Grant?) -> Int {
  if grant is some(given) { given.kbps * given.ways } else { 0 }
}

pub spec fn suits(grant: Grant, need: Need) -> Bool {
  grant.ways == need.ways
    and grant.choice < need.rates.size
    and need.rates[grant.choice].low <= grant.kbps <= need.rates[grant.choice].high
}

// Takes the streams with the most important first. Returns a grant for each, or none if it's
// dropped.
pub fn share(needs: [Need], limit: Amount) -> List<Grant?> {
  claim result.size == needs.size
  claim result.sum(grant => spent(grant)) <= limit
  claim every i in 0..needs.size {
    if result[i] is some(grant) { suits(grant, needs[i]) }
  }

  // A stream is dropped just if it can't fit beside the more important ones at their lowest.
  claim every i in 0..needs.size {
    (result[i] is none) == (reserve(needs, limit)[..i].sum() + needs[i].floor() > limit)
  }

  claim if result.all(grant => grant is none) {
    every need in needs { need.floor() > limit }
  }

  // A stream gets the best that fits, with the less important ones at their lowest.
  claim every i in 0..needs.size {
    is_best(
      result[i],
      needs[i],
      limit - result[..i].sum(grant => spent(grant)) - reserve(needs, limit)[i + 1..].sum(),
    )
  }

  reserved = reserve(needs, limit)
  var spare = limit - reserved.sum(), grants = List<Grant?>()
  for i, need in needs {
    invariant grants.size == i
    invariant spare == limit - grants.sum(grant => spent(grant)) - reserved[i..].sum()
    invariant 0 <= spare <= limit - reserved.sum()

    // Each stream so far was granted from what the others left it.
    invariant every j in 0..i {
      room = limit - grants[..j].sum(grant => spent(grant)) - reserved[j + 1..].sum()
      is_best(grants[j], needs[j], room)
    }

    spare += reserved[i]
    grant = need.best_within(spare)
    if grant is some(given) { spare -= given.kbps * given.ways }
    grants.push(grant)
  }

  grants
}

// Sets aside each stream's floor in turn, or 0 for a stream whose floor no longer fits.
pub fn reserve(needs: [Need], limit: Amount) -> List<Size> {
  claim result.size == needs.size
  claim result.sum() <= limit
  claim every i in 0..needs.size {
    result[i] == if result[..i].sum() + needs[i].floor() <= limit { needs[i].floor() } else { 0 }
  }

  var reserved = List<Size>(), left = Int(limit)
  for need in needs {
    invariant left == limit - reserved.sum() and left >= 0

    floor = need.floor()
    amount = if floor <= left { floor } else { 0 }
    reserved.push(amount)
    left -= amount
  }

  reserved
}

// The least bandwidth that the stream can run on.
pub fn Need.floor(self) -> Size {
  claim every range in @rates { result <= range.low * @ways }
  claim any range in @rates { result == range.low * @ways }

  cheapest = @rates.min_by(range => range.low) else panic("a Need has a rate")
  cheapest.low * @ways
}

// The best grant has the first format that fits in `room`, at the highest rate that fits.
pub spec fn is_best(grant: Grant?, need: Need, room: Int) -> Bool {
  given = grant else return every range in need.rates { range.low * need.ways > room }
  suits(given, need)
    and given.kbps * need.ways <= room
    and (given.kbps == need.rates[given.choice].high or (given.kbps + 1) * need.ways > room)
    and every better in 0..given.choice { need.rates[better].low * need.ways > room }
}

fn Need.best_within(self, room: Size) -> Grant? {
  claim is_best(result, self, room)
  claim (result is none) == (room < @floor())
  claim if result is not none { @floor() <= spent(result) <= room }

  most = room / @ways
  choice = try @rates.find_where(range => range.low <= most)
  Grant { choice, kbps: min(@rates[choice].high, most), ways: @ways }
}
