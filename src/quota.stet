// Limits how many new variants one address may report.
import lru
import server/rate
import ./crash { Digest }

// Forgetting a charge early only means that it may be made again.
const max_charges = 10_000

// An address, and the shape of a new variant that it reported.
type Charge = (u64, Digest)

type Ledger { charges: lru.Lru<Charge, Bool> = lru.Lru.new(max_charges, max_charges) }

fn Ledger.has(self, charge: Charge, now: MonotonicTime) -> Bool {
  @charges.peek_index(charge, now) is not none
}

fn Ledger.add(edit self, charge: Charge, until: MonotonicTime) {
  _ = @charges.put(charge, true, weight: 1, expires: until)
}

pub shared port Charges = Ledger { has, add }
default Charges = Ledger {}

// A variant stays new until it's saved, which may take a while or several tries. So an address is
// charged for it once, and not for each report. This mustn't wait, or two could both be charged.
pub fn admits(limit: rate.Rate, source: u64, shape: Digest) -> Bool {
  now = Clock.monotonic()
  if Charges.has((source, shape), now) { return true }
  if not rate.spend(limit, "{source}", 1) { return false }
  Charges.add((source, shape), now + limit.per)
  true
}
