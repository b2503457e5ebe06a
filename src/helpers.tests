import random
import ./pages { page_size }
import ./plan { Plan }

// A prime, so that no two pages of a sample begin at the same place in the noise.
const noise_period = 65_521
const noise = make_noise(2 * noise_period)

fn make_noise(size: Size) -> List<u8> {
  var rng = random.new(1)
  List.filled_by(size, _ => u8(1 + rng.below(255)))
}

// Returns bytes that have no zeros and no pattern, so that a slip in an offset shows.
pub fn sample_bytes(seed: Size, size: Size) -> [u8] { noise[seed % noise_period..][..size] }

// Returns a snapshot whose pages all differ.
pub fn sample_snapshot(page_count: Size) -> List<u8> {
  var snapshot = List<u8>()
  for page in 0..page_count {
    snapshot.extend(sample_bytes(page * (page_size + 1001), page_size))
  }

  snapshot
}

// Returns a page of text for each letter, in lines of 64 bytes.
pub fn lettered_snapshot(letters: Str) -> List<u8> {
  letters.bytes.flat_map(letter => "{"{Char(letter)}".repeat(63)}\n".repeat(64).into_bytes())
}

pub fn plan_of(in_batch: [Bool], warm: [u32] = []) -> Plan {
  Plan.checked(copy in_batch, copy warm) else panic("a test's plan is possible")
}

// Returns a plan whose list has each of the picks that it can, in their order.
pub fn plan_from(in_batch: [Bool], picks: [u8]) -> Plan {
  var warm = List<u32>()
  for pick in picks {
    page = Int(pick) % max(in_batch.size, 1)
    if in_batch.get(page) == false { _ = warm.push_unique(u32(page)) }
  }

  plan_of(in_batch, warm)
}
