// Which pages an image stores ahead of the others.

must not panic

pub type Plan {
  pub readonly in_batch: List<Bool>,  // By page.
  pub readonly warm: List<u32>,       // The warm list's pages, in the order that they're stored.
}
  claim is_possible(@in_batch, @warm)
  claim @warm.size <= @in_batch.size

// Whether the list names no page twice, in the batch or past the end.
pub spec fn is_possible(in_batch: [Bool], warm: [u32]) -> Bool {
  every i, page in warm {
    page < in_batch.size and not in_batch[page] and every earlier in 0..i { warm[earlier] != page }
  }
}

pub fn Plan.checked(take in_batch: List<Bool>, take warm: List<u32>) -> Plan? {
  claim match result {
    some(plan) => plan.in_batch == old in_batch and plan.warm == old warm
    none => not is_possible(old in_batch, old warm)
  }

  var is_taken = copy in_batch
  for page in warm {
    if page >= is_taken.size or is_taken[page] { return none }
    is_taken[page] = true
  }

  proof pigeonhole_in_range(warm, page => page, 0, in_batch.size)
  Plan { in_batch, warm }
}

pub fn Plan.page_count(self) -> Size { @in_batch.size }

expect Plan.checked([true, false, false], [2, 1]) is not none
expect Plan.checked([true, false, false], [2, 1, 2]) is none
expect Plan.checked([true, false, false], [0]) is none
expect Plan.checked([true, false, false], [3]) is none
