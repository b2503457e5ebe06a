// How long the simulated storage takes to read.

// The simulation's clock. It's wide enough that no options or trace can overflow it.
pub type Nanos = i128

pub data Speed { latency: Duration, bytes_per_second: Int }
  where latency >= 0s and bytes_per_second > 0

// Every read pays the latency once, which is why one large read beats many small ones.
pub fn Speed.time_to_read(self, bytes: Size) -> Nanos {
  transfer = (i128(bytes) * 1_000_000_000 + @bytes_per_second - 1) / @bytes_per_second
  from_micros(@latency.micros()) + transfer
}

pub fn from_micros(micros: Int) -> Nanos { i128(micros) * 1000 }

expect Speed { latency: 100us, bytes_per_second: 4_096_000 }.time_to_read(8192) == 2_100_000
expect Speed { latency: 0s, bytes_per_second: 3 }.time_to_read(1) == 333_333_334
