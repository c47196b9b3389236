// Rules about the package that need a caller to state them.

import ./tinyformer { Reply, Sampler, Session, Stop }

// `generate` can't make this claim itself, since a caller's writer may allocate.
pub fn reply_needs_no_heap(
  edit session: Session,
  edit sampler: Sampler,
  stop: Stop,
  edit checksum: u8,
) -> Reply {
  claim never allocates
  claim never frees

  session.generate(edit sampler, stop, text => {
    for byte in text { checksum ^= byte }
  })
}
