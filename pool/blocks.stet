// The calls that keep two ids apart.

part of widening

pub type BadBlock = same_id | span_not_positive

BadBlock is Shown {
  fn text(self) -> Text {
    match self {
      :same_id => "an id can't be blocked from itself"
      :span_not_positive => "a block's span has to be above zero"
    }
  }
}

// Keeps two ids apart for a span from the pool's time, or for good if the span is none. Neither has
// to be waiting. If they're already blocked, the later end stands.
pub fn Pool.block(edit self, a: Id, b: Id, span: Duration?, now: MonotonicTime) fails BadBlock {
  claim never panics
  claim terminates
  spec before = old self

  claim if a == b {
    fails :same_id
  } else if span is some(length) and length <= 0s {
    fails :span_not_positive
  } else {
    succeeds
  }

  claim if fails { identical(self, before) }
  claim if succeeds {
    @time() == max(before.time(), now) and @blocks.has_added(before.blocks, a, b, span, @time())
  }

  claim identical(@roster, before.roster)

  if a == b { fail :same_id }
  if span is some(length) and length <= 0s { fail :span_not_positive }
  @now = max(@now, now)
  @blocks.add(a, b, span, @now)
}

// Ends a block. Returns false, and changes nothing, if none is in force by then.
pub fn Pool.unblock(edit self, a: Id, b: Id, now: MonotonicTime) -> Bool {
  claim never panics
  claim terminates
  spec before = old self

  claim result == before.blocks.has(a, b, max(before.time(), now))
  claim if result {
    @time() == max(before.time(), now) and @blocks.has_removed(before.blocks, a, b)
  } else {
    identical(self, before)
  }

  claim identical(@roster, before.roster)

  if not @blocks.has(a, b, max(@now, now)) { return false }
  @now = max(@now, now)
  @blocks.remove(a, b)
  true
}

// Returns whether a block between two ids is in force at the pool's time.
pub fn Pool.is_blocked(self, a: Id, b: Id) -> Bool {
  claim never panics
  claim terminates
  claim result == @blocks.has(a, b, @time()) and result == @blocks.has(b, a, @time())

  @blocks.has(a, b, @now)
}
