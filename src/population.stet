// The program's live objects. They age in groups: all those that die on the same step.
//
// A step is one millisecond of the program's own running time. Nothing here knows of the collector,
// so no setting can change what is live.

pub type StepCount = Size where it >= 1
pub type Lifetime = steps(StepCount) | forever

// One allocation, as the claims remember it.
pub spec data Birth { at: Int, bytes: Int, lifetime: Lifetime }

pub spec fn Birth.live_bytes(self, now: Int) -> Int {
  if @lifetime is :steps(count) and @at + count <= now { 0 } else { @bytes }
}

spec fn Birth.dying_bytes(self, step: Int) -> Int {
  if @lifetime is :steps(count) and @at + count == step { @bytes } else { 0 }
}

pub type Population {
  pub readonly end: Size,  // when the trace ends
  pub readonly now: Size = 0,
  pub readonly live: Size = 0,
  pub readonly peak: Size = 0,     // the most that has been live
  groups: Map<Int, Size> = Map(),  // bytes, by the step on which they die
  pub readonly births: ProofOnly<List<Birth>> = proof_only([]),
}
  // An object is live from its allocation until its lifetime is over: no longer, and no shorter.
  claim @live == @births.sum(birth => birth.live_bytes(@now))
  claim @live <= @peak

  claim every step: Int {
    if @now < step <= @end {
      (@groups.get(step) else 0) == @births.sum(birth => birth.dying_bytes(step))
    }
  }

  // Memory goes only to groups that have bytes, and that will die before the trace is over.
  claim every step, bytes in @groups { @now < step <= @end and bytes > 0 }

pub fn Population.new(end: Size) -> Population { Population { end } }

pub fn Population.allocate(edit self, bytes: Size, lifetime: Lifetime) {
  claim @live == old @live + bytes and @now == old @now
  claim @births == old @births + [Birth { at: @now, bytes, lifetime }]
  claim @peak == max(old @peak, @live)

  @live += bytes
  @peak = max(@peak, @live)
  if bytes > 0 and lifetime is :steps(count) and @now + count <= @end {
    @groups.get_or_insert(@now + count, 0) += bytes
  }

  @births = proof_only(@births + [Birth { at: @now, bytes, lifetime }])
}

// Moves on by one step, and returns the bytes that died.
pub fn Population.age(edit self) -> Size {
  proved require @now < @end

  claim @live == old @live - result and @now == old @now + 1
  claim @births == old @births and @peak == old @peak

  @now += 1
  died = @groups.swap_remove(@now) else 0
  @live -= died
  died
}
