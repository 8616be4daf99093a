// The heap's ledger. Every byte moves one way: from live, to unreclaimed, to freed.

pub type Ledger {
  pub readonly allocated: Size = 0,
  pub readonly live: Size = 0,
  pub readonly unreclaimed: Size = 0,  // dead, but still taking up memory
  pub readonly freed: Size = 0,

  // What the running collection will free, or none between collections. A collection works from a
  // snapshot, so objects that die while it runs have to wait for the next one.
  pub readonly condemned: Size? = none,
  pub readonly collections_started: Size = 0,
  pub readonly collections_finished: Size = 0,
}
  // Every byte is accounted for.
  claim @allocated == @live + @unreclaimed + @freed

  // Only dead bytes are ever due to be freed.
  claim if @condemned is some(bytes) { bytes <= @unreclaimed }

  // Only one collection runs at a time.
  claim @collections_started == @collections_finished + if @condemned is none { 0 } else { 1 }

pub fn Ledger.new() -> Ledger { Ledger {} }

// Returns the memory that the heap takes up.
pub fn Ledger.used(self) -> Size {
  claim result == @allocated - @freed

  @live + @unreclaimed
}

pub fn Ledger.allocate(edit self, bytes: Size) {
  @allocated += bytes
  @live += bytes
}

// Records that the program has let go of these bytes.
pub fn Ledger.release(edit self, bytes: Size) {
  proved require bytes <= @live

  @live -= bytes
  @unreclaimed += bytes
}

pub fn Ledger.start_collection(edit self) {
  proved require @condemned is none

  @condemned = @unreclaimed
  @collections_started += 1
}

// Returns the bytes that were freed.
pub fn Ledger.finish_collection(edit self) -> Size {
  proved require @condemned is not none

  // Live bytes are never freed.
  claim @live == old @live and @freed == old @freed + result
  claim old @condemned == result

  bytes = @condemned.take() else panic("a collection is running")
  @unreclaimed -= bytes
  @freed += bytes
  @collections_finished += 1
  bytes
}
