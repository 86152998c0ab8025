import ./share { Kind, Share }

// An amount in cents, separated by kind.
pub data Breakdown { direct: Int = 0, inherited: Int = 0, unused: Int = 0, unassigned: Int = 0 }

pub fn Breakdown.total(self) -> Int { @direct + @inherited + @unused + @unassigned }

// `total` panics if it overflows, so a claim that adds up a list of breakdowns uses this instead.
pub spec fn cents_of_all_kinds(amount: Breakdown) -> Int {
  amount.direct + amount.inherited + amount.unused + amount.unassigned
}

pub fn Breakdown.part(self, kind: Kind) -> Int {
  claim result == [@direct, @inherited, @unused, @unassigned][Int(kind)]

  match kind {
    :direct => @direct
    :inherited => @inherited
    :unused => @unused
    :unassigned => @unassigned
  }
}

pub fn Breakdown.add(edit self, share: Share) {
  match share.kind() {
    :direct => @direct += share.cents
    :inherited => @inherited += share.cents
    :unused => @unused += share.cents
    :unassigned => @unassigned += share.cents
  }
}
