// Terms for how much room some shares take.

part of sharing

spec fn needed_for(shares: [Share], level: Level) -> Int {
  shares.sum(share => share.size_at(level) - share.allowed)
}

pub spec fn total_of(shares: [Share]) -> Int { shares.sum(share => share.allowed) }

pub spec fn Share.grew_from(self, earlier: Share) -> Bool {
  @at == earlier.at and @most == earlier.most and @allowed >= earlier.allowed
}
