// Drops features from a crowded tile until it meets the size limit.
import ./features { Feature }
import ./tile

// In bytes. A tile with nothing in it takes two.
pub type SizeLimit = Int where it >= 2

// A tile that's ready to store. A map takes no other kind, so these rules hold for all of its
// tiles.
pub type Thinned {
  pub readonly limit: SizeLimit,
  pub readonly bytes: List<u8>,
  pub readonly kept: List<Feature>,
  pub readonly dropped: List<Feature>,
}
  // The tile holds just what's kept.
  claim @bytes == tile.encode(@kept)
  // No shelter or warning is dropped.
  claim every goes in @dropped { goes.kind is not :shelter | :hazard }
  // Nothing else stays while something more important goes.
  claim every stays in @kept {
    stays.kind is :shelter | :hazard
      or every goes in @dropped { goes.importance <= stays.importance }
  }
  // A tile is over the limit only if it has nothing left that may be dropped.
  claim @bytes.size <= @limit or every stays in @kept { stays.kind is :shelter | :hazard }
  // Nothing is dropped from a tile that fits, and dropping stops as soon as it does.
  claim @dropped.is_empty() or tile.encode(@kept + @dropped).size > @limit
  claim if @dropped.first() is some(next) { tile.encode(@kept + [next]).size > @limit }
  // That one is the most important, so a bulky minor feature is no excuse to drop the rest.
  claim every goes in @dropped { goes.importance <= @dropped[0].importance }

// Lower comes first. Ties go by id, so that neighbouring tiles make the same choice.
fn priority(feature: Feature) -> (Bool, Int, Int) {
  (not feature.kind.is_essential, -1 - feature.importance, feature.id)
}

// How many of the first features fit, or `required` if that's more. Another feature never makes a
// tile smaller, so this can search by halves, with the real encoder as its measure.
fn count_fitting(ranked: [Feature], required: Size, limit: SizeLimit) -> Size {
  require required <= ranked.size

  if tile.encode(ranked).size <= limit { return ranked.size }
  var enough = required, too_many = ranked.size
  while too_many - enough > 1 {
    middle = (enough + too_many) / 2
    if tile.encode(ranked[..middle]).size <= limit { enough = middle } else { too_many = middle }
  }

  enough
}

pub fn fit(take contents: List<Feature>, limit: SizeLimit) -> Thinned {
  claim result.limit == limit

  // All that isn't kept is listed as dropped.
  claim is_permutation(result.kept + result.dropped, old contents)

  // No traveler loses a shelter or a warning.
  claim every feature in old contents {
    if feature.kind is :shelter | :hazard { result.kept.has(feature) }
  }

  contents.sort_by(priority)
  essential = contents.find_where(feature => not feature.kind.is_essential) else contents.size
  dropped = contents.split_off(count_fitting(contents, essential, limit))
  Thinned { limit, bytes: tile.encode(contents), kept: contents, dropped }
}
