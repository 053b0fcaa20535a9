// Drops features from a crowded tile until it meets the size limit.
import ./features { Feature }
import ./tile

// In bytes. A tile with nothing in it takes two.
pub type SizeLimit = Int where it >= 2

pub data Thinned { bytes: List<u8>, kept: List<Feature>, dropped: List<Feature> }

// Lower comes first. Ties go by id, so that neighbouring tiles make the same choice.
fn priority(feature: Feature) -> (Bool, Int, Int) {
  (not feature.kind.is_essential, -1 - feature.importance, feature.id)
}

// How many of the first features fit, or `required` if that's more. Another feature never makes a
// tile smaller, so this can search by halves, with the real encoder as its measure.
fn count_fitting(ranked: [Feature], required: Size, limit: SizeLimit) -> Size {
  require required <= ranked.size

  if tile.encode(ranked).size <= limit { return ranked.size }
  var enough = required, too_many = ranked.size
  while too_many - enough > 1 {
    middle = (enough + too_many) / 2
    if tile.encode(ranked[..middle]).size <= limit { enough = middle } else { too_many = middle }
  }

  enough
}

pub fn fit(take contents: List<Feature>, limit: SizeLimit) -> Thinned {
  // The tile holds just what's kept, and all the rest is listed as dropped.
  claim result.bytes == tile.encode(result.kept)
  claim is_permutation(result.kept + result.dropped, old contents)

  // No traveler loses a shelter or a warning.
  claim every feature in old contents {
    if feature.kind is :shelter | :hazard { result.kept.has(feature) }
  }

  // Nothing else stays while something more important goes.
  claim every stays in result.kept {
    stays.kind is :shelter | :hazard
      or every goes in result.dropped { goes.importance <= stays.importance }
  }

  // A tile is over the limit only if it has nothing left that may be dropped.
  claim result.bytes.size <= limit
    or every stays in result.kept { stays.kind is :shelter | :hazard }

  // Dropping stops as soon as the tile fits.
  claim if result.dropped.first() is some(next) { tile.encode(result.kept + [next]).size > limit }

  contents.sort_by(priority)
  essential = contents.find_where(feature => not feature.kind.is_essential) else contents.size
  dropped = contents.split_off(count_fitting(contents, essential, limit))
  Thinned { bytes: tile.encode(contents), kept: contents, dropped }
}
