// Applies the rules to each feature just once, and keeps what they decided for every zoom.
import ./features { Feature, Property }
import ./geometry { Shape }
import ./index { Zoom }
import ./rules { Rule }

// A feature, with its first zoom and that of each of its properties.
pub type Source {
  pub readonly feature: Feature,
  pub readonly first_zoom: Zoom,
  property_zooms: List<Zoom>,
  pub readonly complete_from: Zoom,  // From here on, no property is held back.
}
  claim @property_zooms.size == @feature.properties.size
  claim every first in @property_zooms { first <= @complete_from }
  // Whatever the rules, nothing of a shelter or a hazard is held back.
  claim if @feature.kind is :shelter | :hazard { @first_zoom == 0 and @complete_from == 0 }

pub spec fn have_distinct_ids(sources: [Source]) -> Bool {
  every at, later in sources {
    every earlier in 0..at { sources[earlier].feature.id != later.feature.id }
  }
}

// Those of the first `count` properties that are stored at this zoom.
spec fn Source.stored(self, zoom: Zoom, count: Int) -> [Property] {
  claim result.size <= max(count, 0)
  claim if zoom >= @complete_from and 0 <= count <= @feature.properties.size {
    result == @feature.properties[..count]
  }

  if not (0 < count <= @feature.properties.size) { return [] }
  earlier = @stored(zoom, count - 1)
  if @property_zooms[count - 1] <= zoom {
    earlier + [@feature.properties[count - 1]]
  } else {
    earlier
  }
}

// A part is a feature as one tile stores it: with its shape there, and that zoom's properties.
pub spec fn Source.part(self, zoom: Zoom, shape: Shape) -> Feature {
  Feature { ..@feature, properties: @stored(zoom, @feature.properties.size), shape }
}

fn Source.properties_at(self, zoom: Zoom) -> List<Property> {
  if zoom >= @complete_from { return @feature.properties }
  var stored = List<Property>()
  stored.reserve(@property_zooms.count(first => first <= zoom))
  for at, property in @feature.properties {
    if @property_zooms[at] <= zoom { stored.push(property) }
  }

  stored
}

// The fields are listed so that the old shape, which may be a whole coastline, isn't copied.
pub fn Source.make_part(self, zoom: Zoom, take shape: Shape) -> Feature {
  claim result == @part(zoom, old shape)

  Feature {
    id: @feature.id,
    kind: @feature.kind,
    importance: @feature.importance,
    properties: @properties_at(zoom),
    shape,
  }
}

// The first rule that applies decides, and what no rule decides is there from zoom 0.
spec fn ruled_zoom(all_rules: [Rule], feature: Feature, key: Text?, max_zoom: Zoom) -> Int {
  at = all_rules.find_where(rule => rule.applies(feature, key)) else return 0
  if all_rules[at].from > max_zoom { max_zoom } else { all_rules[at].from }
}

pub spec fn Source.obeys(self, all_rules: [Rule], max_zoom: Zoom) -> Bool {
  @first_zoom == ruled_zoom(all_rules, @feature, none, max_zoom)
    and @complete_from <= max_zoom
    and every at, property in @feature.properties {
      @property_zooms[at] == ruled_zoom(all_rules, @feature, property.key, max_zoom)
    }
}

// A tile stores just the properties whose first zoom has come, in their order.
pub proof fn properties_are_stored_when_due(
  source: Source,
  all_rules: [Rule],
  max_zoom: Zoom,
  zoom: Zoom,
  count: Size,
) {
  require source.obeys(all_rules, max_zoom), count <= source.feature.properties.size
  claim source.stored(zoom, count) == source.feature.properties[..count].filter(property => {
    ruled_zoom(all_rules, source.feature, property.key, max_zoom) <= zoom
  })

  if count > 0 {
    properties_are_stored_when_due(source, all_rules, max_zoom, zoom, count - 1)
  }
}

fn first_zoom(all_rules: [Rule], decider: Size?, max_zoom: Zoom) -> Zoom {
  if decider is some(at) { min(all_rules[at].from, max_zoom) } else { 0 }
}

// Adds one to the count of each rule that decides anything about the feature.
fn Source.of(
  take feature: Feature,
  all_rules: [Rule],
  max_zoom: Zoom,
  edit counts: [Int],
) -> Source {
  claim result.feature == old feature and result.obeys(all_rules, max_zoom)

  matching = rules.matching(all_rules, feature)
  decider = matching.first_where(at => all_rules[at].properties.is_empty())
  property_deciders = feature.properties.map(property => {
    matching.first_where(at => all_rules[at].names(property.key))
  })

  prove every at, property in feature.properties {
    property_deciders[at] == all_rules.find_where(rule => rule.applies(feature, property.key))
  }

  if decider is some(at) { counts[at] += 1 }
  for at in Set.of(property_deciders.filter_map(found => found)) { counts[at] += 1 }

  property_zooms = property_deciders.map(found => first_zoom(all_rules, found, max_zoom))
  Source {
    feature,
    first_zoom: first_zoom(all_rules, decider, max_zoom),
    complete_from: property_zooms.max() else 0,
    property_zooms,
  }
}

// `counts` has, for each rule, the number of features that it decided anything about.
pub data Schedule { sources: List<Source>, counts: List<Int> }

pub spec fn is_schedule_of(
  sources: [Source],
  features: [Feature],
  all_rules: [Rule],
  max_zoom: Zoom,
) -> Bool {
  sources.size == features.size and every at, source in sources {
    source.feature == features[at] and source.obeys(all_rules, max_zoom)
  }
}

pub fn Schedule.of(take features: List<Feature>, all_rules: [Rule], max_zoom: Zoom) -> Schedule {
  claim is_schedule_of(result.sources, old features, all_rules, max_zoom)

  var sources = List<Source>(), counts = List.filled(all_rules.size, 0)
  sources.reserve(features.size)
  for feature in take features {
    sources.push(Source.of(feature, all_rules, max_zoom, edit counts))
  }

  Schedule { sources, counts }
}
