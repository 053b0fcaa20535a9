// Applies the rules to each feature just once, and keeps what they decided for every zoom.
import ./features { Feature, Property }
import ./index { Zoom }
import ./rules { Rule }

// A feature of the input, with its first zoom and that of each of its properties.
pub type Source {
  pub readonly feature: Feature,
  pub readonly first_zoom: Zoom,
  property_zooms: List<Zoom>,
}

pub fn Source.properties_at(self, zoom: Zoom) -> List<Property> {
  var stored = List<Property>()
  stored.reserve(@property_zooms.count(first => first <= zoom))
  for at, property in @feature.properties {
    if @property_zooms[at] <= zoom { stored.push(property) }
  }

  stored
}

fn first_zoom(all_rules: [Rule], decider: Size?, max_zoom: Zoom) -> Zoom {
  if decider is some(at) { min(all_rules[at].from, max_zoom) } else { 0 }
}

// `counts` has, for each rule, the number of features that it decided anything about.
pub data Schedule { sources: List<Source>, counts: List<Int> }

pub fn Schedule.of(take parsed: List<Feature>, all_rules: [Rule], max_zoom: Zoom) -> Schedule {
  var sources = List<Source>(), counts = List.filled(all_rules.size, 0)
  sources.reserve(parsed.size)
  for feature in take parsed {
    decider = rules.for_feature(all_rules, feature)
    property_deciders =
      feature.properties.map(property => rules.for_property(all_rules, feature, property.key))
    if decider is some(at) { counts[at] += 1 }
    for at in Set.of(property_deciders.filter_map(found => found)) { counts[at] += 1 }
    sources.push(Source {
      feature,
      first_zoom: first_zoom(all_rules, decider, max_zoom),
      property_zooms: property_deciders.map(found => first_zoom(all_rules, found, max_zoom)),
    })
  }

  Schedule { sources, counts }
}
