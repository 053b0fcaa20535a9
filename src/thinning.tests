import ./features { Id, Kind, Property }
import ./geometry { Shape }
import ./samples { points }

// With a small id and importance, this takes 8 bytes of a tile.
fn dot(id: Id, kind: Kind, importance: Int) -> Feature {
  Feature { id, kind, importance, shape: Shape { strokes: [points([(1, 1)])] } }
}

fn dropped_ids(contents: [Feature], limit: SizeLimit) -> List<Id> {
  fit(contents, limit).dropped.map(feature => feature.id)
}

test "the least important goes first, and only when the tile is over the limit" {
  crowd = [dot(1, :sight, 5), dot(2, :shelter, 0), dot(3, :sight, 9), dot(4, :sight, 1)]
  expect dropped_ids(crowd, 34).is_empty()
  expect dropped_ids(crowd, 33) == [4]
  expect dropped_ids(crowd, 26) == [4]
  expect dropped_ids(crowd, 25) == [1, 4]
}

test "shelters and hazards stay, even if the tile is then over the limit" {
  thinned = fit([dot(1, :road, 60), dot(2, :shelter, -9), dot(3, :hazard, -9)], 2)
  expect thinned.kept.map(feature => feature.id) == [2, 3]
  expect thinned.bytes.size == 18
}

test "of two that are equally important, the higher id goes" {
  pair = [dot(8, :sight, 5), dot(3, :road, 5)]
  expect dropped_ids(pair, 10) == [8]
  expect dropped_ids(pair.reversed(), 10) == [8]
}

test "the extremes of importance are in order" {
  extremes = [dot(1, :sight, Int.min_value()), dot(2, :sight, Int.max_value())]
  expect dropped_ids(extremes, 20) == [1]
}

type Few = Int where 0 <= it <= 3

test "matches dropping the least important, one at a time" (crowd: List<(Kind, Few, Few)>) {
  limit = each(2, 40, 100, 300)
  var contents = List<Feature>()
  for id, (kind, importance, name) in crowd {
    property = Property { key: "name", value: :text("long ".repeat(name)) }
    contents.push(Feature { ..dot(id, kind, importance), properties: [property] })
  }

  thinned = fit(contents, limit)
  while tile.encode(contents).size > limit {
    ordinary = contents.filter(feature => feature.kind is not :shelter | :hazard)
    least = ordinary.min_by(feature => (feature.importance, -feature.id)) else break
    contents.retain(feature => feature.id != least.id)
  }

  expect tile.decode(thinned.bytes, 10).contents.sorted_by(feature => feature.id) == contents
}
