// The things that a map shows.
import ./geometry { Shape }

// An essential feature is never dropped. An area that keeps its thin parts has a line wherever it's
// too thin to fill. Kinds are in drawing order, from the bottom up. Map files hold a kind's
// position, so changing the order changes the format.
pub table Kind | is_essential: Bool | keeps_thin_parts: Bool {
  sea          | false              | false
  forest       | false              | false
  lake         | false              | false
  river        | false              | true
  trail        | false              | true
  road         | false              | true
  sight        | false              | false
  hazard       | true               | true
  shelter      | true               | true
}

// A number is kept as it was written, so that nothing rounds it.
pub type Value = text(Text) | number(Text) | flag(Bool)
pub data Property { key: Text, value: Value }
pub type Id = Int where it >= 0

pub data Feature {
  id: Id,
  kind: Kind,
  importance: Int,  // Higher is more important.
  properties: List<Property> = [],
  shape: Shape,
}

pub spec fn have_distinct_ids(features: [Feature]) -> Bool {
  every at, later in features {
    every earlier in 0..at { features[earlier].id != later.id }
  }
}

// Enough to tell a person which feature is meant. The name is empty if it has none.
pub data Label { id: Id, kind: Kind, importance: Int, name: Text }

pub fn Feature.label(self) -> Label {
  named = @properties.first_where(property => property.key == "name")
  name: Str = if named?.value is some(:text(text) | :number(text)) { text } else { "" }
  Label { id: @id, kind: @kind, importance: @importance, name }
}
