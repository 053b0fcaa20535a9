// Gathers the pieces in one row into groups of tiles, so that each group is thinned just once.
import ./features { Feature }
import ./grid { Cell, Run }
import ./index { Zoom }
import ./pieces { Piece }
import ./schedule { Source }

// Whether `part` is the source, with its properties at this zoom, as the piece draws it in this
// tile.
pub spec fn is_part(part: Feature, source: Source, zoom: Zoom, piece: Piece, cell: Cell) -> Bool {
  piece.run.has(cell) and part == source.part(zoom, piece.shape)
}

// `source` is the position of the piece's feature.
pub data Placed { source: Size, piece: Piece }

pub spec fn is_placed(
  part: Feature,
  placed: [Placed],
  sources: [Source],
  zoom: Zoom,
  cell: Cell,
) -> Bool {
  any item in placed {
    item.source < sources.size and is_part(part, sources[item.source], zoom, item.piece, cell)
  }
}

// Tiles that have the same contents.
pub data Group { run: Run, contents: List<Feature> = [] }

pub spec fn is_grouped(part: Feature, groups: [Group], cell: Cell) -> Bool {
  any group in groups { group.run.has(cell) and group.contents.has(part) }
}

// The groups are all in this row, from west to east, and don't overlap.
pub spec fn go_east(groups: [Group], row: Int) -> Bool {
  every at, later in groups {
    later.run.row == row
      and later.run.first_column <= later.run.last_column
      and every earlier in 0..at { groups[earlier].run.last_column < later.run.first_column }
  }
}

// Each group runs from one of the starts up to the next.
spec fn lie_between(groups: [Group], starts: [Int], row: Int) -> Bool {
  every at, group in groups {
    at + 1 < starts.size
      and group.run.row == row
      and group.run.first_column == starts[at]
      and group.run.last_column == starts[at + 1] - 1
  }
}

pub spec fn is_rising(numbers: [Int]) -> Bool {
  every at, later in numbers {
    every earlier in 0..at { numbers[earlier] < later }
  }
}

fn add_to_groups(
  edit groups: List<Group>,
  starts: [Int],
  source: Source,
  zoom: Zoom,
  piece: Piece,
) {
  proved require groups.size == starts.size - 1 and lie_between(groups, starts, piece.run.row)
  proved require is_rising(starts)
  proved require starts.has(piece.run.first_column) and starts.has(piece.run.last_column + 1)
  claim groups.size == old groups.size and lie_between(groups, starts, piece.run.row)
  claim every part: Feature, cell: Cell {
    is_grouped(part, groups, cell)
      == (is_grouped(part, old groups, cell) or is_part(part, source, zoom, piece, cell))
  }

  first = starts.partition_point(column => column < piece.run.first_column)
  end = starts.partition_point(column => column <= piece.run.last_column)
  prove starts[first] == piece.run.first_column and starts[end] == piece.run.last_column + 1
  prove every cell: Cell {
    if piece.run.has(cell) {
      any at in first..end { groups[at].run.has(cell) }
    }
  } by {
    after = starts.find_where(start => start > cell.column) else 0
    prove if piece.run.has(cell) { first < after <= end and groups[after - 1].run.has(cell) }
  }

  spec added = source.part(zoom, piece.shape)
  for done in first..end {
    invariant groups.size == old groups.size
    invariant every at, group in groups {
      was = (old groups)[at]
      group.run == was.run
        and group.contents == if first <= at < done { was.contents + [added] } else { was.contents }
    }

    groups[done].contents.push(source.make_part(zoom, piece.shape))
  }
}

// Splits a row wherever a piece starts or ends. Groups that are in a gap have no contents.
pub fn group_tiles(row: Int, placed: [Placed], sources: [Source], zoom: Zoom) -> List<Group> {
  proved require every item in placed { item.piece.run.row == row and item.source < sources.size }
  claim go_east(result, row)
  claim every part: Feature, cell: Cell {
    is_grouped(part, result, cell) == is_placed(part, placed, sources, zoom, cell)
  }

  var starts =
    placed.flat_map(item => [item.piece.run.first_column, item.piece.run.last_column + 1])
  starts.sort()
  starts.dedup()
  prove is_rising(starts)
  prove every item in placed {
    starts.has(item.piece.run.first_column) and starts.has(item.piece.run.last_column + 1)
  }

  var groups = List<Group>()
  for at in 1..starts.size {
    invariant groups.size == at - 1 and lie_between(groups, starts, row)
    invariant every group in groups { group.contents.is_empty() }

    groups.push(Group {
      run: Run { row, first_column: starts[at - 1], last_column: starts[at] - 1 },
    })
  }

  for done, item in placed {
    invariant groups.size == max(starts.size - 1, 0) and lie_between(groups, starts, row)
    invariant every part: Feature, cell: Cell {
      is_grouped(part, groups, cell) == is_placed(part, placed[..done], sources, zoom, cell)
    }

    add_to_groups(edit groups, starts, sources[item.source], zoom, item.piece)
  }

  groups
}
