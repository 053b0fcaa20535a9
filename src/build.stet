// Turns features into a map: at each zoom it cuts them up, and then thins and stores each tile.
import ./archive { Packed, Writer }
import ./features { Feature }
import ./grid { Run }
import ./index { Settings, Zoom }
import ./pieces { Piece }
import ./thinning

// `source` is the position of the piece's feature.
data Placed { source: Size, piece: Piece }

fn pieces_by_row(sources: [Feature], zoom: Zoom, settings: Settings) -> Map<Int, List<Placed>> {
  require zoom <= settings.max_zoom

  halvings = settings.max_zoom - zoom
  var by_row = Map<Int, List<Placed>>()
  for source, feature in sources {
    for piece in pieces.cut(feature, halvings, settings.tolerance, settings.tile_size) {
      by_row.get_or_insert(piece.run.row, []).push(Placed { source, piece })
    }
  }

  by_row
}

// Tiles that have the same contents.
data Group { run: Run, contents: List<Feature> = [] }

// Splits a row wherever a piece starts or ends. Groups that are in a gap have no contents.
fn group_tiles(row: Int, placed: [Placed], sources: [Feature]) -> List<Group> {
  var starts =
    placed.flat_map(item => [item.piece.run.first_column, item.piece.run.last_column + 1])
  starts.sort()
  starts.dedup()

  var groups = List<Group>()
  for at in 1..starts.size {
    groups.push(Group {
      run: Run { row, first_column: starts[at - 1], last_column: starts[at] - 1 },
    })
  }

  for item in placed {
    first = starts.partition_point(column => column < item.piece.run.first_column)
    end = starts.partition_point(column => column <= item.piece.run.last_column)
    for edit group in groups[first..end] {
      group.contents.push(sources[item.source].with_shape(item.piece.shape))
    }
  }

  groups
}

pub fn build_map(sources: [Feature], settings: Settings) -> Packed {
  var writer = Writer.new(settings)
  for zoom in 0..=settings.max_zoom {
    by_row = pieces_by_row(sources, zoom, settings)
    for row in by_row.keys().sorted() {
      for group in group_tiles(row, by_row[row], sources) {
        if group.contents.is_empty() { continue }
        writer.add(zoom, group.run, thinning.fit(group.contents, settings.limit))
      }
    }
  }

  writer.finish()
}
