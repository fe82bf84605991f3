// Finds the soundings that cover another, without looking at distant ones.
import ./sounding { Position, Sounding }
import ./spacing { Band, Distance, Spacing }

// A square of the sea. A sounding is filed in a cell that's at least as wide as its own spacing, so
// all that it covers is in that cell or the eight around it.
data Cell { width: Distance, column: Int, row: Int }

fn cell_at(position: Position, width: Distance) -> Cell {
  Cell { width, column: position.x.floor_div(width), row: position.y.floor_div(width) }
}

// A search looks at cells of every width, so spacings that have the same number of bits share one
// width, which is the widest of them. It's filed under their count of leading zeros.
type Scale = [Distance; 65]

fn scale_of(spacing: Spacing) -> Scale {
  claim fits(result, spacing)

  var scale: Scale = [1; 65]
  scale[spacing.base.leading_zeros()] = spacing.base
  for Band { distance, .. } in spacing.bands {
    edit width = scale[distance.leading_zeros()]
    width = max(width, distance)
  }

  scale
}

spec fn fits(scale: Scale, spacing: Spacing) -> Bool {
  spacing.base <= scale[spacing.base.leading_zeros()]
    and every band in spacing.bands { band.distance <= scale[band.distance.leading_zeros()] }
}

fn home(sounding: Sounding, spacing: Spacing, scale: Scale) -> Cell {
  cell_at(sounding.position, scale[spacing.at(sounding.depth).leading_zeros()])
}

spec fn is_around(cell: Cell, position: Position) -> Bool {
  center = cell_at(position, cell.width)
  -1 <= cell.column - center.column <= 1 and -1 <= cell.row - center.row <= 1
}

pub type Grid {
  pub readonly spacing: Spacing,
  pub readonly members: List<Sounding> = [],
  scale: Scale,
  widths: List<Distance> = [],
  cells: Map<Cell, List<Sounding>> = Map(),
}
  claim fits(@scale, @spacing)
  claim every member in @members { @widths.has(home(member, @spacing, @scale).width) }
  claim every member in @members {
    @cells.get(home(member, @spacing, @scale)) is some(filed) and filed.has(member)
  }
  claim every _, filed in @cells {
    every member in filed { @members.has(member) }
  }
  claim every _, filed in @cells { is_shallowest_first(filed) }

spec fn is_shallowest_first(soundings: [Sounding]) -> Bool {
  every j in 0..soundings.size {
    every i in 0..j { soundings[i].depth <= soundings[j].depth }
  }
}

pub fn Grid.new(spacing: Spacing) -> Grid { Grid { spacing, scale: scale_of(spacing) } }

pub fn Grid.add(edit self, sounding: Sounding) {
  proved require every member in @members { member.depth <= sounding.depth }
  claim @members == old @members + [sounding] and @spacing == old @spacing

  cell = home(sounding, @spacing, @scale)
  @members.push(sounding)
  @widths.push_unique(cell.width)
  @cells.get_or_insert(cell, []).push(sounding)
}

pub fn Grid.covering(self, sounding: Sounding) -> List<Sounding> {
  claim every cover in result { @members.has(cover) and @spacing.covers(cover, sounding) }
  claim every member in @members {
    if @spacing.covers(member, sounding) { result.has(member) }
  }

  prove every member in @members {
    if @spacing.covers(member, sounding) {
      is_around(home(member, @spacing, @scale), sounding.position)
    }
  } by {
    cover_is_close(member, sounding, @spacing, @scale)
  }

  var covers = List<Sounding>()
  for at, width in @widths {
    center = cell_at(sounding.position, width)
    for column in center.column - 1..center.column + 2 {
      for row in center.row - 1..center.row + 2 {
        invariant @has_found(
          covers,
          sounding,
          cell => @widths[..at].has(cell.width)
            or (cell.width == width and (cell.column, cell.row) < (column, row)),
        )

        filed = @cells.get(Cell { width, column, row }) else continue

        // A wide cell can hold a whole shoal, which is too deep to cover the many soundings of a
        // narrower band.
        deeper = filed.partition_point(member => member.depth <= sounding.depth)
        covers.append(filed[..deeper].filter(member => @spacing.covers(member, sounding)))
      }
    }
  }

  covers
}

// Whether `covers` has every cover of `sounding` from the cells that have been searched.
spec fn Grid.has_found(
  self,
  covers: [Sounding],
  sounding: Sounding,
  is_searched: fn(Cell) -> Bool,
) -> Bool {
  every member in @members {
    if @spacing.covers(member, sounding) and is_searched(home(member, @spacing, @scale)) {
      covers.has(member)
    }
  }
}

proof fn cover_is_close(cover: Sounding, sounding: Sounding, spacing: Spacing, scale: Scale) {
  require spacing.covers(cover, sounding), fits(scale, spacing)
  claim is_around(home(cover, spacing, scale), sounding.position)

  (reach, width) = (spacing.at(cover.depth), home(cover, spacing, scale).width)
  quotients_are_close(cover.position.x, sounding.position.x, reach, width)
  quotients_are_close(cover.position.y, sounding.position.y, reach, width)
}

proof fn quotients_are_close(a: Int, b: Int, reach: Int, width: Int) {
  require 0 < reach <= width, (a - b) * (a - b) <= reach * reach
  claim -1 <= a.floor_div(width) - b.floor_div(width) <= 1

  prove -reach <= a - b <= reach
}
