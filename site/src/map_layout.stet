// Finds room on the map for each figure and name. Lengths are in the drawing's units, and allow for
// a phone's lettering, which is the largest.
import unicode
import ../../share/grid { Square, column_of, columns, row_of, rows }
import ../../share/valleys { Valley }

pub const side = 60

pub fn middle_of(square: Square) -> (Int, Int) {
  (column_of(square) * side + side / 2, row_of(square) * side + side / 2)
}

pub data Area { left: Int, top: Int, right: Int, bottom: Int }

fn Area.overlaps(self, other: Area) -> Bool {
  @left < other.right and other.left < @right and @top < other.bottom and other.top < @bottom
}

// Where a village's figure goes. A house moves up to fit one under it, within its own square.
pub type Figure = absent | over_roof | under_house

// Which end of its area a name keeps to, since it's shorter than that on a desktop.
pub type Anchor = start | middle | end

pub data Label { area: Area, anchor: Anchor }

// A village or the spring. It has no `label` if its name has no room.
pub data Plot { square: Square, name: Text, figure: Figure = :absent, label: Label? = none }

// What the house and its figure take up, or the spring.
fn footprint(square: Square, figure: Figure) -> Area {
  (x, y) = middle_of(square)
  (top, bottom) = match figure {
    :absent => (-24, 23)
    :over_roof => (-49, 23)
    :under_house => (-30, 30)
  }

  Area { left: x - 30, top: y + top, right: x + 30, bottom: y + bottom }
}

// Returns a plot for each village, and then the spring's. `figures` is by village, and may be
// empty.
pub fn lay_out(valley: Valley, figures: [Int?]) -> List<Plot> {
  claim result.size == valley.villages.size + 1 and result.last()?.square == valley.spring
  claim every number, village in valley.villages {
    result[number].square == village.square
      and (result[number].figure is not :absent) == (figures.get(number) is some(some(_)))
  }

  claim figures_are_clear(result) and names_are_clear(result)

  var plots = List.filled_by(valley.villages.size, number => {
    village = valley.villages[number]
    has_figure = figures.get(number) is some(some(_))
    figure = if has_figure { place_figure(valley, village.square) } else { Figure.absent }
    Plot { square: village.square, name: village.name, figure }
  })

  plots.push(Plot { square: valley.spring, name: "Spring" })
  with_labels(plots)
}

spec fn figures_are_clear(plots: [Plot]) -> Bool {
  every i, one in plots {
    every j, other in plots {
      i == j
        or not footprint(one.square, one.figure).overlaps(footprint(other.square, other.figure))
    }
  }
}

spec fn names_are_clear(plots: [Plot]) -> Bool {
  every i, one in plots {
    every j, other in plots {
      if one.label is some(label) {
        not label.area.overlaps(footprint(other.square, other.figure))
          and if i != j and other.label is some(near) { not label.area.overlaps(near.area) }
      }
    }
  }
}

// Over the top row are the columns' names.
fn place_figure(valley: Valley, square: Square) -> Figure {
  above = square - columns
  is_blocked = above < 0 or above == valley.spring or valley.villages.any(it => it.square == above)
  if is_blocked { :under_house } else { :over_roof }
}

// ## Names

const name_height = 30
const name_size = 22.0  // on a phone, as board.css has it
pub const halo = 3

// Names that were closer than this would run together.
const gap = 8

fn with_labels(plots: [Plot]) -> List<Plot> {
  require plots.all(plot => plot.label is none)
  claim result.size == plots.size and names_are_clear(result)
  claim every i, plot in plots {
    (result[i].square, result[i].figure) == (plot.square, plot.figure)
  }

  var labeled: List<Plot> = plots
  for number, plot in plots {
    invariant labeled.size == plots.size and names_are_clear(labeled)
    invariant every i, it in plots {
      (labeled[i].square, labeled[i].figure) == (it.square, it.figure)
    }

    labeled[number].label = choices_for(plot).first_where(it => has_room(labeled, number, it.area))
  }

  labeled
}

// The best place is under the house, and the next best is beside it.
fn choices_for(plot: Plot) -> List<Label> {
  (x, y) = middle_of(plot.square)
  taken = footprint(plot.square, plot.figure)
  width = (ems_of(plot.name) * name_size).ceil().to_int_clamped(0, columns * side) + 2 * halo
  beside = if plot.figure is :under_house { y - 25 } else { y - 12 }
  [
    label_at(x - width / 2, taken.bottom, width, :middle),
    label_at(taken.left + gap, taken.bottom, width, :start),
    label_at(taken.right - gap - width, taken.bottom, width, :end),
    label_at(taken.right, beside, width, :start),
    label_at(taken.left - width, beside, width, :end),
  ]
}

fn label_at(left: Int, top: Int, width: Int, anchor: Anchor) -> Label {
  Label { area: Area { left, top, right: left + width, bottom: top + name_height }, anchor }
}

fn has_room(plots: [Plot], owner: Int, area: Area) -> Bool {
  spaced = Area { ..area, left: area.left - gap, right: area.right + gap }
  0 <= area.left and area.right <= columns * side and every number, plot in plots {
    taken = footprint(plot.square, plot.figure)

    // A name under another house would be read as that one's.
    with_doorstep = Area { ..taken, bottom: taken.bottom + name_height }
    if number == owner {
      not area.overlaps(taken)
    } else {
      not spaced.overlaps(with_doorstep) and plot.label?.area.overlaps(spaced) != true
    }
  }
}

// About how wide this is in bold type. Fonts differ, so the map draws it at just this width.
pub fn ems_of(text: Str) -> F64 {
  var hundredths = 0
  for letter in unicode.words(text).join(" ").chars { hundredths += width_of(letter) }
  F64(hundredths) / 100.0
}

fn width_of(letter: Char) -> Int {
  match letter {
    ' ' | '.' | ',' | '\'' | 'I' | 'i' | 'j' | 'l' => 28
    '-' | 'f' | 'r' | 't' => 36
    'M' | 'W' | 'm' | 'w' => 86
    'A'..='Z' => 71
    else => 56 * unicode.char_width(letter)
  }
}
