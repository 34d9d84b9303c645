// Draws a valley, and the pipes in it.
import ../../share/grid { Square, column_name, column_of, columns, row_of, rows, square_count }
import ../../share/networks { Pipe }
import ../../share/valleys { Terrain, Valley }
import ./map_layout { Plot, ems_of, halo, lay_out, middle_of, side }

pub fn left_of(square: Square) -> Int { column_of(square) * side }
pub fn top_of(square: Square) -> Int { row_of(square) * side }

pub fn center_of(square: Square) -> Text {
  (x, y) = middle_of(square)
  "{x} {y}"
}

// The ground, with `children` on top. The margin has room for the columns' and rows' names, and for
// those of villages in the last row.
pub view Board(ground: [Terrain], children: view(), ...svg) {
  <svg class="board" viewBox="-24 -24 {columns * side + 40} {rows * side + 54}" ...>
    <g aria-hidden="true">
      <rect class="meadow" width={columns * side} height={rows * side}/>
      <path class="woods" d={on_each(ground, :woods, whole_square)}/>
      <path class="rock" d={on_each(ground, :rock, whole_square)}/>
      <path class="trees" d={on_each(ground, :woods, trees)}/>
      <path class="peaks" d={on_each(ground, :rock, peaks)}/>
      <path class="grid-lines" d={grid_lines()}/>
      for column in 0..columns {
        <text class="edge" x={column * side + side / 2} y="-12">{column_name(column)}</text>
      }
      for row in 0..rows {
        <text class="edge" x="-13" y={row * side + side / 2}>"{row + 1}"</text>
      }
    </g>
    children()
  </svg>
}

// Each of these shapes starts from a square's top left corner.
const whole_square = "h60v60h-60z"
const trees = "m20 10l-10 22h8v5h4v-5h8zm21 14l-9 20h7v5h4v-5h7z"
const peaks = "m8 45l16-29l10 17l6-9l12 21z"

fn on_each(ground: [Terrain], terrain: Terrain, shape: Str) -> Text {
  var path = ""
  for square in 0..square_count {
    if ground[square] == terrain { path.add("M{left_of(square)} {top_of(square)}{shape}") }
  }

  path
}

fn grid_lines() -> Text {
  var path = ""
  for column in 1..columns { path.add("M{column * side} 0v{rows * side}") }
  for row in 1..rows { path.add("M0 {row * side}h{columns * side}") }
  path
}

pub view Pipes(pipes: [Pipe], ...g) {
  live path = pipes.map(pipe => "M{center_of(pipe.from)}L{center_of(pipe.to)}").join("")

  <g class="pipes" ...>
    <path class="casing" d={@path}/>
    <path class="main" d={@path}/>
    <path class="flow" d={@path}/>
  </g>
}

pub view Spring(plot: Plot) {
  <g class="spring" transform="translate({center_of(plot.square)})">
    <circle r="21"/>
    <path d="M0-13c5 7 9 11 9 16a9 9 0 0 1-18 0c0-5 4-9 9-16z"/>
    <Name plot={plot}/>
  </g>
}

const tall_house = "M-19 19v-23l19-18l19 18v23z"
const raised_house = "M-21 3v-19l21-12l21 12v19z"

pub view House(number: Int, plot: Plot, ...g) {
  live is_raised = plot.figure is :under_house

  <g class="village village-{number}" transform="translate({center_of(plot.square)})" ...>
    <path class="house" d={if @is_raised { raised_house } else { tall_house }}/>
    <svg class="clipped" x="-19" y={if @is_raised { -23 } else { -10 }} width="38" height="26">
      <text class="initial" x="19" y="13">{initial_of(plot.name)}</text>
    </svg>
    <Name plot={plot}/>
  </g>
}

view Name(plot: Plot) {
  label = plot.label else return
  (x, y) = middle_of(plot.square)
  (width, height) = (label.area.right - label.area.left, label.area.bottom - label.area.top)
  from = match label.anchor {
    :start => halo
    :middle => width / 2
    :end => width - halo
  }

  <svg class="clipped" x={label.area.left - x} y={label.area.top - y} width={width} height={height}>
    <text
      class="name from-{label.anchor.name}"
      x={from}
      y={height / 2}
      textLength="{ems_of(plot.name)}em"
      lengthAdjust="spacingAndGlyphs"
    >
      {plot.name}
    </text>
  </svg>
}

// A village's figure, which touches its house and has its color.
pub view Tag(number: Int, plot: Plot, amount: Int) {
  live top = if plot.figure is :under_house { 4 } else { -47 }
  live width = if amount < 100 { 44 } else { 56 }

  <g class="tag village-{number}" transform="translate({center_of(plot.square)})">
    <rect
      x={-@width / 2}
      y={@top}
      width={@width}
      height="24"
      rx={if plot.figure is :under_house { 3 } else { 11 }}
    />
    <text y={@top + 13} textLength="{ems_of("{amount}")}em" lengthAdjust="spacingAndGlyphs">
      "{amount}"
    </text>
  </g>
}

pub fn initial_of(name: Str) -> Text {
  for letter in name.trim().chars { return "{letter}" }
  ""
}

// The spring and every village, for a map that can't be pressed.
pub view Places(valley: Valley) {
  live plots = lay_out(valley, [])

  <Spring plot={@plots[valley.villages.size]}/>
  for number in 0..valley.villages.size { <House number={number} plot={@plots[number]}/> }
}

pub view Thumbnail(valley: Valley) {
  <Board ground={valley.ground} aria-hidden="true"><Places valley={valley}/></Board>
}

// A village's mark, for use beside its name.
pub view Emblem(number: Int, name: Str) {
  <span class="emblem village-{number}" aria-hidden="true" data-initial={initial_of(name)}></span>
}

pub view Legend() {
  <ul class="legend">
    <li>"Crowns for each square of pipe:"</li>
    for terrain in Terrain.all {
      <li><span class="swatch {terrain.name}"></span>"{terrain.label} {terrain.price}"</li>
    }
  </ul>
}
