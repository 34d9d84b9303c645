// The facilitator's map, before the bargaining opens.
import icons { Icon }
import page { Window }
import widgets/dialog
import ../../share/grid { Square, column_of, columns, name_of, square_count }
import ../../share/networks { Pipe }
import ../../share/valleys { Terrain, Valley, VillageName }
import ../../src/games { GameView }
import ../../src/maps
import ../../src/seats { Seat }
import ./board { Board, Pipes, Places, left_of, top_of }
import ./map_layout { side }
import ./presses { as_shown }

// What the facilitator has picked up, to move it or change it.
type Held = spring | village(Text)

pub view MapEditor(game: GameView, pipes: [Pipe]) {
  var brush: Terrain? = none
  var picked: Held? = none

  // It may have been renamed or removed since it was picked up.
  live held_square = @picked.map(it => square_of(game.valley, it)) else none
  live held = if @held_square is none { none } else { @picked }

  // Paint shows at once, before the server has saved it.
  live ground = {
    var painted = copy game.valley.ground
    for call in Server.maps.paint.pending {
      if call.args.id == game.id { painted[call.args.square] = call.args.terrain }
    }

    painted
  }

  fn paint(square: Square) {
    if @brush is some(terrain) and @ground[square] != terrain {
      Server.maps.paint(game.id, square, terrain)
    }
  }

  fn press(square: Square) {
    if @brush is not none { return paint(square) }
    if held_at(game.valley, square) is some(found) {
      @picked = if @held == found { none } else { copy found }
      return
    }

    moving = copy @held
    @picked = none
    match moving {
      some(:spring) => await Server.maps.move_spring(game.id, square)
      some(:village(name)) => await Server.maps.move_village(game.id, name, square)
      none => await Server.maps.add_village(game.id, square)
    }
  }

  <div class="segmented tools" role="group" aria-label="Tool">
    <button aria-pressed={@brush is none} on.click={@brush = none}>
      <Icon name={icons.house}/>"Villages"
    </button>
    for terrain in Terrain.all {
      <button
        aria-pressed={@brush == terrain}
        on.click={
          @brush = terrain
          @picked = none
        }
      >
        <span class="swatch {terrain.name}"></span>{terrain.label}
      </button>
    }
  </div>
  <Board ground={@ground} role="group" aria-label="The map">
    <Pipes pipes={pipes}/>
    <Places valley={game.valley}/>
    <Squares
      valley={game.valley}
      held={@held_square}
      on.press={await press(value)}
      on.brush={paint(value)}
    />
  </Board>
  <div class="hint">
    match @held {
      some(:spring) => <p>"Press an empty square to move the spring there."</p>
      some(:village(name)) => {
        for seat in game.seats if seat.village == name {
          <VillageForm id={game.id} seat={seat} on.close={@picked = none}/>
        }
      }
      none if @brush is none => <p>
        "Press an empty square to add a village. Press a village or the spring to move or change it."
      </p>
      none => <p>"Press a square, or drag across several, to change the ground."</p>
    }
  </div>
}

fn held_at(valley: Valley, square: Square) -> Held? {
  if square == valley.spring { return :spring }
  :village((try valley.villages.first_where(village => village.square == square)).name)
}

fn square_of(valley: Valley, held: Held) -> Square? {
  :village(name) = held else return valley.spring
  valley.villages.first_where(village => village.name == name)?.square
}

// A button over each square. The Tab key stops at only one, and the arrow keys move from there.
view Squares(valley: Valley, held: Square?, on.press: Square, on.brush: Square) {
  var focused: Square = 0

  fn step(by: Int) {
    next = Square.of(@focused + by) else return
    if by.abs() == columns or column_of(next) == column_of(@focused) + by {
      Window.focus("square-{next}")
    }
  }

  <g
    on.keydown.left.prevent={step(-1)}
    on.keydown.right.prevent={step(1)}
    on.keydown.up.prevent={step(-columns)}
    on.keydown.down.prevent={step(columns)}
  >
    for square in 0..square_count {
      <rect
        id="square-{square}"
        class="square"
        class.held={held == square}
        role="button"
        aria-label="{name_of(square)}, {valley.name_at(square) else valley.ground[square].name}"
        tabindex={if square == @focused { 0 } else { -1 }}
        x={left_of(square)}
        y={top_of(square)}
        width={side}
        height={side}
        on.focus={@focused = square}
        on.click={on.press(square)}
        on.keydown.enter={on.press(square)}
        on.keydown.space.prevent={on.press(square)}
        on.pointerenter={if event.pressure > 0.0 and not event.touch { on.brush(square) }}
        on.pointerleave={if event.pressure > 0.0 and not event.touch { on.brush(square) }}
      />
    }
  </g>
}

view VillageForm(id: Text, seat: Seat, on.close) {
  fn rename(name: VillageName) {
    await Server.maps.rename_village(id, seat.village, name)
    await on.close()
  }

  fn remove() {
    seen = as_shown(seat)
    if seat.player is some(player) {
      detail = "{player} plays it, and will have to choose another."
      if not await dialog.confirm("Remove {seat.village}?", detail: detail, accept: "Remove it") {
        return
      }
    }

    await Server.maps.remove_village(id, seen)
    await on.close()
  }

  // allow(unchecked-edit): the call has the old name, and is refused if that has changed.
  <form class="row" on.submit={await rename(form)}>
    if seat.player is none {
      <p>"Press a square to move it, or"</p>
    } else {
      <p>"It has a player. To move it, free the seat first."</p>
    }
    <div>
      <input
        name="name"
        aria-label="Village name"
        value={seat.village}
        required
        autocomplete="off"
      />
    </div>
    <button>"Rename"</button>
    <button type="button" on.click={await remove()}>"Remove"</button>
  </form>
}
