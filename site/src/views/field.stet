// The picture of the field.
import page
import extra/zoomable { Zoom, Zoomable }
import ../rules/harvest { Harvest }
import ../rules/picture { Layer, Picture, Tile, tile_height, tile_width }
import ../rules/plan { Plan, Spot }
import ../rules/route { Direction }
import ../session
import ./driving { DrivingControls, Track }

const margin = 46

pub view Field(harvest: Harvest) {
  var layer = Layer.weight
  var zoom = Zoom.new()
  live drawn = picture.draw(harvest, @layer)
  live variety = harvest.variety_at(session.chosen)
  live width = harvest.plan.columns.size * tile_width + 2 * margin
  live height = harvest.plan.ranges.size * tile_height + 2 * margin

  task keep_chosen_in_sight {
    restart on session.chosen

    if @zoom.scale > 1.0 {
      @zoom = centered_if_hidden(@zoom, session.chosen else return) else return
    }
  }

  fn move(event: KeyEvent) {
    direction = direction_of(event.key) else return

    // The frame would otherwise pan with the same keys.
    event.stop_propagation()
    event.prevent_default()

    // Undo, or another tab, may have brought a plan that doesn't have the chosen plot.
    if session.chosen is some(from) and harvest.plan.cells.has(from) {
      session.choose(harvest.plan.neighbor(from, direction.across, direction.upward) else from)
    } else {
      session.choose(harvest.stops.first()?.spot)
    }
  }

  <section class="card field-card" aria-label="Field">
    <div class="toolbar">
      <DrivingControls driving={session.trial.driving}/>
      <div class="segmented end" role="group" aria-label="Figure on each plot">
        for choice in Layer.all {
          <button aria-pressed={@layer == choice} on.click={@layer = choice}>{choice.label}</button>
        }
      </div>
    </div>
    <div id="field" class="field-frame" style.aspect-ratio="{@width} / {@height}">
      <Zoomable label="Field picture" fills={true} zoom={edit @zoom}>
        <svg
          class="field"
          viewBox="{-margin} {-margin} {@width} {@height}"
          role="listbox"
          aria-label="Plots in the field"
          tabindex="0"
          aria-activedescendant={if session.chosen is some(spot) { tile_id(spot) } else { none }}
          on.keydown={move(event)}
        >
          <pattern
            id="hatch"
            width="7"
            height="7"
            patternUnits="userSpaceOnUse"
            patternTransform="rotate(45)"
          >
            <rect class="hatch-ground" width="7" height="7"/>
            <rect class="hatch-line" width="2.5" height="7"/>
          </pattern>
          <Axes plan={harvest.plan}/>
          <Track plan={harvest.plan} driving={session.trial.driving}/>
          for tile in @drawn.tiles {
            <PlotTile
              tile={tile}
              is_chosen={session.chosen == tile.spot}
              is_kin={@variety == tile.variety}
            />
          }
        </svg>
      </Zoomable>
    </div>
    <Legend harvest={harvest} drawn={@drawn} layer={@layer}/>
  </section>
}

fn centered_if_hidden(zoom: Zoom, spot: Spot) -> Zoom? {
  tile = try page.rect("#{tile_id(spot)}")
  whole = try page.rect("svg.field")
  (x, y) = (tile.x + tile.width / 2.0, tile.y + tile.height / 2.0)
  if (try page.rect(".field-frame")).overlaps(page.Rect { x, y, width: 1.0, height: 1.0 }) {
    return none
  }

  Zoom.new(zoom.scale, (x - whole.x) / whole.width, (y - whole.y) / whole.height)
}

table direction_of(key: Str) -> Direction? {
  "ArrowUp"    => :up
  "ArrowDown"  => :down
  "ArrowLeft"  => :left
  "ArrowRight" => :right
  else         => none
}

view Axes(plan: Plan) {
  <g class="axes" aria-hidden="true">
    for across, column in plan.columns key column {
      <text x={across * tile_width + tile_width / 2} y={plan.ranges.size * tile_height + 39}>
        "C{column}"
      </text>
    }
    for up, range in plan.ranges key range {
      <text x="-34" y={(plan.ranges.size - up) * tile_height - 14}>"R{range}"</text>
    }
  </g>
}

fn tile_id(spot: Spot) -> HtmlName { "tile-{spot.range}-{spot.column}" }

// A tile is kin if it has the chosen plot's variety.
view PlotTile(tile: Tile, is_chosen: Bool, is_kin: Bool) {
  <g
    id={tile_id(tile.spot)}
    class="tile look-{tile.look.name} shade-{tile.shade}"
    transform="translate({tile.x} {tile.y})"
    role="option"
    aria-label={tile.description}
    aria-selected={is_chosen}
    class.kin={is_kin}
    on.click={session.choose(tile.spot)}
  >
    <rect
      x={2 - tile_width / 2}
      y={2 - tile_height / 2}
      width={tile_width - 4}
      height={tile_height - 4}
      rx="4"
    />
    <text class="name" y="-5">{tile.name}</text>
    <text class="figure" y="10">{tile.figure}</text>
    if tile.is_pinned {
      <path class="pin" d="M20 -5 l-4.5 -7.5 a5.2 5.2 0 1 1 9 0 z"/>
    }
    if tile.is_joined { <path class="joined" d="M-22 -10 h7 m-3.5 -3.5 v7"/> }
  </g>
}

view Legend(harvest: Harvest, drawn: Picture, layer: Layer) {
  unit = match layer {
    :weight => harvest.settings.units.weight
    :moisture => "%"
    :yield => harvest.settings.units.yield
  }

  <ul class="legend">
    if drawn.tiles.any(tile => tile.look == :crop) {
      <li class="scale">
        "{drawn.low.to_fixed(1)} "
        <span>
          for shade in 0..picture.shade_count { <i class="look-crop shade-{shade}"></i> }
        </span>
        "{drawn.high.to_fixed(1)} {unit}"
      </li>
    }
    <li><i class="look-held"></i>"Held back"</li>
    <li>
      <i class="look-wrong"></i>
      if harvest.plan.has_alleys() {
        "Grain in an alley, or none in a plot"
      } else {
        "No grain in a plot"
      }
    </li>
    <li><i class="look-missing"></i>"Missing"</li>
    <li><i class="pin"></i>"Pinned"</li>
  </ul>
}
