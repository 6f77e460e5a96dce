// Posts the two limits, and shows how the dough stands between them.
import ./drawing/thickness_map { Shade, shade_of }
import ./rules/game { Game }
import ./rules/sheet { reading_limit, tear_limit }
import ./rules/survey { Survey, band_of, warning_limit }
import ./session
import ./wording { centimeters, millimeters }

pub var shows_map = false

pub view Gauge() {
  live measured = Survey(session.current.dough)

  <section class="gauge" aria-label="The dough">
    <Histogram measured={@measured}/>
    <dl class="facts">
      <div><dt>"Thickness"</dt><dd>{thickness_range(@measured)}</dd></div>
      <div><dt>"Sheet"</dt><dd>{centimeters(@measured.size_mm)}</dd></div>
      <Weight game={session.current}/>
      <div><dt>"Torn patches"</dt><dd>"{session.current.dough.torn_count()}"</dd></div>
      <div>
        <dt>"Table"</dt><dd>{centimeters(session.current.recipe.table_top().size_mm())}</dd>
      </div>
    </dl>
    <label>
      <input type="checkbox" role="switch" checked={edit @shows_map}/>"Color the dough by thickness"
    </label>
  </section>
}

fn thickness_range(measured: Survey) -> Text {
  (some(thinnest), some(thickest)) = (measured.thinnest, measured.thickest) else return "all torn"
  "{millimeters(thinnest.thickness)}–{millimeters(thickest.thickness)} mm"
}

view Weight(game: Game) {
  <div class="weight">
    <dt>"Dough"</dt>
    <dd>
      "{game.grams()} g"
      if game.dough.torn_count() > 0 { ", " <span>"{game.torn_grams()} g"</span> " of it torn" }
    </dd>
  </div>
}

const bar_width = 9
const fragile_width = band_of(warning_limit) * bar_width
const readable_width = band_of(reading_limit) * bar_width
const baseline = 70

view Histogram(measured: Survey) {
  largest = max(measured.areas.max() else 0, 1)

  <svg viewBox="-92 0 335 84" role="group" aria-label="How much of the sheet has each thickness">
    <rect class="tears" x="-92" width="92" height={baseline}/>
    <rect class="readable" width={readable_width} height={baseline}/>
    <Limit x={-88} name="Tears" microns={tear_limit}/>
    <Limit x={4} name="Readable" microns={reading_limit}/>
    <text x={readable_width + 6} y="15" font-weight="bold">"Too thick"</text>
    <Fragile shade={shade_of(0, measured)}/>
    for band, area in measured.areas key band {
      if area == 0 { continue }
      shade = shade_of(band, measured)
      height = 2 + 33 * area / largest
      <rect
        class="bar"
        x={band * bar_width + 1}
        y={baseline - height}
        width={bar_width - 1}
        height={height}
        fill="hsl({shade.hue} {shade.saturation}% {shade.lightness}%)"
      />
    }
    <line x1="-92" x2="243" y1={baseline} y2={baseline}/>
  </svg>
}

view Limit(x: Int, name: Str, microns: Int) {
  <g class="limit">
    <text x={x} y="15" font-weight="bold">{name}</text>
    <text x={x} y="29">"under {millimeters(microns)} mm"</text>
  </g>
}

// This band is part of the readable zone, so it's named from below.
view Fragile(shade: Shade) {
  <g class="fragile">
    <rect
      y={baseline + 3}
      width={fragile_width}
      height="9"
      fill="hsl({shade.hue} {shade.saturation}% {shade.lightness}%)"
    />
    <text x={fragile_width + 4} y={baseline + 12}>
      <tspan font-weight="bold">"Fragile"</tspan>", but it scores"
    </text>
  </g>
}
