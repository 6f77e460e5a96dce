// Posts the two limits, and shows how the dough stands between them.
import ./drawing/thickness_map { shade_of }
import ./play
import ./rules/rolling { volume_per_gram }
import ./rules/sheet { reading_limit, tear_limit }
import ./rules/survey { Survey, band_of }
import ./wording { centimeters, millimeters }

pub var shows_map = false

pub view Gauge() {
  live measured = Survey(play.current.dough)

  <section class="gauge" aria-label="The dough">
    <Histogram measured={@measured}/>
    <dl class="facts">
      <div><dt>"Thickness"</dt><dd>{thickness_range(@measured)}</dd></div>
      <div><dt>"Sheet"</dt><dd>{centimeters(@measured.size_mm)}</dd></div>
      <div><dt>"Dough"</dt><dd>"{play.current.dough.volume() / volume_per_gram} g"</dd></div>
      <div><dt>"Torn patches"</dt><dd>"{play.current.dough.torn_count()}"</dd></div>
      <div><dt>"Table"</dt><dd>{centimeters(play.current.recipe.table_top().size_mm())}</dd></div>
    </dl>
    <label>
      <input type="checkbox" role="switch" checked={edit @shows_map}/>"Color the dough by thickness"
    </label>
  </section>
}

fn thickness_range(measured: Survey) -> Text {
  (some(thinnest), some(thickest)) = (measured.thinnest, measured.thickest) else return "all torn"
  "{millimeters(thinnest.thickness)}–{millimeters(thickest.thickness)} mm"
}

const bar_width = 11
const baseline = 62

view Histogram(measured: Survey) {
  largest = max(measured.areas.max() else 0, 1)

  <svg viewBox="-1 0 299 64" role="group" aria-label="How much of the sheet has each thickness">
    <rect width={band_of(reading_limit) * bar_width} height={baseline} fill="#e7f2dc"/>
    for band, area in measured.areas key band {
      if area == 0 { continue }
      shade = shade_of(band, measured)
      height = 2 + 30 * area / largest
      <rect
        class="bar"
        x={band * bar_width + 1}
        y={baseline - height}
        width={bar_width - 1}
        height={height}
        fill="hsl({shade.hue} 58% {shade.lightness}%)"
      />
    }
    <line x2="297" y1={baseline} y2={baseline}/>
    <Limit name="Tears" microns={tear_limit}/>
    <Limit name="Readable" microns={reading_limit}/>
  </svg>
}

view Limit(name: Str, microns: Int) {
  x = band_of(microns) * bar_width

  <g class="limit">
    <line x1={x} x2={x} y2={baseline}/>
    <text x={x + 5} y="12" font-weight="bold">{name}</text>
    <text x={x + 5} y="25">"under {millimeters(microns)} mm"</text>
  </g>
}
