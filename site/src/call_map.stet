// A picture of a batch: its numbers, how calls pass between them, and which are holding it up.
import extra/zoomable { Zoomable }
import ../../share/phones
import ../../share/switchover { Batch, Number }
import ./map_layout { Spot, box_height, box_width }
import ./parts { standing_of }

const tallest = 440

pub view CallMap(batch: Batch) {
  live layout = map_layout.lay_out(batch.numbers.map(number => number.phone), batch.links)

  <figure class="call-map">
    <div style.height="{min(@layout.height, tallest) + 64}px">
      <Zoomable label="Map of this batch's links" fills={true} most={40.0}>
        <svg
          viewBox="0 0 {@layout.width} {@layout.height}"
          width={@layout.width}
          height={@layout.height}
          aria-hidden="true"
        >
          <marker
            id="arrow"
            viewBox="0 0 8 8"
            refX="8"
            refY="4"
            markerWidth="6"
            markerHeight="6"
            orient="auto"
          >
            <path d="M0 0 L8 4 L0 8 Z"/>
          </marker>
          for i, link in batch.links key i {
            <path class="wire {link.kind.name}" d={@layout.path(link, batch.links)}/>
          }
          for number in batch.numbers {
            spot = @layout.spots.get(number.phone) else continue
            <NumberBox number={number} spot={spot}/>
          }
        </svg>
      </Zoomable>
    </div>
    <figcaption>
      <span class="key forwards">"Forwards to"</span><span class="key rings">"Rings together"</span>
    </figcaption>
  </figure>
}

view NumberBox(number: Number, spot: Spot) {
  live standing = standing_of(number)

  <g class="box {@standing.name}" transform="translate({spot.x} {spot.y})">
    <rect width={box_width} height={box_height} rx="9"/>
    // An inner svg clips a name whose letters are unusually wide.
    <svg width={box_width - 8} height={box_height}>
      <text class="name" x="12" y="22">{shortened(number.name())}</text>
      <text x="12" y="40">
        if not number.label.is_blank() { "{phones.show(number.phone)} · " }
        {@standing.words}
      </text>
    </svg>
  </g>
}

fn shortened(name: Str) -> Text {
  if name.size <= 22 { name } else { "{name.first_bytes(20)}…" }
}
