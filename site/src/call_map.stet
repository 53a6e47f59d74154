// A picture of a batch: its numbers, how calls pass between them, and which are holding it up.
import page
import extra/zoomable { Zoomable }
import extra/zoomable/zoom { Zoom }
import ../../share/direction { isolated }
import ../../share/phones
import ../../share/switchover { Batch, Number }
import ./map_layout { Spot, box_height, box_width }
import ./parts { standing_of }

const tallest = 440

// A frame that's narrower than this, in pixels, is on a phone, whichever way up that's held.
const narrow = 900.0

// The smallest text is 11 pixels high, and this draws it at 12.
const readable = 1.1

pub view CallMap(batch: Batch) {
  live layout = map_layout.lay_out(batch.numbers.map(number => number.phone), batch.links)
  live frame_height = min(@layout.height, tallest) + 64
  var frame_width = narrow
  var zoom = Zoom()

  // How much the whole map is shrunk to fit its frame.
  live fit = min(@frame_width / F64(@layout.width), F64(@frame_height) / F64(@layout.height))
  live first_scale = if @frame_width < narrow { max(1.0, readable / @fit) } else { 1.0 }

  task measure {
    await page.watch_rect(".call-map > div", found => {
      if found is some(frame) and frame.width > 0.0 { @frame_width = frame.width }
    })
  }

  // All of it would be too small to read on a phone, so there it starts zoomed in on the lead.
  task start_at_the_lead {
    restart on @first_scale

    lead = @layout.spots.get(batch.lead.phone) else panic("a batch's lead is on its map")
    drawn = @first_scale * @fit
    @zoom = Zoom(
      @first_scale,
      middle_near(0, @layout.width, @frame_width / drawn),
      middle_near(lead.y + box_height / 2, @layout.height, F64(@frame_height) / drawn),
    )
  }

  <figure class="call-map">
    <div style.height="{@frame_height}px">
      <Zoomable
        label="Map of this batch's links"
        fills={true}
        zoom={edit @zoom}
        most={max(40.0, 2.0 * @first_scale)}
      >
        <svg
          viewBox="0 0 {@layout.width} {@layout.height}"
          width={@layout.width}
          height={@layout.height}
          aria-hidden="true"
        >
          <marker
            id="arrow"
            viewBox="0 0 8 8"
            refX="8"
            refY="4"
            markerWidth="6"
            markerHeight="6"
            orient="auto"
          >
            <path d="M0 0 L8 4 L0 8 Z"/>
          </marker>
          for i, link in batch.links key i {
            <path class="wire {link.kind.name}" d={@layout.path(link)}/>
          }
          for number in batch.numbers {
            spot = @layout.spots.get(number.phone) else continue
            <NumberBox number={number} spot={spot}/>
          }
        </svg>
      </Zoomable>
    </div>
    <figcaption>
      <span class="key forwards">"Forwards to"</span><span class="key rings">"Rings together"</span>
    </figcaption>
  </figure>
}

// Returns the share of the map's `length` to put in the middle of a frame that shows `shown` of it.
// That's as near to `point` as leaves no gap at an edge.
fn middle_near(point: Int, length: Int, shown: F64) -> F64 {
  half = min(shown / F64(length), 1.0) / 2.0
  (F64(point) / F64(length)).clamp(half, 1.0 - half)
}

view NumberBox(number: Number, spot: Spot) {
  live standing = standing_of(number)

  <g class="box {@standing.name}" transform="translate({spot.x} {spot.y})">
    <rect width={box_width} height={box_height} rx="9"/>
    // An inner svg clips a name whose letters are unusually wide.
    <svg width={box_width - 8} height={box_height}>
      <text class="name" x="12" y="22">{short_name(number)}</text>
      <text x="12" y="40">
        if not number.label.is_blank() { "{phones.show(number.phone)} · " }
        {@standing.words}
      </text>
    </svg>
  </g>
}

fn short_name(number: Number) -> Text {
  if number.label.is_blank() or number.label.size <= 22 { return number.name() }
  isolated("{number.label.first_bytes(20)}…")
}
