// The route as a picture, with each hostel placed by its distance and its rating. Across is in
// percent and down is in pixels, so it fits any width without shrinking its words.
import ../../share/days { Stage }
import ../../share/route { distance, Hostel, Km, Rating }
import ../../src/gaps { Gap }
import ./itinerary { StagedPlan }
import ./rating_parts { rating_tone, standing_text }

const top = 16.0
const pixels_per_star = 34.0

// Hostels that are unrated or marked as closed have a row of their own, under the one-star line.
const unusable_row = 180.0

fn down(rating: Rating) -> F64 { top + (5.0 - F64(rating)) * pixels_per_star }

fn row_of(hostel: Hostel) -> F64 {
  if hostel.rating is some(rating) and not hostel.is_marked_closed() {
    down(rating)
  } else {
    unusable_row
  }
}

// The two ends of the picture, which are never at the same kilometre.
data Span { start: Hostel, end: Hostel }

fn Span.across(self, km: Km) -> Text {
  share = F64(km - @start.km) / F64(@end.km - @start.km)
  "{(100.0 * share).abs().to_fixed(2)}%"
}

// Returns up to six round kilometres, to mark along the bottom.
fn Span.marks(self) -> List<Int> {
  (low, high) = (min(@start.km, @end.km).to_int(:up), max(@start.km, @end.km).to_int(:down))
  step = [1, 2, 5, 10, 20, 50, 100, 200].first_where(it => high - low < 6 * it) else 500
  var marks = List<Int>()
  for multiple in low.ceil_div(step)..=high / step { marks.push(multiple * step) }
  marks
}

pub view RouteChart(
  start: Hostel,
  end: Hostel,
  hostels: List<Hostel>,
  plan: StagedPlan? = none,
  gaps: List<Gap> = [],
) {
  live span = Span { start, end }
  live description = "The hostels from {start.town} to {end.town}, by distance and rating"

  <figure class="card chart" class.has-plan={plan is not none}>
    <svg width="100%" height="218" role="img" aria-label={@description}>
      <Axes span={@span}/>
      for gap in gaps key gap.from.id { <GapBand span={@span} gap={gap}/> }
      for hostel in hostels { <Dot span={@span} hostel={hostel}/> }
      if plan is some(chosen) {
        <PlanLine span={@span} plan={chosen}/>
      }
    </svg>
    <figcaption>
      <span>{start.town}</span>
      <span class="legend">
        if plan is not none {
          <span><i class="key-stop"></i>"Your nights"</span>
          <span><i class="key-floor"></i>"Worst night"</span>
        }
        if not gaps.is_empty() { <span><i class="key-gap"></i>"Too far for a day"</span> }
        <span><i class="key-hostel good"></i>"Rated 4 or more"</span>
        <span><i class="key-hostel fair"></i>"3 to under 4"</span>
        <span><i class="key-hostel poor"></i>"Under 3"</span>
        <span><i class="key-unusable"></i>"Closed or unrated"</span>
      </span>
      <span>{end.town}</span>
    </figcaption>
  </figure>
}

view Axes(span: Span) {
  <g class="axes">
    for stars in 1..=5 {
      y = down(Rating(stars))
      <line x1="0" x2="100%" y1={y} y2={y}/>
      <text x="-14" y={y + 4.0} text-anchor="end">"{stars}★"</text>
    }
    for km in span.marks() {
      <text class="mark" x={span.across(Km(km))} y="212" text-anchor="middle">"km {km}"</text>
    }
  </g>
}

view GapBand(span: Span, gap: Gap) {
  live width = span.across(span.start.km + distance(gap.from, gap.to))

  <rect
    class="gap"
    x={span.across(gap.from.km)}
    width={@width}
    y="4"
    height="188"
    data-tip="{gap.from.town} to {gap.to.town}: {distance(gap.from, gap.to)} km"
  />
}

view Dot(span: Span, hostel: Hostel) {
  live tone: Literal = if hostel.rating is some(rating) and not hostel.is_marked_closed() {
    rating_tone(rating)
  } else {
    "unusable"
  }

  <circle
    class="dot {@tone}"
    cx={span.across(hostel.km)}
    cy={row_of(hostel)}
    r="3.5"
    data-tip={caption(hostel)}
  />
}

view PlanLine(span: Span, plan: StagedPlan) {
  <g>
    <line class="floor" x1="0" x2="100%" y1={down(plan.worst)} y2={down(plan.worst)}/>
    for i, stage in plan.stages key i {
      from = plan.stages.get(i - 1)?.stop else continue
      <line
        class="leg"
        x1={span.across(from.km)}
        y1={row_of(from)}
        x2={span.across(stage.stop.km)}
        y2={row_of(stage.stop)}
      />
    }
    for i, stage in plan.stages key i {
      Stage { day, stop, .. } = stage
      if day.is_rest and i > 0 { continue }  // A stay has one dot, for its first day that's left.
      <circle
        class="stop"
        cx={span.across(stop.km)}
        cy={row_of(stop)}
        r="9"
        data-tip="Day {day.number}: {caption(stop)}"
      />
      <text
        class="stop-number"
        x={span.across(stop.km)}
        y={row_of(stop) + 3.5}
        text-anchor="middle"
      >
        "{day.number}"
      </text>
    }
  </g>
}

fn caption(hostel: Hostel) -> Text { "{hostel.name}, {hostel.town} ({standing_text(hostel)})" }
