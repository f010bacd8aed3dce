// A strip beside the map, with an arrow for the wind at each latitude.
import ../play

pub view WindGauge() {
  <svg class="wind-gauge" viewBox="-12 0 24 448" role="img" aria-label="The wind at each latitude">
    <line class="equator" x1="-12" x2="12" y1="224" y2="224"/>
    for k, wind in play.report.winds key k {
      y = (F32(k) + 0.5) * 448 / F32(play.report.winds.size)
      if wind.length() < 0.15 {
        <circle cx="0" cy={y} r="1"/>
      } else {
        reach = wind.length() * 7
        <path
          class={if wind.x > 0 { "eastward" } else { "westward" }}
          transform="translate(0 {y}) rotate({wind.y.atan2(wind.x).to_degrees().to_fixed(1)})"
          d="M {-reach} 0 H {reach} m -3 -2.5 l 3 2.5 l -3 2.5"
        />
      }
    }
  </svg>
}
