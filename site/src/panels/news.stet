// What has become of the canoe and of the latest raft.
import ../play
import ../report { blocked_words }

pub view News() {
  <div class="news">
    <p class="voyage">
      if play.report.is_route_held { "Held route from " }
      match play.report.voyage_news {
        :no_voyage => ""
        :wants_goal(from) => "The canoe waits at {from}. Where should it go?"
        :planning(from, to) => "Charting a passage from {from} to {to}…"
        :barred(
          from, to,
        ) => "No passage from {from} to {to}: land or too swift a current is in the way."
        :blocked(from, to) => "{from} to {to}. {blocked_words}"
        :found(from, to, days_out, days_home, landings) => {
          // A name that runs from right to left would otherwise take the days with it.
          "{from} to "
          <bdi>{to}</bdi>
          ": "
          <span class="out">"{days_out} days out"</span>
          ", "
          <span class="home">"{days_home} days home"</span>
          "."
          if landings is some(words) { " {words}" }
        }
      }
    </p>
    <p class="raft">{play.report.raft_news else ""}</p>
  </div>
}
