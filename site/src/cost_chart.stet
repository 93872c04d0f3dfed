// A bar for what each club's own trips cost per match, against a line for the average.
import ../../share/money { Jmd, dollars }
import ../../src/overview { ClubLine }

// `average` has to be above zero.
pub view CostChart(lines: List<ClubLine>, average: Jmd) {
  live dearest_first = lines.filter(it => it.played > 0).sorted_by(it => -(it.per_match else 0))
  live longest = max(average, @dearest_first.first()?.per_match else 0)

  <figure class="chart">
    <figcaption>
      <span class="key own">"Borne by the club"</span>
      <span class="key over">"Repaid by the pool"</span>
      <span class="key under">"Paid into the pool"</span>
      <span class="key average">"Average, {dollars(average)}"</span>
    </figcaption>
    <ol>
      for line in @dearest_first {
        cost = line.per_match else 0
        <li>
          <span class="two-lines">{line.club}<small>{line.town}</small></span>
          <span class="track" aria-hidden="true">
            <span class="own" style.width="{percent(min(cost, average), @longest)}%"></span>
            <span
              class={if cost > average { "over" } else { "under" }}
              style.width="{percent((cost - average).abs(), @longest)}%"
            ></span>
            <span class="average" style.left="{percent(average, @longest)}%"></span>
          </span>
          <span class="number">{dollars(cost)}</span>
        </li>
      }
    </ol>
  </figure>
}

fn percent(part: Jmd, whole: Jmd) -> F64 { F64(part.units * 1_000 / whole.units) / 10.0 }
