// The title, the count of the water, the key to the trails, and a puzzle's result.
import icons { Icon }
import ./garden/pot { thirst }
import ./puzzle/puzzle { star_scores, stars_for }
import ./report { ChainRow, Report }

fn pot_reading(specks: Int) -> Text {
  if specks < thirst { "{specks} / {thirst}" } else { "{specks}, full" }
}

test pot_reading {
  599 => "599 / 600"
  600 => "600, full"
  676 => "676, full"
}

pub view Summary(report: Report) {
  <header class="panel glass">
    if report.progress is some(progress) {
      <h1 class="numbered">"{progress.puzzle.number()}. {progress.puzzle.title}"</h1>
      <p class="changed">
        "{progress.changed} of {progress.puzzle.allowance.with_noun("leaf", "leaves")} changed"
      </p>
    } else {
      <h1>"Leaf to Leaf"</h1>
    }
    <dl aria-label="Specks of water">
      <dt>"In the air"</dt><dd>{report.tally.air}</dd>
      <dt>"On leaves"</dt><dd>{report.tally.leaves}</dd>
      <dt>"In the soil"</dt><dd>{report.tally.soil}</dd>
      <dt>"In the pot"</dt>
      // A puzzle's pot is never full.
      <dd>
        if report.progress is none { {pot_reading(report.tally.pot)} } else { {report.tally.pot} }
      </dd>
    </dl>
    if report.flowers > 0 {
      <p class="flowers">
        <Icon name={icons.flower}/>{report.flowers.with_noun("flower", "flowers")}
      </p>
    }
  </header>
}

pub view Chains(rows: [ChainRow]) {
  <section class="panel glass chains">
    <h2>"Deliveries"</h2>
    if rows.is_empty() { <p>"None yet"</p> }
    <ol>
      for row in rows {
        <li class="dye-{row.dye.name}">
          <span
            role="img"
            aria-label="{row.dye.name} trail, {row.leaves.with_noun("leaf", "leaves")}"
          >
            for k in 0..row.leaves key k { <Icon name={icons.leaf}/> }
          </span>
          <b>{row.deliveries}</b>
        </li>
      }
    </ol>
  </section>
}

pub view Stars(score: Int) {
  <span class="stars" role="img" aria-label="{stars_for(score)} of 3 stars">
    for k in 0..star_scores.size key k {
      <span class.earned={k < stars_for(score)}><Icon name={icons.star}/></span>
    }
  </span>
}

// It goes over the cloud, where there are no trails.
pub view Result(score: Int, is_new_best: Bool) {
  <p class="glass">
    <b>"Score {score}"</b>
    <Stars score={score}/>
    if is_new_best { <em>"New best!"</em> }
  </p>
}
