import random

fn random_chart(edit rng: random.Rng) -> Chart<Int> {
  size = rng.between(1, 5)
  Chart {
    groups: List.filled_by(size + 1, _ => Size(rng.below(size + 1))),
    labels: List.filled_by(size, _ => random_label(edit rng)),
    is_banned: List.filled_by(size, _ => rng.chance(0.15)),
    may_end: List.filled_by(size, _ => rng.chance(0.6)),
    guides: List.filled_by(rng.between(1, 5), _ => random_label(edit rng)),
    max_run: rng.between(1, 5),
    break_cost: rng.between(1, 6),
    miss_cost: rng.between(1, 6),
  }
}

fn random_label(edit rng: random.Rng) -> Int? {
  if rng.chance(0.8) { rng.below(2) } else { none }
}

// Tries every route.
fn slow_costs(chart: Chart<Int>, step: Int, place: Int, run: Run) -> List<Int> {
  List.filled_by(chart.labels.size, position => {
    after = Run { end: position + 1, length: if position == run.end { run.length + 1 } else { 1 } }
    if chart.is_banned[position] or after.length > chart.max_run { return impossible }

    var cost = if chart.may_end[position] { 0 } else { impossible }
    if step + 1 < chart.guides.size {
      cost = slow_costs(chart, step + 1, after.end, after).min() else impossible
    }

    guide = chart.guides[step]
    if guide is not none and chart.labels[position] != guide { cost += chart.miss_cost }
    if chart.groups[place] != chart.groups[position] { cost += chart.break_cost }
    min(cost, impossible)
  })
}

test "each cost is the least of any route's" (seed: u64) {
  var rng = random.new(seed)
  chart = random_chart(edit rng)
  costs = RouteCosts.new(chart)
  size = chart.labels.size
  for step in 0..chart.guides.size {
    for end in 0..=size {
      run = Run { end, length: rng.between(0, end) }
      place = if rng.chance(0.3) { size } else { end }
      expect costs.by_position(step, place, run).map(cost => Int(cost))
        == slow_costs(chart, step, place, run)
    }
  }
}
