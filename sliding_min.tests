import random

fn random_cost(limit: Int, edit rng: random.Rng) -> Cost {
  if rng.chance(0.03) { impossible } else { rng.below(limit) }
}

test "it agrees with a plain list of the costs in the window" (seed: u64) {
  var rng = random.new(seed), window = SlidingMin.new(), model = List<Cost>()
  width = rng.between(0, 20)
  for step in reverse 0..200 {
    cost = random_cost(30, edit rng)
    window.push(step, cost)
    model.insert(0, cost)

    window.drop_after(step + width - 1)
    model.truncate(width)

    charge = random_cost(3, edit rng)
    window.charge(charge)
    for edit other in model { other = min(other + charge, impossible) }

    expect window.least() == (model.min() else impossible)
  }
}
