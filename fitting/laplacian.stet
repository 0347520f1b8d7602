// Solves the linear system of a weighted graph: it finds a level for each node, so that a given
// amount flows out of each. It uses conjugate gradients, with the approximate Cholesky factor of
// Kyng and Sachdeva as the preconditioner, which copes with conductances of very different sizes.

import math
import random
import ../geometry/ordering

// A solve usually takes 10 to 30 rounds, so one that takes this many is only chasing rounding
// errors.
const max_rounds = 200

// The flow from a to b is the conductance times the difference of their levels.
pub data Link { a: Size, b: Size, conductance: F64 }

fn are_within(links: [Link], count: Int) -> Bool {
  links.all(link => link.a < count and link.b < count)
}

// Returns levels at which each node's outflow is within its allowance of the wanted one, or as near
// as rounding lets them get. The graph should be connected, and the outflows should add up to 0.
// The ground's level is 0, so the levels around it are the most precise.
// allow(slow-guard): It's one pass, and importers would prove a `proved require` again.
pub fn solve(links: [Link], outflows: [F64], allowances: [F64], ground: Size) -> List<F64> {
  require allowances.size == outflows.size and ground < outflows.size
  require are_within(links, outflows.size)
  claim result.size == outflows.size

  count = outflows.size
  factor = Factor(count, links, ground)
  var levels = List.filled(count, 0.0), residual = copy outflows
  var direction = factor.solve(residual)
  var energy = math.dot(residual, direction)
  for _ in 0..max_rounds {
    flows = outflows_at(links, direction)
    curvature = math.dot(direction, flows)
    if not (energy > 0.0 and curvature > 0.0) { break }

    stride = energy / curvature
    var is_close = true
    for i in 0..count {
      levels[i] += stride * direction[i]
      residual[i] -= stride * flows[i]
      is_close = is_close and residual[i].abs() <= allowances[i]
    }

    if is_close { break }

    correction = factor.solve(residual)
    previous = replace(edit energy, math.dot(residual, correction))
    for i in 0..count {
      direction[i] = correction[i] + energy / previous * direction[i]
    }
  }

  levels
}

inline fn outflows_at(links: [Link], levels: [F64]) -> List<F64> {
  var flows = List.filled(levels.size, 0.0)
  for link in links {
    flow = link.conductance * (levels[link.a] - levels[link.b])
    flows[link.a] += flow
    flows[link.b] -= flow
  }

  flows
}

// A link, as seen from the end that's eliminated first.
type Arm { to: Size, conductance: F64 }

// An eliminated node. Its arms are `arms[start..end]`, and their conductances add up to the total.
type Pivot { node: Size, total: F64, start: Size, end: Size }

type Factor { count: Size, pivots: List<Pivot>, arms: List<Arm> }
  claim every pivot in @pivots {
    pivot.node < @count and pivot.start <= pivot.end <= @arms.size
  }
  claim every arm in @arms { arm.to < @count }

// Eliminating a node should link each pair of its neighbors. A random tree among them does about
// the same, and keeps the graph sparse.
fn Factor.new(count: Size, links: [Link], ground: Size) -> Factor {
  require are_within(links, count) and ground < count
  claim result.count == count

  order = ordering.coarse_to_fine(count).reversed().filter(node => node != ground) + [ground]
  var graph = Graph { turns: List.filled(count, 0), arms: List.filled(count, List<Arm>()) }
  for turn, node in order { graph.turns[node] = turn }
  for link in links { graph.link(link.a, link.b, link.conductance) }

  var factor = Factor { count, pivots: [], arms: [] }, rng = random.new(0), sums = List<F64>()
  for node in order {
    arms = merged(replace(edit graph.arms[node], []))
    var total = 0.0
    sums.clear()
    for arm in arms {
      total += arm.conductance
      sums.push(total)
    }

    for k in 1..arms.size {
      pick = rng.float() * sums[k - 1]
      partner = arms[sums[..k - 1].partition_point(sum => sum <= pick)]
      graph.link(arms[k].to, partner.to, arms[k].conductance * (sums[k - 1] / total))
    }

    start = factor.arms.size
    factor.arms.extend(arms)
    factor.pivots.push(Pivot { node, total, start, end: factor.arms.size })
  }

  factor
}

// Returns rough levels for the outflows. The ground has no arms, and its level is 0.
fn Factor.solve(self, outflows: [F64]) -> List<F64> {
  require outflows.size == @count

  var values = copy outflows
  for pivot in @pivots {
    level = if pivot.total > 0.0 { values[pivot.node] / pivot.total } else { 0.0 }
    values[pivot.node] = level
    for arm in @arms[pivot.start..pivot.end] { values[arm.to] += arm.conductance * level }
  }

  for pivot in reverse @pivots {
    var pull = 0.0
    for arm in @arms[pivot.start..pivot.end] { pull += arm.conductance * values[arm.to] }
    if pivot.total > 0.0 { values[pivot.node] += pull / pivot.total }
  }

  values
}

// The links that remain during elimination, and when each node's turn comes.
type Graph { turns: List<Int>, arms: List<List<Arm>> }
  claim @arms.size == @turns.size
  claim every list in @arms {
    every arm in list { arm.to < @turns.size }
  }

fn Graph.link(edit self, a: Size, b: Size, conductance: F64) {
  require a < @turns.size and b < @turns.size

  (first, second) = if @turns[a] < @turns[b] { (a, b) } else { (b, a) }
  @arms[first].push(Arm { to: second, conductance })
}

// Joins the arms that lead to the same node, and puts the strongest first.
fn merged(take arms: List<Arm>) -> List<Arm> {
  claim every arm in result {
    any given in old arms { given.to == arm.to }
  }

  arms.sort_with((a, b) => a.to < b.to)
  var kept = 0
  for at in 0..arms.size {
    if kept > 0 and arms[kept - 1].to == arms[at].to {
      arms[kept - 1].conductance += arms[at].conductance
    } else {
      arms[kept] = arms[at]
      kept += 1
    }
  }

  arms.truncate(kept)
  arms.sort_with((a, b) => a.conductance > b.conductance)
  arms
}
