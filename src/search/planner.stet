// Searches for a small board that has every connection, by simulated annealing: a draft is
// disturbed and rebuilt over and over, and a worse one is kept less often as the search cools.
import parallel
import random
import ../circuit { Circuit }
import ../layout { Layout, inspect }
import ./changes
import ./draft { Draft }
import ./netlist { Goal, Netlist, gap_cost }
import ./placing { Builder }

// Chains run side by side. Their number is fixed, so that the result is the same on any machine.
const chain_count = 4
const round_count = 40

// Steps are skipped once they've taken more work than this on average, as they do on a huge board.
const max_work_per_step = 250_000

// In the units of costs.stet.
const first_temperature = 200.0
const last_temperature = 8.0

// A chain's weight for a fault is multiplied by one of these at each step.
const tightening = 1.004
const easing = 0.998

// The cost of each missing connection, in the units of costs.stet.
const first_split_cost = 500.0
const min_split_cost = 100.0
const max_split_cost = 100_000.0

// The range of `Builder.gap_weight`.
const min_gap_weight = 0.25
const max_gap_weight = 2000.0

data Candidate {
  draft: Draft,
  split_nets: List<Int>,
  missed_goals: List<Goal>,
  gap_cost: Int,
  is_oversize: Bool,
  cost: Int,
}

fn Candidate.new(netlist: Netlist, take draft: Draft) -> Candidate {
  survey = draft.prune(netlist)
  bounds = draft.bounds(netlist) else panic("a circuit has a part")
  cost = draft.cost(netlist, survey)
  missed_goals = netlist.goals.filter(goal => draft.gap(netlist, goal, bounds) > 0)
  missed_cost = missed_goals.sum(goal => gap_cost(draft.gap(netlist, goal, bounds)))
  Candidate {
    draft,
    split_nets: survey.split_nets,
    missed_goals,
    gap_cost: missed_cost,
    is_oversize: netlist.excess(bounds) != (0, 0),
    cost,
  }
}

// Lower is better.
fn Candidate.rank(self) -> (Int, Int, Bool, Int) {
  (@split_nets.size, @missed_goals.size, @is_oversize, @cost)
}

type Chain {
  builder: Builder,
  current: Candidate,
  best: Candidate,
  work_limit: Int,
  split_cost: F64 = first_split_cost,
}

fn Chain.new(netlist: Netlist, seed: Int, index: Int) -> Chain {
  var builder = Builder(netlist, random.stream(seed, index))
  first = Candidate(netlist, builder.first_draft(netlist))
  Chain { work_limit: builder.work(), builder, current: first, best: first }
}

// A missing connection costs more and more until the chain has mended it. Then it slowly gets
// cheaper, so that the chain can pass through broken drafts on its way to a smaller board.
fn Chain.adjust_split_cost(edit self) {
  factor = if @current.split_nets.is_empty() { easing } else { tightening }
  @split_cost = (@split_cost * factor).clamp(min_split_cost, max_split_cost)
}

// So does a missed edge, except that it gives way while a connection is missing.
fn Chain.adjust_gap_weight(edit self) {
  is_due =
    not @current.missed_goals.is_empty() and @current.split_nets.size <= @best.split_nets.size
  factor = if is_due { tightening } else { easing }
  @builder.gap_weight = (@builder.gap_weight * factor).clamp(min_gap_weight, max_gap_weight)
}

fn Chain.step(edit self, netlist: Netlist, temperature: F64) {
  @adjust_split_cost()
  @adjust_gap_weight()
  var draft = copy @current.draft
  canvas = changes.disturb(
    edit draft,
    netlist,
    @current.split_nets,
    @current.missed_goals,
    edit @builder.rng,
  )
  _ = draft.prune(netlist)
  next = Candidate(netlist, @builder.complete(netlist, draft, canvas) else return)
  if next.rank() < @best.rank() { @best = next }

  rise = F64(next.cost - @current.cost)
    + F64(next.split_nets.size - @current.split_nets.size) * @split_cost
    + F64(next.gap_cost - @current.gap_cost) * @builder.gap_weight
  if @builder.rng.float() < (-rise / temperature).exp() { @current = next }
}

fn Chain.run_round(edit self, netlist: Netlist, steps: Int, temperature: F64) {
  @work_limit += steps * max_work_per_step
  for _ in 0..steps {
    if @builder.work() > @work_limit { return }
    @step(netlist, temperature)
  }
}

// The same arguments always give the same layout.
pub fn plan(circuit: Circuit, seed: Int, steps_per_round: Size) -> Layout {
  claim result.circuit == circuit

  netlist = Netlist(circuit)
  var chains = parallel.filled_by(chain_count, index => Chain(netlist, seed, index))
  for round in 0..round_count {
    cooling = (last_temperature / first_temperature).pow(F64(round) / F64(round_count - 1))
    chains.parallel_each(
      (_, edit chain) => chain.run_round(netlist, steps_per_round, first_temperature * cooling)
    )

    // Every other round, the chain that's doing worst starts again from the best one's draft.
    chains.sort_by(chain => chain.best.rank())
    if round % 2 == 1 {
      chains[chain_count - 1].current = chains[0].best
      chains[chain_count - 1].best = chains[0].best
    }
  }

  inspect(circuit, chains[0].best.draft.to_board(netlist))
    else panic("a grid only admits what can be built")
}
