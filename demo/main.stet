// Three uses of the package: a crystal grows, droplets coarsen, and an opinion spreads.

import kinetic { Lattice, Pair, Rate, Rule, fixed }
import random

const width = 72
const height = 24

fn surface() -> Lattice { Lattice.grid([:wrapped(width), :wrapped(height)]) }

// Prints two rows of sites on each line, so that the sites look square.
fn draw(is_filled: [Bool]) {
  for y in 0..height by 2 {
    var line = "|"
    for x in 0..width {
      line.add(half_blocks(is_filled[x + width * y], is_filled[x + width * (y + 1)]))
    }

    Console.print("{line}|")
  }

  Console.print("")
}

table half_blocks(upper: Bool, lower: Bool) -> Str {
  false | false => " "
  true  | false => "▀"
  false | true  => "▄"
  true  | true  => "█"
}

type Spot = bare | atom

// A lone atom races across the surface, and each bond slows it 300 times. Three hold it fast.
fn hop_rate(pair: Pair<Spot>) -> Rate { 90_000 / 300.pow(pair.from.count(:atom)) }

fn grow_crystal() {
  rules: List<Rule<Spot>> = [
    Rule.convert("land", :bare, :atom, fixed(_, 1)),
    Rule.hop("hop", :bare, hop_rate),
  ]

  bare = List.filled(width * height, Spot.bare)
  var crystal = kinetic.start(surface(), bare, rules, random.new(1))
  for snapshot in crystal.snapshots_at([0.05, 0.3]) {
    (landings, hops) = (snapshot.tallies["land"], snapshot.tallies["hop"])
    Console.print(
      "A crystal at time {snapshot.time}: {landings} landings, {hops.with_commas()} hops"
    )
    draw(snapshot.states.map(spot => spot == :atom))
  }
}

type Liquid = oil | water

// Oil moves 12 times less readily for each oily neighbor that it would lose by moving.
fn mixing_rate(pair: Pair<Liquid>) -> Rate {
  neighbors_after = pair.to.count(:oil) - 1  // It doesn't count itself.
  lost = max(pair.from.count(:oil) - neighbors_after, 0)
  12.pow(3 - lost)
}

fn coarsen_droplets() {
  var rng = random.new(2)
  shaken = List.filled_by(width * height, _ => if rng.chance(0.3) { Liquid.oil } else { :water })
  mix = Rule.swap("mix", Liquid.oil, Liquid.water, mixing_rate)
  var dressing = kinetic.start(surface(), shaken, [mix], rng)
  for snapshot in dressing.snapshots_at([0.0, 5.0]) {
    Console.print(
      "Oil in water at time {snapshot.time}: {snapshot.tallies["mix"].with_commas()} swaps"
    )
    draw(snapshot.states.map(liquid => liquid == :oil))
  }
}

type Drink = tea | coffee

fn spread_opinion() {
  rules: List<Rule<Drink>> = [
    Rule.react("to tea", (:tea, :coffee), (:tea, :tea), fixed(_, 3)),
    Rule.react("to coffee", (:coffee, :tea), (:coffee, :coffee), fixed(_, 2)),
  ]

  // A few people in the middle of town drink tea, and they're a little more persuasive.
  drinks = List.filled_by(width * height, site => {
    is_central = (site % width - width / 2).abs() <= 2 and (site / width - height / 2).abs() <= 2
    if is_central { Drink.tea } else { :coffee }
  })

  var town = kinetic.start(surface(), drinks, rules, random.new(3))
  town.run_until(5.0)
  Console.print("A town at time 5: {town.populations()[:tea]} tea drinkers")
  draw(town.states().map(drink => drink == :tea))

  while town.step() is :fired(_) {}
  Console.print("It froze at time {town.time.to_fixed(1)}, with everyone on {town.state(0)}.")
  for drink, time in town.time_in_states() {
    Console.print("On average, a person spent {(time / F64(drinks.size)).to_fixed(1)} on {drink}.")
  }
}

fn main() {
  grow_crystal()
  coarsen_droplets()
  spread_opinion()
}
