// The check for chance can do harm both ways: refusing a real stream, or passing a false one.
import random
import ./remainder
import ./request { Address }
import ./samples { at_addresses }
import ./search { untangle }
import ./streams { Rule }

// Readers of the same places, each `lag` steps behind the last. A request is left out if
// `is_lost(reader, place)`.
fn convoy(readers: Int, places: Int, lag: Int, is_lost: fn(Int, Int) -> Bool) -> List<Int> {
  var asked = List<Int>()
  for turn in 0..places + lag * readers {
    for reader in 0..readers {
      place = turn - lag * reader
      if 0 <= place < places and not is_lost(reader, place) { asked.push(place) }
    }
  }

  asked
}

// Each request has eight blocks, so places that are 8 apart are sequential.
fn untangle_places(places: [Int], spacing: Int, rule: Rule = Rule {}) -> Partition {
  untangle(at_addresses(places.map(place => Address(spacing * place))), rule)
}

fn count_random(partition: Partition) -> Int { partition.owners.count(owner => owner is none) }

test "two readers that are two steps apart lose nothing to each other's gaps" {
  places = convoy(2, 5000, 2, (reader, place) => place % 100 == 30 + 40 * reader)
  expect count_random(untangle_places(places, each(8, 64))) == 0
}

test "two readers that each miss 1% at random leave only stretches that are too short" {
  var rng = random.new(each(1, 2, 3))
  spacing = each(8, 64)
  partition = untangle_places(convoy(2, 5000, 2, (_, _) => rng.chance(0.01)), spacing)
  expect remainder.longest_strided(partition, spacing) < 8
  expect count_random(partition) < 100
}

test "up to four readers leave no stream behind, whatever the rule" (seed: u32) {
  var rng = random.new(seed)
  rule = Rule { min_steps: rng.between(2, 14), reach: [4, 40, 512][rng.below(3)] }
  (readers, lag, spacing) = (rng.between(2, 4), rng.below(6), [8, 24, 64][rng.below(3)])
  loss = [0.0, 0.01, 0.05, 0.2][rng.below(4)]
  var places = convoy(readers, rng.between(10, 150), lag, (_, _) => rng.chance(loss))

  // A trace may begin with the readers already under way, and they may overtake each other.
  places.remove_range(0, rng.below(places.size / 2))
  for _ in 0..rng.below(places.size) {
    at = rng.below(places.size - 1)
    places.swap(at, at + 1)
  }

  partition = untangle_places(places, spacing, rule: rule)
  expect remainder.longest_strided(partition, spacing) < rule.min_steps
}

test "eight readers are told from a hot region if their runs are long" {
  partition = untangle_places(convoy(8, 200, 2, (reader, place) => place == 30 + 20 * reader), 64)
  expect count_random(partition) == 0
}

test "coming back to the same blocks on a later pass doesn't make them hot" {
  one_pass = convoy(2, 200, 2, (reader, place) => place == 60 + 80 * reader)
  places = List.filled(10, one_pass).flat_map(pass => pass)
  expect count_random(untangle_places(places, each(8, 64), rule: Rule { reach: 16 })) == 0
}

test "any small hot region is nearly all left as random" (seed: u32) {
  set_time_limit(2m)
  var rng = random.new(seed)
  (places, spacing) = (rng.between(5, 100), [8, 16][rng.below(2)])
  expect count_random(untangle_places(List.filled_by(1500, _ => rng.below(places)), spacing))
    >= 1470
}

// Judges a scan of this size. Its first address is asked for `times` in all, and each of the
// `early` places is asked for a step before its turn.
fn is_refused(size: Int, times: Int, early: [Int]) -> Bool {
  var places = List.filled(times - 1, 0), members = List<Size>()
  for place in 0..size {
    if early.has(place + 1) { places.push(place + 1) }
    members.push(places.size)
    places.push(place)
  }

  requests = at_addresses(places.map(place => Address(8 * place)))
  is_by_chance(Partition(requests, Rule {}), Addresses(requests), members)
}

fn all_early(size: Int) -> List<Int> { List.filled_by(size - 2, i => i + 2) }

test "an address is hot if it's asked for five times, or up to nine for a longer run" {
  (size, times) = each((9, 5), (12, 7), (16, 9), (200, 9))
  expect is_refused(size, times, all_early(size))
  expect not is_refused(size, times - 1, all_early(size))
}

test "a run in a hot region is refused only if one step in eight is out of turn" {
  expect not is_refused(17, 20, [])
  expect not is_refused(17, 20, [5])
  expect is_refused(17, 20, [5, 9])
}

expect is_refused(256, 20, all_early(256)) and not is_refused(257, 20, all_early(257))
