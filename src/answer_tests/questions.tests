// Helpers for this folder's tests, which put the same question to the program and to its model.
import random
import ../answer { Answer }
import ../models/ranking { Question, Rank, SpokeSet }
import ../models/shelf { Parts, Shelf }
import ../question { Found }
import ../samples { answered, degrees, sizes_of, stock_of }
import ../score { Score }
import ../supply { Supply }
import ../turn { Turn }
import ../wheel { Hole, Wheel }

// The offset is in quarters of a flange's spacing.
pub fn question_of(hub: Int, rim: Int, quarters: Int, least: Int, most: Int) -> Question {
  is_staggered = rim % 2 == 0 and each(false, true)
  Question {
    flange_holes: hub / 2,
    rim_holes: rim,
    is_staggered,
    offset: quarters * rim,
    least,
    most,
  }
}

// Draws a hub's sizes, and a few stock lengths that are near those of spokes within the limits.
pub fn with_stock(asked: Question, seed: Int) -> Question {
  var rng = random.new(u64(seed + 100 * asked.flange_holes + 10_000 * asked.rim_holes + asked.most))
  parts = Parts {
    erd: 530,
    diameters: [50, 50 + 15 * rng.below(2)],
    distances: [30, 30 - 10 * rng.below(2)],
  }

  lines = List.filled_by(1 + rng.below(7), _ => {
    angle = asked.least + rng.below(asked.most - asked.least + 1)
    (parts.length(rng.below(2), angle, 360), rng.below(asked.flange_holes + 6))
  })

  Question { ..asked, stock: (parts, Shelf { lines, tolerance: 5 + rng.below(46) }) }
}

// Draws from one to four broken holes.
pub fn with_broken(asked: Question, seed: Int) -> Question {
  var rng = random.new(u64(seed + 100 * asked.flange_holes + 10_000 * asked.rim_holes + asked.most))
  broken = List.filled_by(1 + seed % 4, _ => rng.below(asked.rim_holes))
  Question { ..asked, broken: Set.of(broken).keys() }
}

pub fn ask(asked: Question, wanted: Int, allowed: Int?) -> Answer {
  answered(wheel_for(asked), degrees(asked.least, asked.most), wanted, supply_for(asked), allowed)
}

fn wheel_for(asked: Question) -> Wheel {
  Wheel {
    hub_holes: 2 * asked.flange_holes,
    rim_holes: asked.rim_holes,
    offset: Turn(asked.offset, asked.whole()),
    is_staggered: asked.is_staggered,
    broken: asked.broken.map(hole => Hole(hole)),
  }
}

fn supply_for(asked: Question) -> Supply? {
  (Parts { erd, diameters, distances }, shelf) = try asked.stock
  Supply {
    sizes: sizes_of(erd, "{diameters[0]},{diameters[1]}", "{distances[0]},{distances[1]}"),
    stock: stock_of(shelf.text(), shelf.tolerance),
  }
}

// Has the model rank each pattern from its holes, and checks the score that goes with it.
pub fn ranked(asked: Question, answer: Answer) -> List<(SpokeSet, Rank)> {
  List.filled_by(answer.findings.best.size, at => {
    Found { pattern, score } = answer.findings.best[at]
    stock_lengths = answer.stock.map(stock => stock.lengths[at])
    twist = 2 * Int(pattern.mounting.left)
    wires = pattern.spokes
      .map(spoke => asked.wire(twist, Int(spoke.flange), spoke.hub_hole, spoke.rim_hole))
      .sorted_by(wire => wire.rim_hole)
    expect not wires.any(wire => asked.broken.has(wire.rim_hole))
    expect asked.stock_lengths(wires) == (stock_lengths else []).map(length => length.tenths)
    rank = asked.rank(wires, pattern.repeats)
    expect score == Score {
      spokes: wires.size,
      longest_gap: rank.longest_gap,
      same_flange: rank.same_flange,
      same_lean: rank.same_lean,
      spread: rank.spread / 2,
    }

    (ranking.spoke_set(wires), rank)
  })
}
