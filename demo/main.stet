// A program that uses the package. A meter has recorded a home's electricity every hour for
// four weeks, with some readings lost. We know that the fridge draws the same all day. What else is
// going on?
import nonneg { Factors, Pattern, Row, Table }
import random

const hours = 24

// A habit's use of power in one hour. The package is never told about these.
fn bump(hour: Int, peak: F64, height: F64) -> F64 {
  height * (-(F64(hour) - peak).powi(2) / 6.0).exp()
}

fn readings(edit rng: random.Rng) -> Table {
  rows = List.filled_by(28, day => {
    (breakfast, dinner, laundry) =
      (habit(0.6, edit rng), habit(0.6, edit rng), habit(0.4, edit rng))
    cells: List<F64?> = List.filled_by(hours, at => {
      used = 1.0
        + bump(at, 7.2, 3.0 * breakfast)
        + bump(at, 19.2, 5.0 * dinner)
        + bump(at, 12.2, 4.0 * laundry)
      if rng.chance(0.05) { none } else { some(used + 0.2 * (rng.float() - 0.5)) }
    })

    Row { label: "day {day + 1}", cells }
  })

  Table { columns: List.filled_by(hours, at => "{at.zero_pad(2)}:00"), rows }
}

// How much of a habit there is on one day.
fn habit(chance: F64, edit rng: random.Rng) -> F64 {
  if rng.chance(chance) { 0.5 + rng.float() } else { 0.0 }
}

fn percent(share: F64) -> Text { "{(100.0 * share).to_fixed(0)}%" }

fn print_factors(factors: Factors) {
  Console.print("Held-out error")
  for trial in factors.trials {
    Console.print("  {trial.part_count.with_noun("part", "parts")}: {trial.error.to_fixed(3)}")
  }

  Console.print("Parts")
  for at, part in factors.parts {
    leaders = part.leading_columns.map(leader => "{leader.label} {percent(leader.share)}")
    name = part.known_name else "new"
    Console.print("  {at + 1}. {name}, size {part.size.to_fixed(0)}: {leaders.join(", ")}")
  }

  Console.print("The first recipes")
  for recipe in factors.recipes.first_items(3) {
    Console.print("  {recipe.label}: {recipe.shares.map(percent).join(" ")}")
  }
}

fn main() {
  var rng = random.new(1)
  table = readings(edit rng)
  fridge = Pattern { name: "fridge", weights: List.filled(hours, 1.0) }
  options = nonneg.Options { max_new_parts: 5, leading_columns: 3 }
  print_factors(nonneg.find_parts(table, [fridge], edit rng, options))
}
