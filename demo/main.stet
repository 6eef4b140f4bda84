// A truck leaves every night. Bulk freight books first, then standard, and express comes last.
// This compares a planner with taking whatever fits, and doubles express demand halfway through.
import latecomers { Planner }
import random

const capacity_kg = 24_000
const cents_per_kg: List<Int> = [90, 50, 20]  // Express, standard and bulk.

data Shipment { class: Int, kg: Int }

fn shipments(edit rng: random.Rng, is_peak_season: Bool) -> List<Shipment> {
  usual_counts = [if is_peak_season { 16 } else { 8 }, 14, 40]
  var all = List<Shipment>()
  for class, usual in reverse usual_counts {
    for _ in 0..rng.between(usual / 2, usual * 3 / 2) {
      all.push(Shipment { class, kg: rng.between(100, 1000) })
    }
  }

  all
}

fn print_row(cells: [Text]) {
  Console.print(cells.map(cell => cell.pad_start(14)).join(""))
}

fn main() {
  var rng = random.new(7), planner = Planner(capacity_kg, cents_per_kg)
  print_row(["nights", "kg held for", "...and for", "$ lost", "$ lost with"])
  print_row(["", "express", "standard", "a night", "no reserves"])
  for month in 0..8 {
    var lost = 0, lost_without = 0
    for _ in 0..30 {
      // A new planner holds nothing back.
      var first_come = Planner(capacity_kg, cents_per_kg)
      for shipment in shipments(edit rng, month >= 4) {
        _ = planner.request(shipment.class, shipment.kg)
        _ = first_come.request(shipment.class, shipment.kg)
      }

      lost += planner.close_period().lost.at_most()
      lost_without += first_come.close_period().lost.at_most()
    }

    print_row([
      "{month * 30 + 1}-{month * 30 + 30}",
      planner.reserves[0].with_commas(),
      planner.reserves[1].with_commas(),
      (lost / 30 / 100).with_commas(),
      (lost_without / 30 / 100).with_commas(),
    ])
    if month == 3 { Console.print("        Express demand doubles.") }
  }
}
