// Draws records, tolerances and links for the tests of whole commands.
import file_details
import io
import random { Rng }
import ../model { Row }
import ../model_report { Folder, Limit }
import ./model_check { folder_of }

// Favors the ends of the format, and the places where the step between values changes.
pub fn draw_bits(edit rng: Rng) -> Int {
  special = [0, 1, 0x3ff, 0x400, 0x800, 0x3c00, 0x6800, 0x7bff, model.infinity]
  if rng.below(2) == 0 { special[rng.below(special.size)] } else { rng.below(model.infinity) }
}

// Most values are within a step of their measure's center, where rounding decides the verdict.
pub fn draw_folder(edit rng: Rng, ids: [Int], centers: [Int]) -> Folder {
  var rows = List<Row>()
  for id in ids {
    for _ in 0..rng.below(6) {
      var bits = [0; 4]
      for i in 0..4 {
        drawn = match rng.below(12) {
          0 => draw_bits(edit rng)
          1 => centers[i] - 1
          2 => centers[i] + 1
          else => centers[i]
        }

        bits[i] = drawn.clamp(0, if i == 2 { 0x3c00 } else { model.infinity })
      }

      rows.push(Row { id, bits })
    }
  }

  rng.shuffle(edit rows)
  folder_of(rows, ignored_count: rng.below(3))
}

// Most amounts are a few quarters of the step at their measure's center, where rounding decides.
pub fn draw_limits(edit rng: Rng, centers: [Int]) -> List<Limit> {
  var limits = List<Limit>()
  for id in 0..=6 {
    for index, center in centers {
      if rng.below(3) == 0 { continue }
      step = (model.value(center + 1) - model.value(center)) >> 13
      percent = if rng.below(2) == 0 { 0 } else { [1, 25, 50, 99, 100, 101, 300][rng.below(7)] }
      amount = if rng.below(6) == 0 {
        rng.below(1 << rng.below(30))
      } else {
        step * rng.below(9) / 4
      }

      // An amount for errors has to be below 1.
      limits.push(Limit {
        id,
        index,
        percent,
        amount: if index == 2 { amount % 4096 } else { amount },
      })
    }
  }

  rng.shuffle(edit limits)
  limits
}

// Gives the files of `write_folder` more names, which may lead to each other and sort anywhere.
pub fn add_links(edit rng: Rng, path: Path) {
  folder = io.Folder.open_to_edit(path)
  var names: List<Text> = ["0.snap", "1.snap", "2.snap"]
  for i in 0..rng.below(6) {
    (target, name) = (names[rng.below(names.size)], "{rng.below(4)}-{i}.snap")
    if rng.below(2) == 0 {
      file_details.make_symlink_below(folder, name, target)
    } else {
      file_details.make_hard_link_in(folder, target, name)
    }

    names.push(name)
  }
}
