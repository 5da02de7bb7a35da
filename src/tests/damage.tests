// A record file that's damaged gives an error and no verdict.
import random
import server/scenarios { CommandResult, run_command, write_file }
import ../main { with_tool }
import ../model { Row }
import ../model_report { Folder }
import ./drawn { draw_bits, draw_folder }
import ./helpers { compare_files, file_of, packed, refusal, steady_api }

test "a damaged file gives an error and no verdict" with scenarios {
  with_tool(() => {
    good = packed("api 10 50 0 100\n".repeat(1000))
    for (bytes, message) in [
      (List<u8>(), "byte 0: expected the header CANARY v1"),
      (copy good[10..], "byte 0: expected the header CANARY v1"),
      (copy good[..good.size - 1], "byte 10000: an incomplete record"),
      (concat([good, "CANARY v2\n"]), "byte 10010: the header of an unknown version"),
      (
        good + model.encode([Row { id: 2, bits: [0, 0, 0, 0x7e00] }]),
        "byte 10010: a number that can't be a measurement",
      ),
    ] {
      expect compare_files(good, bytes) == refusal("new/a.snap", message)
    }

    expect run_command("compare old gone")
      == CommandResult { exit_code: 2, stderr: "canary: \"gone\": no such file or folder\n" }
  })
}

test "an error rate that's one step above 1 is damage" with scenarios {
  api = "api 20 80 0 32\n"
  above_one = model.encode([Row { id: 2, bits: [0x4d00, 0x5500, 0x3c01, 0x5000] }])
  with_tool(() => {
    expect compare_files(packed(api.repeat(2)) + above_one, packed(api))
      == refusal("old/a.snap", "byte 30: a number that can't be a measurement")
  })
}

test "one damaged file among good ones gives an error and no verdict" with scenarios {
  (good, bad_name) = (packed("api 10 50 0 100"), each("b", "c", "d"))
  with_tool(() => {
    for name in ["b", "c", "d"] {
      write_file("new/{name}.snap", if name == bad_name { good[..19] } else { good[..] })
    }

    expect compare_files(good, good)
      == refusal("new/{bad_name}.snap", "byte 10: an incomplete record")
  })
}

test "a changed or cut file is refused exactly when it's damaged" (position: u8, new_byte: u8?)
    with scenarios {
  good = packed("api 10 50 0.5 100\ncache 0 70000 1 65504") + packed("")
  var changed = copy good
  index = Int(position) % good.size
  if new_byte is some(byte) { changed[index] = byte } else { changed.truncate(index) }
  with_tool(() => {
    result = compare_files(good, changed)
    if model.damage(changed) is some(message) {
      expect result == refusal("new/a.snap", message)
    } else {
      expect result.exit_code is 0 | 1 | 3 and result.stderr == "" and result.stdout != ""
    }
  })
}

test "a file that's cut inside any entry is refused, in either group" with scenarios {
  good = packed("api 10 50 0 100") + model.encode([Row { id: 99, bits: [0; 4] }]) + packed("")
  with_tool(() => {
    for size in 10..good.size {
      if size % 10 == 0 { continue }
      message = "byte {size - size % 10}: an incomplete record"
      expect compare_files(good, good[..size]) == refusal("new/a.snap", message)
      expect compare_files(good[..size], good) == refusal("old/a.snap", message)
    }
  })
}

// A full disk cuts a file at a multiple of 4,096 bytes. These two parts of a record add up to 10.
test "a file that was cut, appended to and cut again is refused" with scenarios {
  first_run = packed("api 10 50 0 200\n".repeat(2000))
  second_run = packed("api 900 5000 0.5 100\n".repeat(2000))
  with_tool(() => {
    expect compare_files(packed("api 10 50 0 100"), first_run[..12_288] + second_run[..8192])
      == refusal("new/a.snap", "byte 12280: an incomplete record")
  })
}

// The last piece is cut so that the file's size gives nothing away.
test "joined files are refused at the first cut, and only if there's one" (seed: u64)
    with scenarios {
  var rng = random.new(seed), joined = List<u8>(), first_cut: Int? = none
  var all_rows = List<Row>()
  for _ in 0..=rng.below(4) {
    centers = List.filled_by(4, _ => draw_bits(edit rng))
    rows = draw_folder(edit rng, [1, 2, 6, 7], centers).written()
    piece = file_of(rows)
    lost = if rows.is_empty() or rng.below(2) == 0 { 0 } else { 1 + rng.below(9) }
    joined.extend(piece[..piece.size - lost])
    all_rows.extend(rows)
    if lost > 0 and first_cut is none { first_cut = joined.size / 10 * 10 }
  }

  joined.extend(packed("api 10 50 0 100")[..20 - joined.size % 10])
  with_tool(() => {
    result = compare_files(joined, joined)
    if first_cut is some(offset) {
      expect result == refusal("old/a.snap", "byte {offset}: an incomplete record")
    } else {
      // The last piece's record is whole too.
      folder = Folder { files: [all_rows + [Row { id: 2, bits: [0x4900, 0x5240, 0, 0x5640] }]] }
      expect result.exit_code == model_report.report(folder, folder).exit_code
      expect result.stderr == ""
    }
  })
}

// The first read of a file takes 4,096 bytes, and the second ends at 12,288.
test "a cut before any version's header is found, wherever a read ends" with scenarios {
  (read_end, header) = (each(4096, 12_288), each("CANARY v1\n", "CANARY v2\n"))
  good = packed("api 10 50 0 100\n".repeat(1300))
  with_tool(() => {
    for size in read_end - 30..read_end + 10 {
      if size % 10 == 0 { continue }
      joined = concat([good[..size], header, good[10..40 - size % 10]])
      expect compare_files(good[..20], joined)
        == refusal("new/a.snap", "byte {size - size % 10}: an incomplete record")
    }
  })
}

test "a warm-up doesn't hide two cuts that add up to a whole record" with scenarios {
  good = packed("api 20 80 0 32\n".repeat(2))
  with_tool(() => {
    expect compare_files(good, good[..26] + good[..24], "--warm-up 5")
      == refusal("new/a.snap", "byte 20: an incomplete record")
  })
}

test "damage is refused at the same byte, whether or not it's in a warm-up" with scenarios {
  good = packed(steady_api.repeat(2))
  not_a_number = model.encode([Row { id: 2, bits: [0x7e00, 0, 0, 0] }])
  with_tool(() => {
    for (bytes, message) in [
      (good + not_a_number, "byte 30: a number that can't be a measurement"),
      (good[..29] + good, "byte 20: an incomplete record"),
    ] {
      for length in 0..5 {
        expect compare_files(good, bytes, "--warm-up {length}") == refusal("new/a.snap", message)
      }
    }
  })
}
