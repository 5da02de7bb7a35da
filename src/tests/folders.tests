// Which of a folder's names count as its machines.
import file_details
import random
import server/scenarios { run_command, write_file }
import ../main { with_tool }
import ../model { Row }
import ../model_report { Folder, Options }
import ./drawn { add_links, draw_bits, draw_folder }
import ./helpers { file_of, headings, packed }
import ./model_check { check_report, expect_report, folder_of, write_folders }

test "a link to a file beside it doesn't make the same data better" with scenarios {
  with_tool(() => {
    for folder in ["old", "new"] {
      write_file("{folder}/a.snap", packed("api 10 80 0 100"))
      write_file("{folder}/b.snap", packed("api 30 80 0 100"))
    }

    file_details.make_symlink("b.snap", "old/latest.snap")
    result = run_command("compare old new")
    expect headings(result.stdout)[1] == "api: indistinguishable (records: 2 baseline, 2 canary)"
    expect result.exit_code == 0
  })
}

test "more names for a folder's files never change the report" (seed: u64) with scenarios {
  var rng = random.new(seed)
  centers = List.filled_by(4, _ => draw_bits(edit rng))
  baseline = draw_folder(edit rng, [1, 2, 7], centers)
  canary = draw_folder(edit rng, [1, 2, 7], centers)
  with_tool(() => {
    write_folders(baseline, canary)
    add_links(edit rng, "old")
    add_links(edit rng, "new")
    expect_report(baseline, canary, Options { min_records: 1 + rng.below(4) })
  })
}

test "copies count apart, and a file that's in both folders counts once in each" with scenarios {
  row = Row { id: 2, bits: [0; 4] }
  with_tool(() => {
    for name in ["old/a", "old/copy", "new/copy"] { write_file("{name}.snap", file_of([row])) }

    file_details.make_hard_link("old/a.snap", "new/a.snap")
    file_details.make_hard_link("old/a.snap", "new/b.snap")
    two_files = Folder { files: [[row], [row]] }
    expect_report(two_files, two_files)
  })
}

test "each group's skipped records and ignored files are counted apart" with scenarios {
  unknown = Row { id: 7, bits: [0xffff; 4] }
  check_report(
    folder_of(List.filled(each(0, 2), unknown), ignored_count: each(0, 3)),
    folder_of(List.filled(each(0, 1), unknown), ignored_count: each(0, 4)),
  )
}
