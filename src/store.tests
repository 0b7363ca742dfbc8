import server/scenarios {
  check_all_or_nothing, check_concurrent, read_file, run_command, write_file,
}
import ./main { check_all, sample_report, with_files }

test "damaged links are reported, and not replaced" with scenarios {
  with_files(() => {
    write_file("r.md.links", "\{\"book\":")
    result = run_command(check_all)
    expect result.exit_code == 2 and result.stderr.contains("r.md.links is damaged")
    expect read_file("r.md.links") == "\{\"book\":"
  })
}

test "so are links whose ids can't be right, or that have a sentence with no figure"
    with scenarios {
  with_files(() => {
    _ = run_command(check_all)
    saved = read_file("r.md.links") else panic("the links were saved")
    (whole, spoiled) = each(
      (`"id":3,`, `"id":2,`),
      (`"last_id":`, `"last_id":900000000000000000`),
      (
        `"sentences":[`,
        `"sentences":[{"text":"","frame":"","heading":"","terms":[],"background":[],"figures":[]},`,
      ),
    )
    write_file("r.md.links", saved.replace(whole, spoiled))
    result = run_command(check_all)
    expect result.exit_code == 2 and result.stderr.contains("damaged (its parts don't fit")
  })
}

test "whatever fails, the links are the old ones or the new" with scenarios {
  with_files(() => {
    _ = run_command(check_all)
    write_file("r.md", sample_report + "Hold 2 gave 8.2 t.")
    check_all_or_nothing(check_all)
  })
}

test "two runs at once act as if one ran after the other" with scenarios {
  with_files(() => {
    write_file("b.csv", "Cargo,Wet\nRice,7\nTea,1")
    check_concurrent(check_all, "check r.md tally b.csv")
  })
}
