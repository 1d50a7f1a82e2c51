// A command replaces its output all at once, or not at all.
import file_details
import server/scenarios { check_all_or_nothing, check_concurrent, main_host, write_file }
import ./main { with_tool }

// Only an input that gives its group more than others needs a trial draft.
fn give_any_mode(input: Path) {
  mode = each(0o644, 0o640)
  main_host().run_function(() => file_details.chmod(input, mode))
}

test "whatever fails, the output is the old one or the whole new one" with scenarios {
  with_tool(() => {
    give_any_mode("shop.32")
    write_file("out", "old")
    check_all_or_nothing("widen shop shop.32 out")
  })
}

test "two runs with one output act as if one ran after the other" with scenarios {
  with_tool(() => {
    give_any_mode("shop.32")
    give_any_mode("shop.64")
    check_concurrent("widen shop shop.32 out", "narrow shop shop.64 out")
  })
}
