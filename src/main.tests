// Each subject's tests of the command are in that subject's file. These are of its exit codes.
import server/scenarios { run_command }
import ./command { refusal, with_tool }

test "input that can't be analyzed exits with 1" with scenarios {
  with_tool(() => {
    expect run_command("", input: "") == refusal(1, "the input has no samples")
    expect run_command("-", input: "4\n4\n")
      == refusal(1, "all the samples are the same, so there's nothing to analyze")
    expect run_command("--column 2 --skip 1", input: "t,v\n0,1\n1,nan\n")
      == refusal(1, "line 3: expected a finite number (if this is a header, use --skip)")
  })
}

test "a missing file or a wrong option exits with 2" with scenarios {
  with_tool(() => {
    expect run_command("x") == refusal(2, "\"x\": no such file or folder")
    expect run_command("--column 0").exit_code == 2
    expect run_command("--imitations 0").exit_code == 2
    expect run_command("--interval 0").exit_code == 2
  })
}
