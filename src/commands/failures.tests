// What's refused, with which message and exit code, and that no failure spoils a file.
import server/scenarios {
  CommandResult, check_all_or_nothing, check_concurrent, read_file, read_file_bytes, run_command,
  write_file,
}
import ../drawings
import ../main { arms, failure, with_arms, with_files }

test "a damaged stack is refused, and nothing is written" with scenarios {
  with_arms(() => {
    var file = read_file_bytes("arms.coa") else panic("it was just saved")
    file[6] ^= 1
    write_file("arms.coa", file)
    refusal = failure(1, "the file is damaged: its checksum is wrong")
    expect run_command("proclaim arms.coa") == refusal
    expect run_command("proclaim --brief arms.coa") == refusal
    expect run_command("paint arms.coa -o arms.txt") == refusal
    expect read_file("arms.txt") == arms
  })
}

test "a damaged stack with bespoke coats is refused" with scenarios {
  with_files([("arms.txt", drawings.aragon.picture)], () => {
    expect run_command("compress --bespoke arms.txt -o arms.coa") == CommandResult {}
    file = read_file_bytes("arms.coa") else panic("it was just saved")
    refusal = failure(1, "the file is damaged: its checksum is wrong")
    for at in 4..file.size {
      var changed = copy file
      changed[at] ^= 16
      for damaged in [changed[..], file[..at]] {
        write_file("damaged.coa", damaged)
        expect run_command("paint damaged.coa") == refusal
        expect run_command("proclaim damaged.coa") == refusal
        expect run_command("proclaim --brief damaged.coa") == refusal
      }
    }
  })
}

test "a brief proclamation fails as a full one does" with scenarios {
  with_arms(() => {
    write_file("torn.coa", "CoA1 torn in the post")
    expect run_command("proclaim --brief torn.coa")
      == failure(1, "the file is damaged: its checksum is wrong")
    expect run_command("proclaim --brief -", input: arms) == failure(1, "this isn't a saved stack")
    expect run_command("proclaim --brief x") == failure(2, "\"x\": no such file or folder")
  })
}

test "no other command takes --brief" with scenarios {
  command = each("compress arms.txt -o new", "paint arms.coa -o new", "invent 7", "tourney 1")
  with_arms(() => {
    refusal = run_command("{command} --brief")
    expect refusal.exit_code == 2 and refusal.stdout == "" and refusal.stderr.contains("--brief")
    expect read_file_bytes("new") is none
  })
}

test "the output never replaces the input" with scenarios {
  with_arms(() => {
    refusal = failure(2, "the output would replace the input")
    expect run_command("compress arms.txt -o arms.txt") == refusal
    expect run_command("compress arms.txt -o ./arms.txt") == refusal
    expect run_command("paint arms.coa -o arms.coa") == refusal
    expect read_file("arms.txt") == arms
  })
}

test "each other failure has its message and its exit code" with scenarios {
  with_arms(() => {
    expect run_command("paint arms.txt") == failure(1, "this isn't a saved stack")
    expect run_command("compress - -o x", input: "oo\no")
      == failure(1, "line 2 isn't the same length as line 1")
    expect run_command("compress - -o x", input: "P6 300 1 255 ")
      == failure(1, "a picture has to be from 1 to 256 pixels on each side")
    expect run_command("paint x") == failure(2, "\"x\": no such file or folder")
    expect run_command("paint arms.coa -o no/x") == failure(3, "\"no/x\": no such file or folder")
  })
}

const four_mib = 4_194_304

// Spaces at the end of a picture are ignored, so this is a good one at any size.
fn padded_arms(size: Size) -> Text { arms + " ".repeat(size - arms.size) }

test "an input of over 4 MiB is refused, and nothing is written" with scenarios {
  with_arms(() => {
    write_file("long", padded_arms(four_mib + 1))
    expect run_command("compress long -o plain.txt")
      == failure(1, "the input is over 4 MiB, and a picture is at most 256 pixels a side")
    expect run_command("paint long -o plain.txt") == failure(1, "the input is over 4 MiB")
    expect run_command("proclaim long") == failure(1, "the input is over 4 MiB")
    expect read_file("plain.txt") == "v\n"
  })
}

test "an input of just 4 MiB is read" with scenarios {
  with_arms(() => {
    write_file("long", padded_arms(four_mib))
    expect run_command("compress long -o long.coa") == CommandResult {}
    expect run_command("paint long.coa") == CommandResult { stdout: arms }
    expect run_command("paint long") == failure(1, "this isn't a saved stack")
  })
}

test "whatever fails, a saved stack is the old one or the new one" with scenarios {
  with_arms(() => check_all_or_nothing("compress plain.txt -o arms.coa", reads: ["paint arms.coa"]))
}

test "a stack can be read while it's being replaced" with scenarios {
  with_arms(() => check_concurrent("compress plain.txt -o arms.coa", "paint arms.coa"))
}
