// These tests run the real main on a simulated machine, and try its options and its folder. Those
// in command/ run it in the same way, with a file for each subject.
import server/scenarios {
  check_all_or_nothing, check_concurrent, read_file, run_command, write_file,
}
import ./command/helpers { merge, refusal }

const members = """
  first_name,last_name,street,unit,city,postcode,separate
  Ann,Lee,1 Elm Gardens,,Troy,12180,
  Bob,Lee,1 Elm Gdns,,Troy,12180,
  Cy,Ray,,,Troy,12180,
  """

const letter = "\{greeting},\n\{new page}\nYour \{card is|cards are} here.\n"

// Runs a scene on a machine that has the command, a short list and a letter.
pub fn with_tool(scene: fn()) {
  scenarios.run(
    main,
    autostart: false,
    files: [("members.csv", members), ("letter.txt", letter)],
    scene,
  )
}

test "writes the batches and the held list, and says what it wrote" with scenarios {
  with_tool(() => {
    expect merge("--out out").stdout
      == "small (No. 10, folded in three): 2 letters to 2 people, 4 sheets\nheld back: 1 record\n"
    expect read_file("out/small-letters.txt")?.count("Your card is here.") == 2
    expect read_file("out/small-labels.txt")?.contains("1 ELM GARDENS") == true
    expect read_file("out/held.csv")
      == "\u{feff}row,name,reason\r\n4,Cy Ray,the address has no street\r\n"
  })
}

test "the paper and the envelopes can be chosen" with scenarios {
  with_tool(() => {
    expect merge("-o a --small 1").stdout.starts_with("medium")
    expect merge("-o b --small 1 --medium 1").stdout.starts_with("large")
    expect merge("-o c --small 1 --two-sided").stdout.starts_with("small")
    expect merge("-o d --width 40 --lines 12").exit_code == 0
    expect read_file("d/small-letters.txt")?.lines()[11].size == 40
    expect merge("-o e {each("--width 29", "--lines 9", "--small -1")}").exit_code == 2
  })
}

test "a mistake in an input stops the run before anything is written" with scenarios {
  with_tool(() => {
    expect run_command("nobody.csv letter.txt -o out")
      == refusal(2, "nobody.csv: no such file or folder")
    write_file("letter.txt", "Hello\n\{dues}")
    expect merge("-o out") == refusal(1, `letter.txt, line 2: the list has no column called "dues"`)
    write_file("members.csv", [0xff, 0xfe])
    expect merge("-o out") == refusal(1, "members.csv: save this file as UTF-8 text")
    expect read_file("out/held.csv") is none
  })
}

test "an earlier run's folder is left alone" with scenarios {
  with_tool(() => {
    expect merge("-o out").exit_code == 0
    expect merge("-o out --small 0")
      == refusal(3, "can't write out: it already exists, so choose a new folder")
    expect read_file("out/medium-letters.txt") is none
  })
}

test "two runs into one folder don't mix their letters" with scenarios {
  command = "members.csv letter.txt -o out"
  with_tool(() => check_concurrent(command, "{command} --small 0", busy: ["in progress"]))
}

test "whatever fails, the folder is whole or missing" with scenarios {
  with_tool(() => check_all_or_nothing("members.csv letter.txt -o out"))
}
