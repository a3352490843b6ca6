// The sample census, which README.md shows.
import server/scenarios { run_command, write_file }
import ../main { sheets_for, with_tool }

const sample_rules: [u8] = embed "../../sample/census.rules"
const sample_forms = embed "../../sample/forms/"
const sample_calls: [u8] = embed "../../sample/calls.csv"
const sample_sheets: [u8] = embed "../../sample/sheets.txt"

test "the sample census gives the sample sheets" with scenarios {
  with_tool(() => {
    write_file("sample/rules", sample_rules)
    for (name, saved) in sample_forms { write_file("sample/forms/{name}", saved) }
    expect run_command("sample/rules sample/forms").stdout == sample_sheets.utf8()
  })
}

test "the sample log is used in full, and leaves one farm to call" with scenarios {
  with_tool(() => {
    write_file("sample/rules", sample_rules)
    write_file("sample/calls.csv", sample_calls)
    for (name, saved) in sample_forms { write_file("sample/forms/{name}", saved) }
    run = run_command("sample/rules sample/forms --calls sample/calls.csv")
    expect run.stderr == "census-check: 2 files set aside, and not checked\n"
    expect run.stdout.lines().filter(line => line.ends_with(" to settle"))
      == ["Farm MV-103: 2 points to settle"]
  })
}

test "the sample census finds the same conflicts in tidy and untidy answers" with scenarios {
  with_tool(() => {
    census = sample_rules.utf8() else panic("the sample is text")
    farm = "farm_number=A|farmer=Ann|farm_acres=60|crop_acres=30|irrigated_acres=0"
      + "|crops=maize|maize_acres=30|hired=no"
    tidy = sheets_for(census, ["{farm}|wheat_acres=12|workers=3|water_source=well"])
    expect tidy.contains("Farm A: 3 points to settle")

    workers = each("a few", "6000")
    expect sheets_for(census, [
      "{farm}|wheat_acres=12 acres|workers={workers}|water_source=borehole",
    ])
      == tidy
        .replace(`"12"`, `"12 acres"`)
        .replace(`"3"`, "\"{workers}\"")
        .replace(`"well"`, `"borehole"`)
  })
}
