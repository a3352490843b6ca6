// How the rules' lines may end.
import server/scenarios { run_command, write_file }
import ../main { sheets_for, stopped_by, with_good_form, with_tool }
import ./censuses { just_acres }

test "the rules give the same sheets whichever line end they have" with scenarios {
  with_tool(() => {
    lines = just_acres + "\n# A check\nconflict \"Too large.\" if acres > 100\n"
    census = lines.replace("\n", each("\n", "\r\n", "\r"))
    expect sheets_for(census, ["farm=A|acres=200", "farm=B|acres=20"]) == """
      C
      2 files: 2 checked, 0 set aside.
      2 farms: 1 to call.

      ========================================================================
      Farm A: 1 point to settle
      Form: a.form

      [ ] CONFLICT: Too large.
            Q2 Acres?
              Answered: "200"

      ========================================================================
      Farm B: no call needed
      Form: b.form

      """
  })
}

test "a mistake's place counts each kind of line end once" with scenarios {
  with_good_form(() => {
    write_file(
      "census.rules",
      "census \"C\"\r\n# The farm\rquestion acres \"Acres?\" number\n# A check\r"
        + "conflict \"Too large.\" if acers > 100\r",
    )
    expect run_command("census.rules forms")
      == stopped_by("census.rules:5:26: no earlier question is named `acers`")
  })
}
